// Checks what a parent has entered in a form, and puts it in the roster.
import unicode
import ./roster {
  Activity, ActivityId, Booster, BoosterId, Car, CarId, Child, ChildId, Driver, DriverId, Family,
  FamilyId, Roster, TimeAndPlace, places_of,
}
import ./week { Day, Span }

// The id is none for something new.
pub type Entry =
  | family(FamilyId?, Family)
  | driver(DriverId?, Driver)
  | car(CarId?, Car)
  | child(ChildId?, Child)
  | booster(BoosterId?, Booster)
  | activity(ActivityId?, Activity)
  | one_day(Day, ActivityId, TimeAndPlace)

pub type Record =
  | family(FamilyId)
  | driver(DriverId)
  | car(CarId)
  | child(ChildId)
  | booster(BoosterId)
  | activity(ActivityId)

pub data Invalid { reason: Text }

const removed_meanwhile = Invalid { reason: "Something that this form is about has been removed." }

spec fn can_be_told_apart(name: Str, other: Str) -> Bool {
  unicode.name_key(name) != unicode.name_key(other)
}

spec fn names_differ(roster: Roster) -> Bool {
  for_drivers = every id, one in roster.drivers {
    every other_id, other in roster.drivers {
      id == other_id or can_be_told_apart(one.name, other.name)
    }
  }

  for_children = every id, one in roster.children {
    every other_id, other in roster.children {
      id == other_id or can_be_told_apart(one.name, other.name)
    }
  }

  for_boosters = every id, one in roster.boosters {
    every other_id, other in roster.boosters {
      id == other_id or can_be_told_apart(one.name, other.name)
    }
  }

  for_drivers and for_children and for_boosters
}

spec fn share_some_time(one: Span, other: Span) -> Bool {
  max(one.from, other.from) < min(one.to, other.to)
}

// In a usual week, or in this one.
spec fn are_on_at_once(one: Activity, other: Activity) -> Bool {
  any day in one.days {
    other.days.has(day)
      and (share_some_time(one.span, other.span)
        or share_some_time(one.time_and_place(day).span, other.time_and_place(day).span))
  }
}

spec fn need_a_child_at_once(one: Activity, other: Activity) -> Bool {
  are_on_at_once(one, other) and any child in one.children { other.children.has(child) }
}

spec fn has_no_overlaps(roster: Roster) -> Bool {
  every id, one in roster.activities {
    every other_id, other in roster.activities {
      id == other_id or not need_a_child_at_once(one, other)
    }
  }
}

spec fn count_records(roster: Roster) -> Int {
  people = roster.families.size + roster.drivers.size + roster.children.size
  people + roster.cars.size + roster.boosters.size + roster.activities.size
}

spec fn is_new(entry: Entry) -> Bool {
  entry is :family(none, _) | :driver(none, _) | :child(none, _)
    or entry is :car(none, _) | :booster(none, _) | :activity(none, _)
}

// Each activity is as it was in a usual week, and on each other day of this one.
spec fn differs_on_one_day(before: Roster, after: Roster, changed: Day) -> Bool {
  identical(after, Roster { ..before, activities: after.activities })
    and after.activities.size == before.activities.size
    and every id, was in before.activities {
      after.activities.get(id) is some(now)
        and now.usual() == was.usual()
        and now.days == was.days
        and now.children == was.children
        and every day: Day {
          day == changed or now.time_and_place(day) == was.time_and_place(day)
        }
    }
}

// The days that an activity is still on are changed just as they were.
spec fn keeps_changed_days(was: Activity, now: Activity) -> Bool {
  every day: Day {
    now.changed_days.get(day) == if now.days.has(day) { was.changed_days.get(day) } else { none }
  }
}

// Saves a form, which was opened with its record as that was then.
pub fn save_form(take roster: Roster, opened: Entry, entry: Entry) -> Roster {
  if has_changed(roster, opened) {
    fail Invalid { reason: "Another tab has changed this. Cancel, and open it again." }
  }

  save(roster, entry)
}

pub fn back_to_usual(take roster: Roster, day: Day, id: ActivityId) -> Roster {
  usual = roster.activities.get(id)?.usual() else fail removed_meanwhile
  save(roster, :one_day(day, id, usual))
}

fn has_changed(roster: Roster, opened: Entry) -> Bool {
  match opened {
    :family(id, family) => differs(roster.families, id, family)
    :driver(id, driver) => differs(roster.drivers, id, driver)
    :car(id, car) => differs(roster.cars, id, car)
    :child(id, child) => differs(roster.children, id, child)
    :booster(id, booster) => differs(roster.boosters, id, booster)
    :activity(id, activity) => differs(roster.activities, id, activity)
    :one_day(day, id, held) =>
      roster.activities.get(id) is some(now) and now.time_and_place(day) != held
  }
}

fn differs<K: Key + Equal, V: Equal>(records: Map<K, V>, edited: K?, before: V) -> Bool {
  edited is some(id) and records.get(id) is some(now) and now != before
}

fn save(take roster: Roster, entry: Entry) -> Roster {
  claim if succeeds and names_differ(old roster) { names_differ(result) }
  claim if succeeds and has_no_overlaps(old roster) { has_no_overlaps(result) }

  // A new record never takes an old one's place.
  claim if succeeds {
    count_records(result) == count_records(old roster) + if is_new(entry) { 1 } else { 0 }
  }

  claim if succeeds and entry is :one_day(day, _, _) { differs_on_one_day(old roster, result, day) }
  claim if succeeds and entry is :activity(some(id), _) {
    keeps_changed_days((old roster).activities[id], result.activities[id])
  }

  match entry {
    :family(id, family) => {
      check_name(family.name, others(roster.families, id).map(it => it.name))
      key = id else FamilyId(roster.new_id())
      roster.families[key] = family
    }
    :driver(id, driver) => {
      check_name(driver.name, others(roster.drivers, id).map(it => it.name))
      key = id else DriverId(roster.new_id())
      roster.drivers[key] = driver
    }
    :car(id, car) => {
      check_name(
        car.name,
        others(roster.cars, id).filter(it => it.family == car.family).map(it => it.name),
      )
      key = id else CarId(roster.new_id())
      roster.cars[key] = car
    }
    :child(id, child) => {
      check_name(child.name, others(roster.children, id).map(it => it.name))
      key = id else ChildId(roster.new_id())
      roster.children[key] = child
    }
    :booster(id, booster) => {
      check_name(booster.name, others(roster.boosters, id).map(it => it.name))
      key = id else BoosterId(roster.new_id())
      roster.boosters[key] = booster
    }
    :activity(id, activity) => save_activity(edit roster, id, activity)
    :one_day(day, id, held) => save_one_day(edit roster, day, id, held)
  }

  if not roster.is_whole() { fail removed_meanwhile }
  roster
}

// The rules that save keeps, for a roster that didn't come through the forms.
pub fn keeps_the_rules(roster: Roster) -> Bool {
  claim result == (names_differ(roster) and has_no_overlaps(roster))

  not any_two(roster.drivers, (one, other) => is_same_name(one.name, other.name))
    and not any_two(roster.children, (one, other) => is_same_name(one.name, other.name))
    and not any_two(roster.boosters, (one, other) => is_same_name(one.name, other.name))
    and not any_two(roster.activities, (one, other) => {
      clash(one, other) is not none and one.children.any(child => other.children.has(child))
    })
}

fn any_two<K: Key + Equal, V>(records: Map<K, V>, do_clash: fn(V, V) -> Bool) -> Bool {
  records.any(
    (id, one) => records.any((other_id, other) => id != other_id and do_clash(one, other))
  )
}

pub fn remove(take roster: Roster, record: Record) -> Roster {
  match record {
    :family(id) => roster.remove_family(id)
    :driver(id) => roster.remove_driver(id)
    :car(id) => roster.remove_car(id)
    :child(id) => roster.remove_child(id)
    :booster(id) => roster.remove_booster(id)
    :activity(id) => roster.remove_activity(id)
  }

  roster
}

// All the records but the one that's being edited, which another tab may have removed.
fn others<K: Key + Copy + Equal, V: Copy + Owned>(records: Map<K, V>, edited: K?) -> List<V> {
  if edited is some(id) and not records.has(id) { fail removed_meanwhile }
  records.filter((id, _) => id != edited).values()
}

// The board and the lists show only names, so two that are the same would get mixed up.
fn check_name(name: Str, taken: [Text]) {
  if unicode.trim(name).is_empty() { fail Invalid { reason: "Enter a name." } }
  if taken.any(other => is_same_name(other, name)) {
    fail Invalid { reason: "“{name}” is taken. Add an initial or a word to tell them apart." }
  }
}

fn is_same_name(a: Str, b: Str) -> Bool { unicode.name_key(a) == unicode.name_key(b) }

spec fn lists_known_children(roster: Roster) -> Bool {
  every _, activity in roster.activities {
    every child in activity.children { roster.children.has(child) }
  }
}

fn save_activity(edit roster: Roster, id: ActivityId?, take activity: Activity) {
  claim if succeeds and has_no_overlaps(old roster) and lists_known_children(roster) {
    has_no_overlaps(roster)
  }

  claim if succeeds {
    count_records(roster) == count_records(old roster) + if id is none { 1 } else { 0 }
  }

  claim if succeeds and id is some(edited) {
    keeps_changed_days((old roster).activities[edited], roster.activities[edited])
  }

  rest = others(roster.activities, id)
  same_days = rest.filter(other => other.days.any(day => activity.days.has(day)))
  check_name(activity.name, same_days.map(it => it.name))
  changed = id.map(it => roster.activities[it].changed_days) else Map()
  activity.changed_days = changed.filter((day, _) => activity.days.has(day))
  known = places_of(rest) + activity.changed_days.values().map(it => it.place)
  activity.place = checked_place(activity.place, known)
  if activity.days.is_empty() { fail Invalid { reason: "Choose at least one day." } }
  key = id else ActivityId(roster.new_id())
  schedule(edit roster, key, activity)
}

// A day that's given its usual values is no longer a changed one.
fn save_one_day(edit roster: Roster, day: Day, id: ActivityId, take held: TimeAndPlace) {
  claim if succeeds and has_no_overlaps(old roster) and lists_known_children(roster) {
    has_no_overlaps(roster)
  }

  claim if succeeds { differs_on_one_day(old roster, roster, day) }

  rest = others(roster.activities, id)
  var activity = copy roster.activities[id]
  if not activity.days.has(day) { fail removed_meanwhile }
  activity.changed_days.retain((other, _) => other != day)
  held.place = checked_place(held.place, places_of([activity] + rest))
  if held != activity.usual() { activity.changed_days[day] = held }
  schedule(edit roster, id, activity)
}

// Places are compared exactly, so one that's known keeps its spelling.
fn checked_place(place: Str, known: [Text]) -> Text {
  if unicode.trim(place).is_empty() { fail Invalid { reason: "Enter a place." } }
  known.first_where(other => is_same_name(other, place)) else place
}

// Puts an activity in the roster, unless one of its children would be at two at once.
fn schedule(edit roster: Roster, id: ActivityId, take activity: Activity) {
  claim if succeeds and has_no_overlaps(old roster) and lists_known_children(roster) {
    has_no_overlaps(roster)
  }

  for other_id, other in roster.activities {
    invariant if every child in activity.children { roster.children.has(child) } {
      every seen_id, seen in roster.activities {
        seen_id == id or _rest.has(seen_id) or not need_a_child_at_once(activity, seen)
      }
    }

    if other_id != id { check_apart(roster, activity, other) }
  }

  roster.activities[id] = activity
}

fn check_apart(roster: Roster, activity: Activity, other: Activity) {
  claim if every child in activity.children { roster.children.has(child) } {
    fails == need_a_child_at_once(activity, other)
  }

  when = clash(activity, other) else return
  for id, child in roster.children {
    invariant every both in activity.children {
      if roster.children.has(both) and other.children.has(both) { _rest.has(both) }
    }

    if activity.children.has(id) and other.children.has(id) {
      fail Invalid { reason: "{child.name} is at {other.name} then ({when})." }
    }
  }
}

// When the other activity is on, if the two overlap in a usual week or in this one.
fn clash(activity: Activity, other: Activity) -> Text? {
  claim (result is not none) == are_on_at_once(activity, other)
  claim (result is not none) == are_on_at_once(other, activity)

  shared = activity.days.filter(day => other.days.has(day))
  if not shared.is_empty() and overlap(activity.span, other.span) { return other.span.text() }
  day = try shared.first_where(it => {
    overlap(activity.time_and_place(it).span, other.time_and_place(it).span)
  })

  "{other.time_and_place(day).span.text()} this {day.title}"
}

// One activity may start in the minute that another ends.
fn overlap(one: Span, other: Span) -> Bool { one.from < other.to and other.from < one.to }
