// Checks what a parent has entered in a form, and puts it in the roster.
import unicode
import ./roster {
  Activity, ActivityId, Booster, BoosterId, Car, CarId, Child, ChildId, Driver, DriverId, Family,
  FamilyId, Roster,
}

// The id is none for something new.
pub type Entry =
  | family(FamilyId?, Family)
  | driver(DriverId?, Driver)
  | car(CarId?, Car)
  | child(ChildId?, Child)
  | booster(BoosterId?, Booster)
  | activity(ActivityId?, Activity)

pub type Record =
  | family(FamilyId)
  | driver(DriverId)
  | car(CarId)
  | child(ChildId)
  | booster(BoosterId)
  | activity(ActivityId)

pub data Invalid { reason: Text }

const removed_meanwhile = Invalid { reason: "Something that this form is about has been removed." }

pub fn save(take roster: Roster, entry: Entry) -> Roster {
  match entry {
    :family(id, family) => {
      check_name(family.name, others(roster.families, id).map(it => it.name))
      key = id else FamilyId(roster.new_id())
      roster.families[key] = family
    }
    :driver(id, driver) => {
      check_name(driver.name, others(roster.drivers, id).map(it => it.name))
      key = id else DriverId(roster.new_id())
      roster.drivers[key] = driver
    }
    :car(id, car) => {
      check_name(
        car.name,
        others(roster.cars, id).filter(it => it.family == car.family).map(it => it.name),
      )
      key = id else CarId(roster.new_id())
      roster.cars[key] = car
    }
    :child(id, child) => {
      check_name(child.name, others(roster.children, id).map(it => it.name))
      key = id else ChildId(roster.new_id())
      roster.children[key] = child
    }
    :booster(id, booster) => {
      check_name(booster.name, others(roster.boosters, id).map(it => it.name))
      key = id else BoosterId(roster.new_id())
      roster.boosters[key] = booster
    }
    :activity(id, activity) => save_activity(edit roster, id, activity)
  }

  if not roster.is_whole() { fail removed_meanwhile }
  roster
}

pub fn remove(take roster: Roster, record: Record) -> Roster {
  match record {
    :family(id) => roster.remove_family(id)
    :driver(id) => roster.remove_driver(id)
    :car(id) => roster.remove_car(id)
    :child(id) => roster.remove_child(id)
    :booster(id) => roster.remove_booster(id)
    :activity(id) => roster.remove_activity(id)
  }

  roster
}

// All the records but the one that's being edited, which another tab may have removed.
fn others<K: Key + Copy + Equal, V: Copy + Owned>(records: Map<K, V>, edited: K?) -> List<V> {
  if edited is some(id) and not records.has(id) { fail removed_meanwhile }
  records.filter((id, _) => id != edited).values()
}

// The board and the lists show only names, so two that are the same would get mixed up.
fn check_name(name: Str, taken: [Text]) {
  if unicode.trim(name).is_empty() { fail Invalid { reason: "Enter a name." } }
  if taken.any(other => is_same_name(other, name)) {
    fail Invalid { reason: "“{name}” is taken. Add an initial or a word to tell them apart." }
  }
}

fn is_same_name(a: Str, b: Str) -> Bool { unicode.name_key(a) == unicode.name_key(b) }

fn save_activity(edit roster: Roster, id: ActivityId?, take activity: Activity) {
  rest = others(roster.activities, id)
  same_days = rest.filter(other => other.days.any(day => activity.days.has(day)))
  check_name(activity.name, same_days.map(it => it.name))
  if unicode.trim(activity.place).is_empty() { fail Invalid { reason: "Enter a place." } }
  if activity.days.is_empty() { fail Invalid { reason: "Choose at least one day." } }
  for other in same_days { check_apart(roster, activity, other) }

  // Places are compared exactly, so one that's known keeps its spelling.
  if rest.first_where(other => is_same_name(other.place, activity.place)) is some(neighbor) {
    activity.place = neighbor.place
  }

  key = id else ActivityId(roster.new_id())
  roster.activities[key] = activity
}

fn check_apart(roster: Roster, activity: Activity, other: Activity) {
  if activity.span.to <= other.span.from or other.span.to <= activity.span.from { return }
  for id, child in roster.children {
    if activity.children.has(id) and other.children.has(id) {
      fail Invalid { reason: "{child.name} is at {other.name} then ({other.span.text()})." }
    }
  }
}
