// Draws a crowded Tuesday afternoon and plans it at random. After each change, it asks plain models
// whether the families could do what their lists say.
import ./changes { Change }
import ./fixture {
  ann, art, ash, cat, cedar, chess, edited, school, small_pool, small_roster, soccer, swim, there,
}
import ./flags
import ./flags/flag { Flag }
import ./model { driving_time, held_on }
import ./outings
import ./pickup_list
import ./pool { Absence, Journey, Leg, Outage, Pool }
import ./roster { Activity, CarId, ChildId, DriverId, FamilyId, Roster }
import ./sessions
import ./verdicts
import ./week { Day, Span }
import ./wording

// The fixture has up to four of each thing, numbered from 1.
type Number = Int where 1 <= it <= 4
type Position = Int where 0 <= it < 8

// Times are drawn from a few, so that they often touch, or miss by one minute.
const minutes = [1, 5, 10, 14, 15, 16, 30, 60]

data Club {
  is_changed: Bool,
  gap: Position?,
  length: Position,
  drive: Position,
  is_at_school: Bool,
  left_out: List<Number>,
}

type Move =
  | add_driver
  | remove_ride
  | own_parent
  | not_going
  | start_over
  | someone_home
  | nobody_home
  | fill_day
  | put_back_on
  | leave_activity
  | drop_child
  | drop_driver
  | driver_out
  | car_out
  | find_cover

data Turn { move: Move, number: Number, position: Position }

// Gives an activity these values on Tuesday alone, and usually holds it somewhere else at dawn.
fn for_one_day(activity: Activity, number: Int) -> Activity {
  changed_days = Map.of_pairs([(Day.tuesday, activity.usual())])
  span = Span { from: 5 * 60 + number * 30, to: 5 * 60 + number * 30 + 20 }
  Activity { ..activity, place: "Hall {number}", span, drive: 7, changed_days }
}

// The clubs follow school, one after another.
fn timetable(clubs: [Club; 3]) -> Roster {
  var people = small_roster(), now = 15 * 60
  for i, id in [soccer, swim, chess] {
    club = clubs[i]
    from = now + (club.gap.map(gap => minutes[gap]) else 0)
    now = from + minutes[club.length]
    people.activities[id] = Activity {
      name: people.activities[id].name,
      place: if club.is_at_school { "Elm School" } else { "Town Park" },
      days: [:tuesday],
      span: Span { from, to: now },
      drive: minutes[club.drive],
      children: people.children.keys().filter(child => not club.left_out.has(Int(child))),
    }

    if club.is_changed {
      people.activities[id] = for_one_day(people.activities[id], i)
    }
  }

  people
}

fn play(pool: Pool, turn: Turn) -> Pool {
  leg = outings.legs(pool.roster, :tuesday)[turn.position]
  journey = Journey { leg, child: ChildId(turn.number) }
  change: Change = match turn.move {
    :add_driver => :add_driver(leg, DriverId(turn.number))
    :remove_ride => :remove_ride(pool.rides_on(leg).last() else return pool)
    :own_parent => :own_parent(journey)
    :not_going => :not_going(journey)
    :start_over => :start_over(journey)
    :someone_home => :someone_home(first_alone(pool) else journey)
    :nobody_home => :nobody_home(pool.met_at_home.first() else journey)
    :fill_day => :fill_day(:tuesday)
    :put_back_on => :put_back_on(:tuesday, leg.activity)
    :driver_out =>
      sessions.out_around(pool, :driver(DriverId(turn.number)), leg, turn.position + turn.number)
    :car_out =>
      sessions.out_around(pool, :car(CarId(turn.number)), leg, turn.position + turn.number)
    :find_cover => :find_cover(:tuesday)
    :leave_activity => return edited(pool, people => {
      people.activities[leg.activity].children.retain(child => child != journey.child)
    })
    :drop_child => return edited(pool, people => people.remove_child(journey.child))
    :drop_driver => return edited(pool, people => people.remove_driver(DriverId(turn.number)))
  }

  changes.apply(pool, change)
}

fn first_alone(pool: Pool) -> Journey? {
  flag = try flags.of_week(pool).first_where(it => it.kind == :empty_house)
  Journey { leg: flag.leg, child: flag.children[0] }
}

// A flag that a model expects, and the families that are to be told.
data Warning { leg: Leg, text: Text, families: List<FamilyId> }

// Of the warnings that have some words in them, the board and the lists have just those expected.
fn check_warnings(pool: Pool, flagged: [Flag], words: Str, expected: [Warning]) {
  on_board = flagged.filter(flag => flag.text.contains(words)).map(flag => (flag.leg, flag.text))
  expect on_board.size == expected.size and expected.all(it => on_board.has((it.leg, it.text)))
  for family, _ in pool.roster.families {
    entries = pickup_list.sheet(pool, flagged, family, :tuesday).sections.flat_map(it => it.entries)
    listed = entries.filter(it => it.is_warning and it.text.contains(words)).map(it => it.text)
    due = expected.filter(it => it.families.has(family))
    expect listed.sorted()
      == due.map(it => "{week.clock(driving_time(pool, it.leg).0)}: {it.text}").sorted()
  }
}

fn is_at_the_wheel(pool: Pool, driver: DriverId, minute: Int) -> Bool {
  pool.rides.any((_, ride) => {
    (first, last) = driving_time(pool, ride.leg)
    ride.driver == driver and ride.leg.day == :tuesday and first <= minute <= last
  })
}

// Looks minute by minute for a parent who could make each trip.
fn trips_without_a_parent(pool: Pool) -> List<Warning> {
  var found = List<Warning>()
  for journey, way in pool.ways {
    child = pool.roster.children[journey.child]
    parents = pool.roster.drivers.filter((_, driver) => driver.family == child.family).keys()
    if way is not :own_parent(_) or parents.is_empty() { continue }
    (first, last) = driving_time(pool, journey.leg)
    can_go = any parent in parents {
      every minute in first..=last { not is_at_the_wheel(pool, parent, minute) }
    }

    if can_go { continue }
    text = "{child.name} is down to go with their own parent, who is driving for the pool then."
    found.push(Warning { leg: journey.leg, text, families: [child.family] })
  }

  found
}

// Hands each own trip that's under way to a parent who's going that way already, or else to one
// who's doing nothing. Returns them all if any is left over.
fn trips_in_trouble(pool: Pool, own: [Journey], parents: [DriverId], minute: Int) -> List<Journey> {
  under_way =
    own.filter(it => driving_time(pool, it.leg).0 <= minute <= driving_time(pool, it.leg).1)
  around = parents.filter(parent => not model.is_out(pool, :driver(parent), :tuesday, minute))
  var idle = around.filter(parent => not is_at_the_wheel(pool, parent, minute)), sent = List<Leg>()
  for Journey { leg, .. } in under_way {
    place = held_on(pool, leg.activity, :tuesday).place
    same_way = sent.filter(other => other.direction == leg.direction)
    if same_way.any(other => held_on(pool, other.activity, :tuesday).place == place) { continue }
    if idle.pop() is none { return under_way }
    sent.push(leg)
  }

  []
}

// Nobody takes over from another parent on the road.
fn can_make_all_of(pool: Pool, parent: DriverId, leg: Leg) -> Bool {
  (first, last) = driving_time(pool, leg)
  not model.is_out_for(pool, :driver(parent), leg)
    and every minute in first..=last { not is_at_the_wheel(pool, parent, minute) }
}

fn trips_with_too_few_parents(pool: Pool) -> List<Warning> {
  var found = List<Warning>()
  all_driving = trips_without_a_parent(pool)
  for family, _ in pool.roster.families {
    parents = pool.roster.drivers.filter((_, driver) => driver.family == family).keys()
    if parents.is_empty() { continue }
    ours = pool.ways.keys().filter(it => pool.roster.children[it.child].family == family)
    own = ours.filter(journey => pool.ways[journey] is :own_parent(_))
    var unmade = own.filter(it => not parents.any(parent => can_make_all_of(pool, parent, it.leg)))
    for one in own {
      (first, last) = driving_time(pool, one.leg)
      for minute in first..=last { unmade += trips_in_trouble(pool, own, parents, minute) }
    }

    for Journey { leg, child } in unmade {
      start = "{pool.roster.children[child].name} is down to go with their own parent"
      if all_driving.any(it => it.leg == leg and it.text.starts_with(start)) { continue }
      text = "{start}, who is needed somewhere else then."
      found.push_unique(Warning { leg, text, families: [family] })
    }
  }

  found
}

// Each time that a child has to leave one activity early, to be at the next on time.
fn hurried(pool: Pool) -> List<(Journey, Activity)> {
  var found = List<(Journey, Activity)>()
  for child, _ in pool.roster.children {
    attended = [school, soccer, swim, chess].filter(activity => {
      pool.roster.activities[activity].children.has(child)
        and not pool.absences.has(Absence { day: :tuesday, activity, child })
    })

    for i in 1..attended.size {
      (at, next) = (held_on(pool, attended[i - 1], :tuesday), held_on(pool, attended[i], :tuesday))
      if at.place != next.place and next.span.from - at.span.to < next.drive {
        found.push((Journey { leg: there(:tuesday, attended[i]), child }, at))
      }
    }
  }

  found
}

fn early_pickups(pool: Pool) -> List<Warning> {
  hurried(pool).filter(((journey, _)) => pool.ways.has(journey)).map(((journey, at)) => {
    (child, next) =
      (pool.roster.children[journey.child], held_on(pool, journey.leg.activity, :tuesday))
    (ends, leaves) = (week.clock(at.span.to), week.clock(next.span.from - next.drive))
    text = "{child.name} is at {at.name} until {ends}, but leaves for {next.name} at {leaves}."
    drivers_family = pool.ride_of(journey).map(ride => pool.roster.drivers[ride.driver].family)
    Warning { leg: journey.leg, text, families: [child.family, drivers_family else child.family] }
  })
}

// Each two trips of one child where the second leaves while the first is on the road.
fn overlapping_trips(pool: Pool) -> List<(Journey, Leg)> {
  made = pool.ways.filter((_, way) => way != :stays_home).keys()
  made.flat_map(one => {
    (first, last) = driving_time(pool, one.leg)
    during = model.legs(pool, one.leg.day).filter(leg => first <= driving_time(pool, leg).0 <= last)
    during.filter(leg => leg != one.leg and made.has(Journey { ..one, leg })).map(leg => (one, leg))
  })
}

// However a child comes to be in two cars for the same minute, one of the trips is flagged for it.
fn check_one_car_at_a_time(pool: Pool, flagged: [Flag]) {
  about_time = flagged.filter(flag => flag.kind is :two_cars | :leaves_early)
  for (one, leg) in overlapping_trips(pool) {
    if driving_time(pool, leg).0 == driving_time(pool, one.leg).1 { continue }
    expect about_time.any(flag => [one.leg, leg].has(flag.leg) and flag.children.has(one.child))
  }
}

fn missed_while_coming_along(pool: Pool) -> List<Warning> {
  overlaps = overlapping_trips(pool)
  model.week_trips(pool).filter_map(trip => {
    parent = pool.roster.drivers[try trip.along_with].name
    (journey, leg) = try overlaps.first_where(((one, _)) => one == trip.journey)
    child = pool.roster.children[journey.child]
    ends = week.clock(driving_time(pool, journey.leg).1)
    next = "{wording.heading(pool.roster, leg)} at {week.clock(driving_time(pool, leg).0)}"
    text = "{child.name} is in {parent}'s car until {ends}, but has a trip {next}."
    ride = model.ride_taken(pool, Journey { ..journey, leg })
    calls_for_them = ride.map(it => pool.roster.drivers[it.driver].family) else child.family
    Warning { leg: journey.leg, text, families: [child.family, calls_for_them] }
  })
}

// The legs that a parent is known to drive: their rides, and all the family's own trips if there's
// nobody else to make them.
fn legs_driven_by(pool: Pool, parent: DriverId) -> List<Leg> {
  family = pool.roster.drivers[parent].family
  for_the_pool = pool.rides.values().filter(ride => ride.driver == parent).map(ride => ride.leg)
  if pool.roster.drivers.count((_, driver) => driver.family == family) > 1 { return for_the_pool }
  own = pool.ways.filter((_, way) => way is :own_parent(_)).keys()
  for_the_pool + own.filter(it => pool.roster.children[it.child].family == family).map(it => it.leg)
}

// Asks, at each drop-off at a child's home, where the parent that they come with is.
fn empty_houses(pool: Pool) -> List<Warning> {
  model.week_trips(pool).filter_map(trip => {
    (leg, child) = (trip.journey.leg, pool.roster.children[trip.journey.child])
    parent = try child.comes_with
    brought_by = pool.roster.drivers[try model.ride_taken(pool, trip.journey)?.driver].family
    if trip.to != :home(child.family) or brought_by == child.family { return none }
    minute = driving_time(pool, leg).1
    is_driving = legs_driven_by(pool, parent).any(driven => {
      (first, last) = driving_time(pool, driven)
      driven.day == leg.day and driven != leg and any out in first + 1..=last { out == minute }
    })

    is_away = is_driving or model.is_out(pool, :driver(parent), leg.day, minute)
    if not is_away or pool.met_at_home.has(trip.journey) { return none }
    who = "{pool.roster.drivers[parent].name} is {if is_driving { "out driving" } else { "out" }}"
    text = "{child.name} gets home at {week.clock(minute)}, while {who}."
    Warning { leg, text, families: [child.family, brought_by] }
  })
}

fn is_unattended(pool: Pool, leg: Leg) -> Bool {
  children = pool.roster.activities[leg.activity].children
  absent = children.count(child => pool.absences.has(Absence {
    day: leg.day,
    activity: leg.activity,
    child,
  }))

  absent == children.size
}

// A change to who's going takes away the rides that are for nobody, and no others.
fn check_rides_kept(before: Pool, pool: Pool) {
  expect pool.rides == before.rides.filter((_, ride) => not is_unattended(pool, ride.leg))
}

// Only being told so puts someone at home, or takes them away while the child still has that trip.
fn check_meetings_kept(before: Pool, pool: Pool) {
  kept = model.week_trips(pool).filter(trip => trip.along_with is none).map(trip => trip.journey)
  expect pool.met_at_home == before.met_at_home.filter(journey => kept.has(journey))
}

fn check(pool: Pool) {
  sessions.check(pool)
  expect not pool.rides.any((_, ride) => is_unattended(pool, ride.leg))
  flagged = flags.of_week(pool)
  check_warnings(pool, flagged, "driving for the pool", trips_without_a_parent(pool))
  check_warnings(pool, flagged, "needed somewhere else", trips_with_too_few_parents(pool))
  check_warnings(pool, flagged, "but leaves", early_pickups(pool))
  check_one_car_at_a_time(pool, flagged)
  check_warnings(pool, flagged, "but has a trip", missed_while_coming_along(pool))
  check_warnings(pool, flagged, "gets home at", empty_houses(pool))
  expect hurried(pool).is_empty() or verdicts.verdict(pool, flagged, :tuesday) != :all_set
}

fn check_each_turn(take pool: Pool, turns: [Turn]) {
  check(pool)
  for turn in turns {
    before = copy pool
    pool = play(pool, turn) catch _ { continue }
    if turn.move is :not_going | :put_back_on | :leave_activity | :drop_child {
      check_rides_kept(before, pool)
    }

    if turn.move is not :someone_home | :nobody_home { check_meetings_kept(before, pool) }
    if turn.move == :fill_day { sessions.check_filled(before, pool, :tuesday) }
    if turn.move == :find_cover { sessions.check_covered(before, pool, :tuesday) }
    sessions.check_none_out_is_given(before, pool)
    check(pool)
  }
}

test "no plan that can't happen goes out without a warning" (clubs: [Club; 3], turns: List<Turn>) {
  set_time_limit(2m)
  var pool = changes.with_roster(small_pool(), timetable(clubs))

  // Monday's rides are there to be mistaken for Tuesday's.
  monday_only = changes.apply(pool, :fill_day(:monday))
  pool = changes.apply(monday_only, :fill_day(:tuesday))
  sessions.check_filled(monday_only, pool, :tuesday)
  check_each_turn(pool, turns)
}

// Each child has an activity of their own, and they're all on at about the same time.
type Near = Int where 0 <= it < 7
type Household = ash | with_ann | with_art | with_cat

data Errand {
  household: Household,
  start: Near,
  length: Near,
  drive: Near,
  is_at_school: Bool,
  is_changed: Bool,
}

type Booking = own_parent | driver(Number)

fn side_by_side(errands: [Errand; 4]) -> Roster {
  var people = small_roster()
  for i, id in [school, soccer, swim, chess] {
    errand = errands[i]
    from = 15 * 60 + minutes[errand.start]
    people.activities[id] = Activity {
      name: people.activities[id].name,
      place: if errand.is_at_school { "Elm School" } else { "Town Park" },
      days: [:tuesday],
      span: Span { from, to: from + minutes[errand.length] },
      drive: minutes[errand.drive],
      children: [ChildId(Int(id))],
    }

    if errand.is_changed {
      people.activities[id] = for_one_day(people.activities[id], i)
    }

    edit child = people.children[ChildId(Int(id))]
    child.family = if errand.household == :with_cat { cedar } else { ash }
    child.comes_with = match errand.household {
      :ash => none
      :with_ann => ann
      :with_art => art
      :with_cat => cat
    }
  }

  people
}

fn book(pool: Pool, leg: Leg, booking: Booking) -> Pool {
  journey = Journey { leg, child: ChildId(Int(leg.activity)) }
  :driver(number) = booking else return changes.apply(pool, :own_parent(journey))
  with_car = changes.apply(pool, :add_driver(leg, DriverId(number)))
  changes.apply(with_car, :seat(journey, with_car.rides_on(leg)[0]))
}

fn booked(errands: [Errand; 4], bookings: [Booking; 8]) -> Pool {
  var pool = changes.with_roster(small_pool(), side_by_side(errands))
  for i, leg in outings.legs(pool.roster, :tuesday) {
    pool = book(pool, leg, bookings[i]) catch _ { continue }
  }

  pool
}

test "the warnings are right when a family's children are at different activities at once" (
  errands: [Errand; 4],
  bookings: [Booking; 8],
  turns: [Turn; 3],
) {
  set_time_limit(2m)
  check_each_turn(booked(errands, bookings), turns)
}

// A few minutes out, which may begin or end partway through a trip.
data TimeOut { start: Near, length: Near }

test "the warnings are right when each parent is out for a different part of the afternoon" (
  errands: [Errand; 4],
  bookings: [Booking; 8],
  times_out: [TimeOut?; 3],
) {
  set_time_limit(2m)
  var pool = booked(errands, bookings)
  for i, parent in [ann, art, cat] {
    out = times_out[i] else continue
    from = 15 * 60 + minutes[out.start]
    span = Span { from, to: from + minutes[out.length] }
    pool = changes.apply(pool, :mark_out(Outage { day: :tuesday, who: :driver(parent) }, span))
  }

  check(pool)
}
