// A plain model of each kind of flag. `check` says which is for which, and they follow in its
// order.
import ../boosters
import ../flags/flag { Flag, Kind }
import ../pickup_list
import ../pool { Journey, Leg, Pool }
import ../roster { Activity, DriverId, FamilyId }
import ../trips { Trip }
import ../verdicts
import ../week { Day }
import ../wording
import ./model { driving_time, held_on }

// Takes the model's trips, and the board's flags.
pub fn check(pool: Pool, needed: [Trip], flagged: [Flag]) {
  said = Said { flagged, listed: listed_warnings(pool, flagged) }
  for kind in Kind.all {
    match kind {
      :stranded => check_stranded(pool, needed, flagged)
      :left_alone => check_left_alone(pool, needed, flagged)
      :empty_house => check_warnings(pool, said, "gets home at", empty_houses(pool, needed))
      :no_booster => check_missing_boosters(pool, needed, flagged)
      :no_driver_or_car => check_drivers_and_cars(pool, flagged)
      :parent_driving =>
        check_warnings(pool, said, "driving for the pool", trips_without_a_parent(pool))
      :parent_elsewhere =>
        check_warnings(pool, said, "needed somewhere else", trips_with_too_few_parents(pool))
      :leaves_early => {
        check_warnings(pool, said, "but leaves", early_pickups(pool))
        check_no_hurry_is_all_set(pool, flagged)
      }
      :two_cars => {
        check_warnings(pool, said, "but has a trip", missed_while_coming_along(pool, needed))
        check_one_car_at_a_time(pool, flagged)
      }
      :empty_car => check_empty_cars(pool, needed, flagged)
    }
  }
}

// The board has a flag of this kind for each of these trips, and for no other.
fn check_flags(flagged: [Flag], kind: Kind, due: [Trip]) {
  named = flagged
    .filter(flag => flag.kind == kind)
    .flat_map(flag => { flag.children.map(child => Journey { leg: flag.leg, child }) })

  expect named.size == due.size and Set.of(named) == Set.of(due.map(trip => trip.journey))
}

// A flag that a model expects, and the families that are to be told.
data Warning { leg: Leg, text: Text, families: List<FamilyId> }

// The flags on the board, and the warnings on each family's list for each day.
data Said { flagged: [Flag], listed: List<(FamilyId, Day, Text)> }

fn listed_warnings(pool: Pool, flagged: [Flag]) -> List<(FamilyId, Day, Text)> {
  var found = List<(FamilyId, Day, Text)>()
  for family, _ in pool.roster.families {
    for section in pickup_list.sheet(pool, flagged, family, none).sections {
      day = Day.all.first_where(it => section.title.starts_with(it.title)) else continue
      found += section.entries.filter(it => it.is_warning).map(it => (family, day, it.text))
    }
  }

  found
}

// Of the warnings that have some words in them, the board and the lists have just those expected.
fn check_warnings(pool: Pool, said: Said, words: Str, expected: [Warning]) {
  on_board = said.flagged.filter(it => it.text.contains(words)).map(it => (it.leg, it.text))
  expect on_board.size == expected.size and expected.all(it => on_board.has((it.leg, it.text)))
  for family, _ in pool.roster.families {
    listed = said.listed.filter(((told, _, text)) => told == family and text.contains(words))
    due = expected.filter(it => it.families.has(family)).map(it => {
      "{it.leg.day.short} {week.clock(driving_time(pool, it.leg).0)}: {it.text}"
    })

    expect listed.map(((_, day, text)) => "{day.short} {text}").sorted() == due.sorted()
  }
}

fn check_stranded(pool: Pool, needed: [Trip], flagged: [Flag]) {
  var stranded = List<Trip>()
  for day in Day.all {
    for child, _ in pool.roster.children {
      stranded += model.uncollected(pool, child, day)

      // Counts out and back in: a child whose last trip of the day was outward has to be flagged.
      due = needed.filter(
        it => it.journey.child == child and it.journey.leg.day == day and it.along_with is none
      )
      made = due.filter(trip => pool.ways.has(trip.journey))
      theirs = flagged.filter(flag => flag.leg.day == day and flag.children.has(child))
      is_flagged = theirs.any(flag => flag.kind == :stranded)
      if made.last()?.journey.leg.direction == :there { expect is_flagged }
      if made.is_empty() or made == due { expect not is_flagged }
    }
  }

  check_flags(flagged, :stranded, stranded)
}

// A child who has to come along is in their parent's car, is staying home, or is flagged.
fn check_left_alone(pool: Pool, needed: [Trip], flagged: [Flag]) {
  along = needed.filter(trip => trip.along_with is not none)
  check_flags(flagged, :left_alone, along.filter(trip => not pool.ways.has(trip.journey)))
  for trip in needed {
    way = pool.ways.get(trip.journey) else continue
    if trip.along_with is none {
      expect way != :stays_home
    } else {
      expect way == :stays_home or model.ride_taken(pool, trip.journey)?.driver == trip.along_with
    }
  }
}

// Asks, at each drop-off at a child's home, where the parent that they come with is.
fn empty_houses(pool: Pool, needed: [Trip]) -> List<Warning> {
  needed.filter_map(trip => {
    (leg, child) = (trip.journey.leg, pool.roster.children[trip.journey.child])
    parent = try child.comes_with
    brought_by = pool.roster.drivers[try model.ride_taken(pool, trip.journey)?.driver].family
    if trip.to != :home(child.family) or brought_by == child.family { return none }
    minute = driving_time(pool, leg).1
    is_driving = legs_driven_by(pool, parent).any(driven => {
      (first, last) = driving_time(pool, driven)
      driven.day == leg.day and driven != leg and any out in first + 1..=last { out == minute }
    })

    is_away = is_driving or model.is_out(pool, :driver(parent), leg.day, minute)
    if not is_away or pool.met_at_home.has(trip.journey) { return none }
    who = "{pool.roster.drivers[parent].name} is {if is_driving { "out driving" } else { "out" }}"
    text = "{child.name} gets home at {week.clock(minute)}, while {who}."
    Warning { leg, text, families: [child.family, brought_by] }
  })
}

// The legs that a parent is known to drive: their rides, and all the family's own trips if there's
// nobody else to make them.
fn legs_driven_by(pool: Pool, parent: DriverId) -> List<Leg> {
  family = pool.roster.drivers[parent].family
  for_the_pool = pool.rides.values().filter(ride => ride.driver == parent).map(ride => ride.leg)
  if pool.roster.drivers.count((_, driver) => driver.family == family) > 1 { return for_the_pool }
  own = pool.ways.filter((_, way) => way is :own_parent(_)).keys()
  for_the_pool + own.filter(it => pool.roster.children[it.child].family == family).map(it => it.leg)
}

fn check_missing_boosters(pool: Pool, needed: [Trip], flagged: [Flag]) {
  carried = pool.roster.boosters.keys().flat_map(booster => model.carries(pool, needed, booster))
  served = carried.map(it => it.journey)
  lacking = needed.filter(trip => {
    child = pool.roster.children[trip.journey.child]
    way = pool.ways.get(trip.journey) else return false
    owners = pool.roster.boosters.values().map(booster => booster.family)
    if way == :own_parent(none) and not owners.has(child.family) { return false }
    child.needs_booster and way != :stays_home and not served.has(trip.journey)
  })

  expect needed.filter(trip => boosters.is_lacking(pool, trip.journey)) == lacking
  check_flags(flagged, :no_booster, lacking)
}

// A ride whose driver or car can't make it has one flag, for its driver and all its riders.
fn check_drivers_and_cars(pool: Pool, flagged: [Flag]) {
  clashing = pool.rides.keys()
    .filter(id => model.has_clash(pool, id) or model.is_grounded(pool, pool.rides[id]))
  found = flagged
    .filter(flag => flag.kind == :no_driver_or_car)
    .map(it => (it.leg, it.driver, it.children))
  expect found.size == clashing.size
  expect clashing.all(
    id => found.has((pool.rides[id].leg, some(pool.rides[id].driver), pool.riders(id)))
  )

  // Being out is what's said, and the driver comes before the car.
  said = flagged.filter(flag => flag.text.contains("is out then")).map(it => (it.leg, it.text))
  due = pool.rides.values().filter(ride => model.is_grounded(pool, ride)).map(ride => {
    (driver, car) = (pool.roster.drivers[ride.driver], pool.roster.cars[ride.car])
    if model.is_out_for(pool, :driver(ride.driver), ride.leg) {
      return (ride.leg, "{driver.name} is out then, and can't drive.")
    }

    (ride.leg, "The {pool.roster.families[car.family].name} {car.name} is out then.")
  })

  expect said.size == due.size and due.all(it => said.has(it))
}

// Looks minute by minute for a parent who could make each trip.
fn trips_without_a_parent(pool: Pool) -> List<Warning> {
  var found = List<Warning>()
  for journey, way in pool.ways {
    child = pool.roster.children[journey.child]
    parents = pool.roster.drivers.filter((_, driver) => driver.family == child.family).keys()
    if way is not :own_parent(_) or parents.is_empty() { continue }
    (first, last) = driving_time(pool, journey.leg)
    can_go = any parent in parents {
      every minute in first..=last { not is_at_the_wheel(pool, parent, journey.leg.day, minute) }
    }

    if can_go { continue }
    text = "{child.name} is down to go with their own parent, who is driving for the pool then."
    found.push(Warning { leg: journey.leg, text, families: [child.family] })
  }

  found
}

fn is_at_the_wheel(pool: Pool, driver: DriverId, day: Day, minute: Int) -> Bool {
  pool.rides.any((_, ride) => {
    (first, last) = driving_time(pool, ride.leg)
    ride.driver == driver and ride.leg.day == day and first <= minute <= last
  })
}

fn trips_with_too_few_parents(pool: Pool) -> List<Warning> {
  var found = List<Warning>()
  all_driving = trips_without_a_parent(pool)
  for family, _ in pool.roster.families {
    parents = pool.roster.drivers.filter((_, driver) => driver.family == family).keys()
    if parents.is_empty() { continue }
    ours = pool.ways.keys().filter(it => pool.roster.children[it.child].family == family)
    own = ours.filter(journey => pool.ways[journey] is :own_parent(_))
    var unmade = own.filter(it => not parents.any(parent => can_make_all_of(pool, parent, it.leg)))
    for one in own {
      (first, last) = driving_time(pool, one.leg)
      for minute in first..=last {
        unmade += trips_in_trouble(pool, own, parents, one.leg.day, minute)
      }
    }

    for Journey { leg, child } in unmade {
      start = "{pool.roster.children[child].name} is down to go with their own parent"
      if all_driving.any(it => it.leg == leg and it.text.starts_with(start)) { continue }
      text = "{start}, who is needed somewhere else then."
      found.push_unique(Warning { leg, text, families: [family] })
    }
  }

  found
}

// Nobody takes over from another parent on the road.
fn can_make_all_of(pool: Pool, parent: DriverId, leg: Leg) -> Bool {
  (first, last) = driving_time(pool, leg)
  not model.is_out_for(pool, :driver(parent), leg)
    and every minute in first..=last { not is_at_the_wheel(pool, parent, leg.day, minute) }
}

// Hands each own trip that's under way to a parent who's going that way already, or else to one
// who's doing nothing. Returns them all if any is left over.
fn trips_in_trouble(
  pool: Pool,
  own: [Journey],
  parents: [DriverId],
  day: Day,
  minute: Int,
) -> List<Journey> {
  under_way = own.filter(it => {
    (first, last) = driving_time(pool, it.leg)
    it.leg.day == day and first <= minute <= last
  })

  around = parents.filter(parent => not model.is_out(pool, :driver(parent), day, minute))
  var idle = around.filter(parent => not is_at_the_wheel(pool, parent, day, minute))
  var sent = List<Leg>()
  for Journey { leg, .. } in under_way {
    place = held_on(pool, leg.activity, day).place
    same_way = sent.filter(other => other.direction == leg.direction)
    if same_way.any(other => held_on(pool, other.activity, day).place == place) { continue }
    if idle.pop() is none { return under_way }
    sent.push(leg)
  }

  []
}

fn early_pickups(pool: Pool) -> List<Warning> {
  hurried(pool).filter(((journey, _)) => pool.ways.has(journey)).map(((journey, at)) => {
    (child, next) =
      (pool.roster.children[journey.child], held_on(pool, journey.leg.activity, journey.leg.day))
    (ends, leaves) = (week.clock(at.span.to), week.clock(next.span.from - next.drive))
    text = "{child.name} is at {at.name} until {ends}, but leaves for {next.name} at {leaves}."
    drivers_family = pool.ride_of(journey).map(ride => pool.roster.drivers[ride.driver].family)
    Warning { leg: journey.leg, text, families: [child.family, drivers_family else child.family] }
  })
}

// Each time that a child has to leave one activity early, to be at the next on time.
fn hurried(pool: Pool) -> List<(Journey, Activity)> {
  var found = List<(Journey, Activity)>()
  for day in Day.all {
    for child, _ in pool.roster.children {
      attended = model.attended(pool, child, day)
      for i in 1..attended.size {
        (at, next) = (held_on(pool, attended[i - 1], day), held_on(pool, attended[i], day))
        if at.place != next.place and next.span.from - at.span.to < next.drive {
          leg = Leg { day, activity: attended[i], direction: :there }
          found.push((Journey { leg, child }, at))
        }
      }
    }
  }

  found
}

// Such a day isn't all set even before the trip is planned, when it has no flag.
fn check_no_hurry_is_all_set(pool: Pool, flagged: [Flag]) {
  for (journey, _) in hurried(pool) {
    expect verdicts.verdict(pool, flagged, journey.leg.day) != :all_set
  }
}

fn missed_while_coming_along(pool: Pool, needed: [Trip]) -> List<Warning> {
  overlaps = overlapping_trips(pool)
  needed.filter_map(trip => {
    parent = pool.roster.drivers[try trip.along_with].name
    (journey, leg) = try overlaps.first_where(((one, _)) => one == trip.journey)
    child = pool.roster.children[journey.child]
    ends = week.clock(driving_time(pool, journey.leg).1)
    next = "{wording.heading(pool.roster, leg)} at {week.clock(driving_time(pool, leg).0)}"
    text = "{child.name} is in {parent}'s car until {ends}, but has a trip {next}."
    ride = model.ride_taken(pool, Journey { ..journey, leg })
    calls_for_them = ride.map(it => pool.roster.drivers[it.driver].family) else child.family
    Warning { leg: journey.leg, text, families: [child.family, calls_for_them] }
  })
}

// Each two trips of one child where the second leaves while the first is on the road.
fn overlapping_trips(pool: Pool) -> List<(Journey, Leg)> {
  made = pool.ways.filter((_, way) => way != :stays_home).keys()
  made.flat_map(one => {
    (first, last) = driving_time(pool, one.leg)
    during = model.legs(pool, one.leg.day).filter(leg => first <= driving_time(pool, leg).0 <= last)
    during.filter(leg => leg != one.leg and made.has(Journey { ..one, leg })).map(leg => (one, leg))
  })
}

// However a child comes to be in two cars for the same minute, one of the trips is flagged for it.
fn check_one_car_at_a_time(pool: Pool, flagged: [Flag]) {
  about_time = flagged.filter(flag => flag.kind is :two_cars | :leaves_early)
  for (one, leg) in overlapping_trips(pool) {
    if driving_time(pool, leg).0 == driving_time(pool, one.leg).1 { continue }
    expect about_time.any(flag => [one.leg, leg].has(flag.leg) and flag.children.has(one.child))
  }
}

// A car that no child needs has a flag for its driver alone, unless its driver or car has one
// already.
fn check_empty_cars(pool: Pool, needed: [Trip], flagged: [Flag]) {
  due = pool.rides.filter_map((id, ride) => {
    if model.has_clash(pool, id) or model.is_grounded(pool, ride) { return none }
    going = needed.filter(trip => trip.journey.leg == ride.leg and trip.along_with is none)
    elsewhere = going.filter_map(trip => pool.ways.get(trip.journey)).filter(it => it.ride() != id)
    if elsewhere.size < going.size { return none }
    text = "{pool.roster.drivers[ride.driver].name} has nobody to take."
    Flag { kind: :empty_car, leg: ride.leg, children: [], driver: ride.driver, text }
  })

  found = flagged.filter(flag => flag.kind == :empty_car)
  expect found.size == due.size and due.all(flag => found.has(flag))
}
