// Everything in the plan that somebody has to put right, in words.
import ./boosters
import ./flags/empty_car
import ./flags/empty_house
import ./flags/flag { Flag, Kind, about_ride, is_flagged }
import ./flags/own_trips
import ./outages
import ./outings
import ./pool { Journey, Leg, Pool, Ride, RideId }
import ./roster { ChildId }
import ./trips
import ./turns
import ./visits { Stranding }
import ./week { Day }
import ./wording

spec fn is_taken_away_early(pool: Pool, journey: Journey) -> Bool {
  (leaves, _) = outings.first_and_last_minute(pool.roster, journey.leg) else return false
  pool.roster.children.has(journey.child)
    and outings.has_leg(pool.roster, journey.leg)
    and pool.ways.get(journey) is some(:seat(_, _) | :own_parent(_))
    and any visit in visits.of_child(pool, journey.child, journey.leg.day) {
      visit.way_out == journey.leg and leaves < visit.until
    }
}

// The child comes along on this ride, and another of their trips leaves by the time that it ends.
spec fn is_down_for_two_cars(pool: Pool, journey: Journey) -> Bool {
  (first, last) = outings.first_and_last_minute(pool.roster, journey.leg) else return false
  trips.has_to_come_along(pool, journey)
    and visits.has_way(pool, journey.child, journey.leg)
    and any other, _ in pool.ways {
      other.child == journey.child
        and other.leg != journey.leg
        and other.leg.day == journey.leg.day
        and outings.has_leg(pool.roster, other.leg)
        and visits.has_way(pool, other.child, other.leg)
        and outings.first_and_last_minute(pool.roster, other.leg) is some((leaves, _))
        and first <= leaves <= last
    }
}

// A flag of one kind never stands in for one of another.
spec fn is_due(pool: Pool, kind: Kind, journey: Journey) -> Bool {
  match kind {
    :stranded => visits.is_uncollected(pool, journey)
    :left_alone => trips.has_to_come_along(pool, journey) and not pool.ways.has(journey)
    :empty_house => empty_house.is_due(pool, journey)
    :no_booster =>
      outings.has_leg(pool.roster, journey.leg) and boosters.rides_without(pool, journey)
    :parent_driving => own_trips.is_left_to_busy_parents(pool, journey)
    :parent_elsewhere => own_trips.is_left_to_absent_parents(pool, journey)
    :leaves_early => is_taken_away_early(pool, journey)
    :two_cars => is_down_for_two_cars(pool, journey)
    else => false
  }
}

// Nobody is called stranded who isn't.
spec fn is_deserved(pool: Pool, flag: Flag) -> Bool {
  flag.kind != :stranded
    or every child in flag.children { is_due(pool, flag.kind, Journey { leg: flag.leg, child }) }
}

// The flag names the ride's driver and each of its riders, so it's on all their lists.
spec fn is_ride_flagged(flags: [Flag], pool: Pool, id: RideId, ride: Ride) -> Bool {
  any flag in flags {
    flag.kind == :no_driver_or_car
      and flag.leg == ride.leg
      and flag.driver == ride.driver
      and flag.children == pool.riders(id)
  }
}

spec fn is_driver_told(flags: [Flag], ride: Ride) -> Bool {
  any flag in flags {
    flag.kind is :empty_car | :no_driver_or_car
      and flag.leg == ride.leg
      and flag.driver == ride.driver
  }
}

spec fn covers_ride(flags: [Flag], pool: Pool, id: RideId, ride: Ride) -> Bool {
  (not outages.lacks_driver_or_car(pool, ride) or is_ride_flagged(flags, pool, id, ride))
    and (not empty_car.is_due(pool, id, ride.leg) or is_driver_told(flags, ride))
}

spec fn covers_rides(flags: [Flag], pool: Pool, day: Day) -> Bool {
  every id, ride in pool.rides {
    if ride.leg.day == day and outings.has_leg(pool.roster, ride.leg) {
      covers_ride(flags, pool, id, ride)
    }
  }
}

pub fn of_week(pool: Pool) -> List<Flag> {
  // Whatever is wrong with a child's trip, it has a flag of that kind, which names the child.
  claim every kind: Kind {
    every journey: Journey {
      if is_due(pool, kind, journey) { is_flagged(result, kind, journey) }
    }
  }

  claim every flag in result { is_deserved(pool, flag) }
  claim every day: Day { covers_rides(result, pool, day) }

  found = Day.all.flat_map(day => of_day(pool, day)).sorted_by(flag => Int(flag.kind))

  // No day's flag is lost in the joining or the sorting.
  prove every day: Day {
    every flag in of_day(pool, day) { found.has(flag) }
  }

  found
}

// From the activities to the flags that the page shows: a child who's taken to one of theirs is
// flagged as stranded, or else is brought home from it or from a later one.
pub proof fn flagged_or_brought_home(pool: Pool, child: ChildId, day: Day, at: Int) {
  spec attended = visits.agenda(pool, child, day)

  require pool.roster.children.has(child) and 0 <= at < attended.size
  require not visits.is_already_there(attended, at)
  require visits.has_way(pool, child, Leg { day, activity: attended[at].id, direction: :there })
  require every flag in of_week(pool) {
    not (flag.kind == :stranded and flag.leg.day == day and flag.children.has(child))
  }

  claim any last in at..attended.size {
    visits.has_way(pool, child, Leg { day, activity: attended[last].id, direction: :back })
  }

  visits.brought_home(pool, child, day, at)
}

spec fn has_all(flags: [Flag], pool: Pool, kind: Kind, day: Day) -> Bool {
  every journey: Journey {
    if journey.leg.day == day and is_due(pool, kind, journey) { is_flagged(flags, kind, journey) }
  }
}

fn of_day(pool: Pool, day: Day) -> List<Flag> {
  claim every kind: Kind { has_all(result, pool, kind, day) }
  claim covers_rides(result, pool, day)
  claim every flag in result { is_deserved(pool, flag) }

  legs = outings.legs(pool.roster, day)
  found = stranded_groups(pool, day)
    + faulty_rides(pool, day)
    + empty_house.on_day(pool, day)
    + without_boosters(pool, day)
    + own_trips.on_legs(pool, legs)
    + early_leavers(pool, legs)
    + double_bookings(pool, day)

  // These steps aren't needed, but they keep the search short.
  prove every flag in stranded_groups(pool, day) { found.has(flag) }
  prove every flag in faulty_rides(pool, day) { found.has(flag) }
  prove every flag in empty_house.on_day(pool, day) { found.has(flag) }
  prove every flag in without_boosters(pool, day) { found.has(flag) }
  prove every flag in own_trips.on_legs(pool, legs) { found.has(flag) }
  prove every flag in early_leavers(pool, legs) { found.has(flag) }
  prove every flag in double_bookings(pool, day) { found.has(flag) }
  found
}

fn stranded_groups(pool: Pool, day: Day) -> List<Flag> {
  claim has_all(result, pool, :stranded, day)
  claim every flag in result { is_deserved(pool, flag) }

  stuck = visits.strandings(pool, day)
  together = stuck.group_by(it => (it.visit.way_out, it.visit.place))
  found = together.map((_, group) => stranded(pool, group))
  prove every one in stuck {
    is_flagged(found, :stranded, Journey { leg: one.visit.way_out, child: one.child })
  } by {
    spec group = together[(one.visit.way_out, one.visit.place)]
    prove group.has(one)
    prove found.has(stranded(pool, group))
  }

  found
}

fn stranded(pool: Pool, group: [Stranding]) -> Flag {
  claim result.kind == :stranded and result.leg == group[0].visit.way_out
  claim result.children == group.map(it => it.child)

  visit = group[0].visit
  children = group.map(it => it.child)
  who = "{wording.children(pool.roster, children)} {if children.size == 1 { "is" } else { "are" }}"
  missing = match visit.way_out.direction {
    :back => "no way home"
    :there => "no ride on {wording.heading(pool.roster, visit.way_out)}"
  }

  Flag {
    kind: :stranded,
    leg: visit.way_out,
    children,
    text: "{who} left at {visit.place} with {missing}.",
  }
}

fn faulty_rides(pool: Pool, day: Day) -> List<Flag> {
  claim has_all(result, pool, :left_alone, day)
  claim covers_rides(result, pool, day)
  claim every flag in result { flag.kind != :stranded }

  rides = outings.legs(pool.roster, day).flat_map(leg => pool.rides_on(leg))
  found = rides.flat_map(id => of_ride(pool, id))
  prove every id, ride in pool.rides {
    if ride.leg.day == day and outings.has_leg(pool.roster, ride.leg) {
      covers_left_alone(found, pool, ride) and covers_ride(found, pool, id, ride)
    }
  } by {
    prove rides.has(id)
    prove every flag in of_ride(pool, id) { found.has(flag) }
  }

  found
}

// The flags name each child who has to come along on this ride, and has no seat.
spec fn covers_left_alone(flags: [Flag], pool: Pool, ride: Ride) -> Bool {
  every id, child in pool.roster.children {
    journey = Journey { leg: ride.leg, child: id }
    if child.comes_with == ride.driver and is_due(pool, :left_alone, journey) {
      is_flagged(flags, :left_alone, journey)
    }
  }
}

fn of_ride(pool: Pool, id: RideId) -> List<Flag> {
  claim covers_left_alone(result, pool, pool.rides[id])
  claim every flag in result { flag.kind != :stranded }
  claim covers_ride(result, pool, id, pool.rides[id])

  clashing = clashes(pool, id)
  left_alone(pool, id) + if clashing.is_empty() { empty_car.on_ride(pool, id) } else { clashing }
}

fn left_alone(pool: Pool, id: RideId) -> List<Flag> {
  claim covers_left_alone(result, pool, pool.rides[id])
  claim every flag in result { flag.kind == :left_alone }

  ride = pool.rides[id]
  unseated = trips.waiting(pool, ride.leg).filter(trip => trip.along_with == ride.driver)
  found = unseated.map(trip => {
    child = pool.roster.children[trip.journey.child].name
    text =
      "{child} has to come along with {pool.roster.drivers[ride.driver].name}, and has no seat."
    about_ride(pool, id, :left_alone, [trip.journey.child], text)
  })

  // This step isn't needed, but it keeps the search short.
  prove every trip in unseated {
    is_flagged(found, :left_alone, Journey { leg: ride.leg, child: trip.journey.child })
  }

  found
}

fn without_boosters(pool: Pool, day: Day) -> List<Flag> {
  claim has_all(result, pool, :no_booster, day)
  claim every flag in result { flag.kind == :no_booster }

  lacking = pool.ways.keys().filter(it => it.leg.day == day and boosters.is_lacking(pool, it))
  in_order = lacking.sorted_by(it => outings.on_the_road(pool.roster, it.leg).from)
  in_order.map(journey => without_booster(pool, journey))
}

fn without_booster(pool: Pool, journey: Journey) -> Flag {
  claim result.kind == :no_booster and result.leg == journey.leg
  claim result.children == [journey.child]

  child = pool.roster.children[journey.child].name
  driver = pool.ride_of(journey)?.driver
  trip = driver.map(id => "in {pool.roster.drivers[id].name}'s car") else "with their own parent"
  text = "{child} has no booster {trip}.{why_missing(pool, journey)}"
  Flag { kind: :no_booster, leg: journey.leg, children: [journey.child], driver, text }
}

fn why_missing(pool: Pool, journey: Journey) -> Text {
  loan = pool.ways.get(journey)?.loan() else return ""
  step = boosters.step_for(pool, journey) else return ""
  name = pool.roster.boosters[loan.booster].name
  if step.outcome == :in_use { return " {name} is under another child then." }
  " {name} was left {wording.at_spot(pool.roster, step.found_at)}."
}

// A driver can't be chosen with a clash. A ride gets one if it's copied from another day, if its
// times or its driver's change afterward, or if its driver or car is marked as out.
fn clashes(pool: Pool, id: RideId) -> List<Flag> {
  claim every flag in result {
    flag.kind == :no_driver_or_car
      and flag.leg == pool.rides[id].leg
      and flag.driver == pool.rides[id].driver
  }

  claim if outages.lacks_driver_or_car(pool, pool.rides[id]) {
    is_ride_flagged(result, pool, id, pool.rides[id])
  }

  ride = pool.rides[id]
  name = pool.roster.drivers[ride.driver].name
  others = turns.rides_during(pool, ride.leg, id)
  text = if outages.is_out_during(pool, :driver(ride.driver), ride.leg) {
    "{name} is out then, and can't drive."
  } else if outages.is_out_during(pool, :car(ride.car), ride.leg) {
    "The {wording.car(pool.roster, ride.car)} is out then."
  } else if not turns.is_free(pool, ride.driver, ride.leg) {
    "{name} isn't free to drive then."
  } else if others.any(other => other.driver == ride.driver) {
    "{name} is down for another ride at the same time."
  } else if others.any(other => other.car == ride.car) {
    "The {wording.car(pool.roster, ride.car)} is down for another ride at the same time."
  } else {
    return []
  }

  [about_ride(pool, id, :no_driver_or_car, pool.riders(id), text)]
}

fn early_leavers(pool: Pool, legs: [Leg]) -> List<Flag> {
  claim every journey: Journey {
    if legs.has(journey.leg) and is_taken_away_early(pool, journey) {
      is_flagged(result, :leaves_early, journey)
    }
  }

  claim every flag in result { flag.kind == :leaves_early }

  legs.flat_map(leg => leaving_early(pool, leg))
}

fn leaving_early(pool: Pool, leg: Leg) -> List<Flag> {
  claim every journey: Journey {
    if journey.leg == leg and is_taken_away_early(pool, journey) {
      is_flagged(result, :leaves_early, journey)
    }
  }

  claim every flag in result { flag.kind == :leaves_early }

  leaves = outings.on_the_road(pool.roster, leg).from
  pool.roster.children.filter_map((id, child) => {
    if not visits.is_arranged(pool, id, leg) { return none }
    route = visits.of_child(pool, id, leg.day)
    visit = try route.first_where(it => it.way_out == leg and leaves < it.until)
    stay = "{pool.roster.activities[visit.last_activity].name} until {week.clock(visit.until)}"
    next = "{pool.roster.activities[leg.activity].name} at {week.clock(leaves)}"
    Flag {
      kind: :leaves_early,
      leg,
      children: [id],
      driver: pool.ride_of(Journey { leg, child: id })?.driver,
      text: "{child.name} is at {stay}, but leaves for {next}.",
    }
  })
}

fn double_bookings(pool: Pool, day: Day) -> List<Flag> {
  claim has_all(result, pool, :two_cars, day)
  claim every flag in result { flag.kind == :two_cars }

  pool.ways.filter_map((journey, _) => {
    if journey.leg.day == day { in_two_cars(pool, journey) } else { none }
  })
}

// The flag is on the parent's ride, where the child can be kept home. Its driver is the other one,
// who'd be left waiting at the door.
fn in_two_cars(pool: Pool, journey: Journey) -> Flag? {
  claim (result is not none) == is_down_for_two_cars(pool, journey)
  claim if result is some(flag) {
    flag.kind == :two_cars and flag.leg == journey.leg and flag.children == [journey.child]
  }

  Journey { leg, child } = journey
  if not visits.is_arranged(pool, child, leg) { return none }
  parent = try trips.find(pool, journey)?.along_with
  out = outings.on_the_road(pool.roster, leg)
  missed = try outings.legs(pool.roster, leg.day).first_where(other => {
    leaves = outings.on_the_road(pool.roster, other).from
    other != leg and out.from <= leaves <= out.to and visits.is_arranged(pool, child, other)
  })

  ride = "{pool.roster.drivers[parent].name}'s car until {week.clock(out.to)}"
  next = "{wording.heading(pool.roster, missed)} at {wording.leaves(pool.roster, missed)}"
  Flag {
    kind: :two_cars,
    leg,
    children: [child],
    driver: pool.ride_of(Journey { leg: missed, child })?.driver,
    text: "{pool.roster.children[child].name} is in {ride}, but has a trip {next}.",
  }
}
