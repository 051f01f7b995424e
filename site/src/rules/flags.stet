// Everything in the plan that somebody has to put right, in words.
import ./flags/empty_car
import ./flags/empty_house
import ./flags/flag { Flag, Kind, about_ride, is_flagged }
import ./flags/leaves_early
import ./flags/no_booster
import ./flags/own_trips
import ./flags/stranded
import ./flags/two_cars
import ./outages
import ./outings
import ./pool { Journey, Leg, Pool, Ride, RideId }
import ./roster { ChildId }
import ./trips
import ./turns
import ./visits
import ./week { Day }
import ./wording

// A flag of one kind never stands in for one of another.
spec fn is_due(pool: Pool, kind: Kind, journey: Journey) -> Bool {
  match kind {
    :stranded => stranded.is_due(pool, journey)
    :left_alone => trips.has_to_come_along(pool, journey) and not pool.ways.has(journey)
    :empty_house => empty_house.is_due(pool, journey)
    :no_booster => no_booster.is_due(pool, journey)
    :parent_driving => own_trips.is_left_to_busy_parents(pool, journey)
    :parent_elsewhere => own_trips.is_left_to_absent_parents(pool, journey)
    :leaves_early => leaves_early.is_due(pool, journey)
    :two_cars => two_cars.is_due(pool, journey)
    else => false
  }
}

// The flag names the ride's driver and each of its riders, so it's on all their lists.
spec fn is_ride_flagged(flags: [Flag], pool: Pool, id: RideId, ride: Ride) -> Bool {
  any flag in flags {
    flag.kind == :no_driver_or_car
      and flag.leg == ride.leg
      and flag.driver == ride.driver
      and flag.children == pool.riders(id)
  }
}

spec fn is_driver_told(flags: [Flag], ride: Ride) -> Bool {
  any flag in flags {
    flag.kind is :empty_car | :no_driver_or_car
      and flag.leg == ride.leg
      and flag.driver == ride.driver
  }
}

spec fn covers_ride(flags: [Flag], pool: Pool, id: RideId, ride: Ride) -> Bool {
  (not outages.lacks_driver_or_car(pool, ride) or is_ride_flagged(flags, pool, id, ride))
    and (not empty_car.is_due(pool, id, ride.leg) or is_driver_told(flags, ride))
}

spec fn covers_rides(flags: [Flag], pool: Pool, day: Day) -> Bool {
  every id, ride in pool.rides {
    if ride.leg.day == day and outings.has_leg(pool.roster, ride.leg) {
      covers_ride(flags, pool, id, ride)
    }
  }
}

pub fn of_week(pool: Pool) -> List<Flag> {
  // Whatever is wrong with a child's trip, it has a flag of that kind, which names the child.
  claim every kind: Kind {
    every journey: Journey {
      if is_due(pool, kind, journey) { is_flagged(result, kind, journey) }
    }
  }

  claim every flag in result { stranded.is_deserved(pool, flag) }
  claim every day: Day { covers_rides(result, pool, day) }

  found = Day.all.flat_map(day => of_day(pool, day)).sorted_by(flag => Int(flag.kind))

  // No day's flag is lost in the joining or the sorting.
  prove every day: Day {
    every flag in of_day(pool, day) { found.has(flag) }
  }

  found
}

// From the activities to the flags that the page shows: a child who's taken to one of theirs is
// flagged as stranded, or else is brought home from it or from a later one.
pub proof fn flagged_or_brought_home(pool: Pool, child: ChildId, day: Day, at: Int) {
  spec attended = visits.agenda(pool, child, day)

  require pool.roster.children.has(child) and 0 <= at < attended.size
  require not visits.is_already_there(attended, at)
  require visits.has_way(pool, child, Leg { day, activity: attended[at].id, direction: :there })
  require every flag in of_week(pool) {
    not (flag.kind == :stranded and flag.leg.day == day and flag.children.has(child))
  }

  claim any last in at..attended.size {
    visits.has_way(pool, child, Leg { day, activity: attended[last].id, direction: :back })
  }

  visits.brought_home(pool, child, day, at)
}

spec fn has_all(flags: [Flag], pool: Pool, kind: Kind, day: Day) -> Bool {
  every journey: Journey {
    if journey.leg.day == day and is_due(pool, kind, journey) { is_flagged(flags, kind, journey) }
  }
}

fn of_day(pool: Pool, day: Day) -> List<Flag> {
  claim every kind: Kind { has_all(result, pool, kind, day) }
  claim covers_rides(result, pool, day)
  claim every flag in result { stranded.is_deserved(pool, flag) }

  legs = outings.legs(pool.roster, day)
  found = stranded.on_day(pool, day)
    + faulty_rides(pool, day)
    + empty_house.on_day(pool, day)
    + no_booster.on_day(pool, day)
    + own_trips.on_legs(pool, legs)
    + leaves_early.on_legs(pool, legs)
    + two_cars.on_day(pool, day)

  // These steps aren't needed, but they keep the search short.
  prove every flag in stranded.on_day(pool, day) { found.has(flag) }
  prove every flag in faulty_rides(pool, day) { found.has(flag) }
  prove every flag in empty_house.on_day(pool, day) { found.has(flag) }
  prove every flag in no_booster.on_day(pool, day) { found.has(flag) }
  prove every flag in own_trips.on_legs(pool, legs) { found.has(flag) }
  prove every flag in leaves_early.on_legs(pool, legs) { found.has(flag) }
  prove every flag in two_cars.on_day(pool, day) { found.has(flag) }
  found
}

fn faulty_rides(pool: Pool, day: Day) -> List<Flag> {
  claim has_all(result, pool, :left_alone, day)
  claim covers_rides(result, pool, day)
  claim every flag in result { flag.kind != :stranded }

  rides = outings.legs(pool.roster, day).flat_map(leg => pool.rides_on(leg))
  found = rides.flat_map(id => of_ride(pool, id))
  prove every id, ride in pool.rides {
    if ride.leg.day == day and outings.has_leg(pool.roster, ride.leg) {
      covers_left_alone(found, pool, ride) and covers_ride(found, pool, id, ride)
    }
  } by {
    prove rides.has(id)
    prove every flag in of_ride(pool, id) { found.has(flag) }
  }

  found
}

// The flags name each child who has to come along on this ride, and has no seat.
spec fn covers_left_alone(flags: [Flag], pool: Pool, ride: Ride) -> Bool {
  every id, child in pool.roster.children {
    journey = Journey { leg: ride.leg, child: id }
    if child.comes_with == ride.driver and is_due(pool, :left_alone, journey) {
      is_flagged(flags, :left_alone, journey)
    }
  }
}

fn of_ride(pool: Pool, id: RideId) -> List<Flag> {
  claim covers_left_alone(result, pool, pool.rides[id])
  claim every flag in result { flag.kind != :stranded }
  claim covers_ride(result, pool, id, pool.rides[id])

  clashing = clashes(pool, id)
  left_alone(pool, id) + if clashing.is_empty() { empty_car.on_ride(pool, id) } else { clashing }
}

fn left_alone(pool: Pool, id: RideId) -> List<Flag> {
  claim covers_left_alone(result, pool, pool.rides[id])
  claim every flag in result { flag.kind == :left_alone }

  ride = pool.rides[id]
  unseated = trips.waiting(pool, ride.leg).filter(trip => trip.along_with == ride.driver)
  found = unseated.map(trip => {
    child = pool.roster.children[trip.journey.child].name
    text =
      "{child} has to come along with {pool.roster.drivers[ride.driver].name}, and has no seat."
    about_ride(pool, id, :left_alone, [trip.journey.child], text)
  })

  // This step isn't needed, but it keeps the search short.
  prove every trip in unseated {
    is_flagged(found, :left_alone, Journey { leg: ride.leg, child: trip.journey.child })
  }

  found
}

// A driver can't be chosen with a clash. A ride gets one if it's copied from another day, if its
// times or its driver's change afterward, or if its driver or car is marked as out.
fn clashes(pool: Pool, id: RideId) -> List<Flag> {
  claim every flag in result {
    flag.kind == :no_driver_or_car
      and flag.leg == pool.rides[id].leg
      and flag.driver == pool.rides[id].driver
  }

  claim if outages.lacks_driver_or_car(pool, pool.rides[id]) {
    is_ride_flagged(result, pool, id, pool.rides[id])
  }

  ride = pool.rides[id]
  name = pool.roster.drivers[ride.driver].name
  others = turns.rides_during(pool, ride.leg, id)
  text = if outages.is_out_during(pool, :driver(ride.driver), ride.leg) {
    "{name} is out then, and can't drive."
  } else if outages.is_out_during(pool, :car(ride.car), ride.leg) {
    "The {wording.car(pool.roster, ride.car)} is out then."
  } else if not turns.is_free(pool, ride.driver, ride.leg) {
    "{name} isn't free to drive then."
  } else if others.any(other => other.driver == ride.driver) {
    "{name} is down for another ride at the same time."
  } else if others.any(other => other.car == ride.car) {
    "The {wording.car(pool.roster, ride.car)} is down for another ride at the same time."
  } else {
    return []
  }

  [about_ride(pool, id, :no_driver_or_car, pool.riders(id), text)]
}
