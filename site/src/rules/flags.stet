// Gathers everything in the plan that somebody has to put right. Each flag's rule and words are in
// a file of its own, in flags/.
import ./flags/empty_car
import ./flags/empty_house
import ./flags/flag { Flag, Kind, is_flagged }
import ./flags/leaves_early
import ./flags/left_alone
import ./flags/no_booster
import ./flags/no_driver_or_car
import ./flags/own_trips
import ./flags/stranded
import ./flags/two_cars
import ./outages
import ./outings
import ./pool { Journey, Leg, Pool, Ride, RideId }
import ./roster { ChildId }
import ./visits
import ./week { Day }

// A flag of one kind never stands in for one of another.
spec fn is_due(pool: Pool, kind: Kind, journey: Journey) -> Bool {
  match kind {
    :stranded => stranded.is_due(pool, journey)
    :left_alone => left_alone.is_due(pool, journey)
    :empty_house => empty_house.is_due(pool, journey)
    :no_booster => no_booster.is_due(pool, journey)
    :parent_driving => own_trips.is_left_to_busy_parents(pool, journey)
    :parent_elsewhere => own_trips.is_left_to_absent_parents(pool, journey)
    :leaves_early => leaves_early.is_due(pool, journey)
    :two_cars => two_cars.is_due(pool, journey)
    // These two are about a ride, and covers_ride says when they're due.
    :no_driver_or_car | :empty_car => false
  }
}

spec fn is_driver_told(flags: [Flag], ride: Ride) -> Bool {
  any flag in flags {
    flag.kind is :empty_car | :no_driver_or_car
      and flag.leg == ride.leg
      and flag.driver == ride.driver
  }
}

spec fn covers_ride(flags: [Flag], pool: Pool, id: RideId, ride: Ride) -> Bool {
  (not outages.lacks_driver_or_car(pool, ride)
      or no_driver_or_car.is_ride_flagged(flags, pool, id, ride))
    and (not empty_car.is_due(pool, id, ride.leg) or is_driver_told(flags, ride))
}

spec fn covers_rides(flags: [Flag], pool: Pool, day: Day) -> Bool {
  every id, ride in pool.rides {
    if ride.leg.day == day and outings.has_leg(pool.roster, ride.leg) {
      covers_ride(flags, pool, id, ride)
    }
  }
}

pub fn of_week(pool: Pool) -> List<Flag> {
  // Whatever is wrong with a child's trip, it has a flag of that kind, which names the child.
  claim every kind: Kind {
    every journey: Journey {
      if is_due(pool, kind, journey) { is_flagged(result, kind, journey) }
    }
  }

  claim every flag in result { stranded.is_deserved(pool, flag) }
  claim every day: Day { covers_rides(result, pool, day) }

  found = Day.all.flat_map(day => of_day(pool, day)).sorted_by(flag => Int(flag.kind))

  // A trip's flag comes from its own day.
  prove every kind: Kind {
    every journey: Journey {
      if is_due(pool, kind, journey) { is_flagged(of_day(pool, journey.leg.day), kind, journey) }
    }
  }

  // No day's flag is lost in the joining or the sorting.
  prove every day: Day {
    every flag in of_day(pool, day) { found.has(flag) }
  }

  found
}

spec fn has_all(flags: [Flag], pool: Pool, kind: Kind, day: Day) -> Bool {
  every journey: Journey {
    if journey.leg.day == day and is_due(pool, kind, journey) { is_flagged(flags, kind, journey) }
  }
}

fn of_day(pool: Pool, day: Day) -> List<Flag> {
  claim every kind: Kind { has_all(result, pool, kind, day) }
  claim covers_rides(result, pool, day)
  claim every flag in result { stranded.is_deserved(pool, flag) }

  legs = outings.legs(pool.roster, day)
  rides = legs.flat_map(leg => pool.rides_on(leg))
  prove every id, ride in pool.rides {
    if ride.leg.day == day and outings.has_leg(pool.roster, ride.leg) { rides.has(id) }
  }

  var found = stranded.on_day(pool, day)
  found.append(left_alone.on_rides(pool, rides))
  found.append(empty_house.on_day(pool, day))
  found.append(no_booster.on_day(pool, day))
  found.append(for_drivers(pool, rides))
  found.append(own_trips.on_legs(pool, legs))
  found.append(leaves_early.on_legs(pool, legs))
  found.append(two_cars.on_day(pool, day))
  found
}

fn for_drivers(pool: Pool, rides: [RideId]) -> List<Flag> {
  claim every id in rides { covers_ride(result, pool, id, pool.rides[id]) }
  claim every flag in result { flag.kind is :no_driver_or_car | :empty_car }

  rides.flat_map(id => for_driver(pool, id))
}

// A driver gets one flag for a ride at most. If it can't go, it doesn't matter that it's empty.
fn for_driver(pool: Pool, id: RideId) -> List<Flag> {
  claim covers_ride(result, pool, id, pool.rides[id])
  claim every flag in result { flag.kind is :no_driver_or_car | :empty_car }

  found = no_driver_or_car.on_ride(pool, id)
  if found.is_empty() { empty_car.on_ride(pool, id) } else { found }
}

// From the activities to the flags that the page shows: a child who's taken to one of theirs is
// flagged as stranded, or else is brought home from it or from a later one.
pub proof fn flagged_or_brought_home(pool: Pool, child: ChildId, day: Day, at: Int) {
  spec attended = visits.agenda(pool, child, day)

  require pool.roster.children.has(child) and 0 <= at < attended.size
  require not visits.is_already_there(attended, at)
  require visits.has_way(pool, child, Leg { day, activity: attended[at].id, direction: :there })
  require every flag in of_week(pool) {
    not (flag.kind == :stranded and flag.leg.day == day and flag.children.has(child))
  }

  claim any last in at..attended.size {
    visits.has_way(pool, child, Leg { day, activity: attended[last].id, direction: :back })
  }

  visits.brought_home(pool, child, day, at)
}
