// Who can drive a leg, and whose turn it is.
import ./outages
import ./outings
import ./pool { DriverOrCar, Leg, Outage, Pool, Ride, RideId }
import ./roster { ActivityId, CarId, DriverId, FamilyId, Roster }
import ./week { Day }

pub type Standing = ready(CarId) | out | not_free | driving | no_car

// Each direction counts as one drive, on top of those from earlier weeks.
pub spec fn tally(pool: Pool, driver: DriverId) -> Int {
  earlier = pool.roster.drivers.get(driver)?.earlier_drives else 0
  earlier + pool.rides.values().count(ride => ride.driver == driver)
}

spec fn family_tally(pool: Pool, family: FamilyId) -> Int {
  pool.roster.drivers_of(family).sum(driver => tally(pool, driver))
}

pub fn drives_this_week(pool: Pool, driver: DriverId) -> Int {
  pool.rides.count((_, ride) => ride.driver == driver)
}

pub fn drives(pool: Pool, driver: DriverId) -> Int {
  claim result == tally(pool, driver)

  pool.roster.drivers[driver].earlier_drives + drives_this_week(pool, driver)
}

pub fn family_drives(pool: Pool, family: FamilyId) -> Int {
  claim result == family_tally(pool, family)

  pool.roster.drivers_of(family).sum(driver => drives(pool, driver))
}

spec fn share_a_minute(roster: Roster, one: Leg, other: Leg) -> Bool {
  (from, to) = outings.first_and_last_minute(roster, one) else return false
  (other_from, other_to) = outings.first_and_last_minute(roster, other) else return false
  one.day == other.day and max(from, other_from) <= min(to, other_to)
}

// The rides that are on the road at the same time as a leg, leaving out the one being looked at.
pub fn rides_during(pool: Pool, leg: Leg, apart_from: RideId?) -> List<Ride> {
  claim every id, ride in pool.rides {
    if id != apart_from and share_a_minute(pool.roster, ride.leg, leg) { result.has(ride) }
  }

  claim every found in result {
    any id, ride in pool.rides {
      ride == found and id != apart_from and share_a_minute(pool.roster, ride.leg, leg)
    }
  }

  span = outings.on_the_road(pool.roster, leg)
  var during = List<Ride>()
  for id, ride in pool.rides {
    if id == apart_from or ride.leg.day != leg.day { continue }
    if outings.on_the_road(pool.roster, ride.leg).meets(span) { during.push(ride) }
  }

  during
}

pub spec fn drives_during(pool: Pool, driver: DriverId, leg: Leg) -> Bool {
  outings.has_leg(pool.roster, leg) and any _, ride in pool.rides {
    ride.driver == driver and share_a_minute(pool.roster, ride.leg, leg)
  }
}

// Each minute of the drive is in one of the driver's free times.
pub spec fn has_the_time(roster: Roster, driver: DriverId, leg: Leg) -> Bool {
  free_times = roster.drivers.get(driver)?.free_times else return false
  (first, last) = outings.first_and_last_minute(roster, leg) else return false
  every minute in first..last {
    any free in free_times {
      free.days.has(leg.day) and free.span.from <= minute < free.span.to
    }
  }
}

// The car is the driver's family's, it isn't out, and no other ride has it then.
spec fn is_spare(pool: Pool, car: CarId, driver: DriverId, leg: Leg, replacing: RideId?) -> Bool {
  owner = pool.roster.cars.get(car)?.family else return false
  if outages.misses_a_minute(pool, :car(car), leg) { return false }
  pool.roster.drivers.get(driver)?.family == owner and every id, ride in pool.rides {
    id == replacing or ride.car != car or not share_a_minute(pool.roster, ride.leg, leg)
  }
}

spec fn can_drive(pool: Pool, driver: DriverId, leg: Leg, replacing: RideId?) -> Bool {
  if outages.misses_a_minute(pool, :driver(driver), leg) { return false }
  has_a_car = any car, _ in pool.roster.cars { is_spare(pool, car, driver, leg, replacing) }
  has_a_car and has_the_time(pool.roster, driver, leg) and every id, ride in pool.rides {
    id == replacing or ride.driver != driver or not share_a_minute(pool.roster, ride.leg, leg)
  }
}

// Two pools have the same drivers and cars, and on one day the same times, rides and outages.
pub spec fn agree_on(one: Pool, other: Pool, day: Day) -> Bool {
  identical(one.roster.drivers, other.roster.drivers)
    and identical(one.roster.cars, other.roster.cars)
    and (every id: ActivityId {
      one.roster.activities.get(id)?.time_and_place(day)
        == other.roster.activities.get(id)?.time_and_place(day)
    })
    and (every id, ride in one.rides { ride.leg.day != day or other.rides.get(id) == ride })
    and (every id, ride in other.rides { ride.leg.day != day or one.rides.get(id) == ride })
    and every who: DriverOrCar {
      one.outages.get(Outage { day, who }) == other.outages.get(Outage { day, who })
    }
}

// Nothing about another day has a say in when a leg is, or in who can drive it.
pub proof fn goes_by_its_own_day(
  one: Pool,
  other: Pool,
  leg: Leg,
  driver: DriverId,
  replacing: RideId?,
) {
  require agree_on(one, other, leg.day)

  claim outings.first_and_last_minute(one.roster, leg)
    == outings.first_and_last_minute(other.roster, leg)
  claim can_drive(one, driver, leg, replacing) == can_drive(other, driver, leg, replacing)
}

pub fn is_free(pool: Pool, driver: DriverId, leg: Leg) -> Bool {
  claim result == has_the_time(pool.roster, driver, leg)

  pool.roster.drivers[driver].is_free(leg.day, outings.on_the_road(pool.roster, leg))
}

pub fn spare_cars(pool: Pool, driver: DriverId, leg: Leg, replacing: RideId?) -> List<CarId> {
  claim every car: CarId {
    result.has(car) == is_spare(pool, car, driver, leg, replacing)
  }

  others = rides_during(pool, leg, replacing)
  cars = pool.roster.cars_of(pool.roster.drivers[driver].family)
  cars.filter(car => {
    others.all(ride => ride.car != car) and not outages.is_out_during(pool, :car(car), leg)
  })
}

// A driver who's ready takes the largest of their family's cars that's spare.
pub fn standing(pool: Pool, driver: DriverId, leg: Leg, replacing: RideId? = none) -> Standing {
  claim (result is :ready(_)) == can_drive(pool, driver, leg, replacing)
  claim if result is :ready(car) { is_spare(pool, car, driver, leg, replacing) }
  claim (result == :out) == outages.misses_a_minute(pool, :driver(driver), leg)

  if outages.is_out_during(pool, :driver(driver), leg) { return :out }
  if rides_during(pool, leg, replacing).any(ride => ride.driver == driver) { return :driving }
  if not is_free(pool, driver, leg) { return :not_free }
  cars = spare_cars(pool, driver, leg, replacing)
  :ready(cars.max_by(car => pool.roster.cars[car].seats) else return :no_car)
}

spec fn has_done_no_more(pool: Pool, one: DriverId, other: DriverId) -> Bool {
  if tally(pool, one) != tally(pool, other) { return tally(pool, one) < tally(pool, other) }
  ours = pool.roster.drivers.get(one)?.family else return false
  theirs = pool.roster.drivers.get(other)?.family else return false
  family_tally(pool, ours) <= family_tally(pool, theirs)
}

// Every driver, starting with the one who has done the least. Of two who have done the same, the
// one whose family has done less comes first.
pub fn in_turn(pool: Pool) -> List<DriverId> {
  claim every driver, _ in pool.roster.drivers { result.has(driver) }
  claim every later in 0..result.size {
    every earlier in 0..=later { has_done_no_more(pool, result[earlier], result[later]) }
  }

  counted = pool.roster.drivers.keys().map(driver => {
    (driver, (drives(pool, driver), family_drives(pool, pool.roster.drivers[driver].family)))
  })

  prove every entry in counted {
    pool.roster.drivers.get(entry.0) is some(it)
      and entry.1.0 == tally(pool, entry.0)
      and entry.1.1 == family_tally(pool, it.family)
  }

  in_order = counted.sorted_by(((_, done)) => done)

  in_order.map(((driver, _)) => driver)
}

pub fn propose(pool: Pool, leg: Leg) -> DriverId? {
  // If anyone can drive, someone is proposed, and nobody who could have driven has done less.
  claim every other, _ in pool.roster.drivers {
    if can_drive(pool, other, leg, none) {
      result is some(driver) and has_done_no_more(pool, driver, other)
    }
  }

  // Nobody is asked to drive when they're out, aren't free or have no car, or to be in two cars at
  // once.
  claim if result is some(driver) { can_drive(pool, driver, leg, none) }

  in_turn(pool).first_where(driver => standing(pool, driver, leg) is :ready(_))
}
