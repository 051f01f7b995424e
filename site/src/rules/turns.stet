// Who can drive a leg, and whose turn it is.
import ./outings
import ./pool { Leg, Pool, Ride, RideId }
import ./roster { CarId, DriverId, FamilyId, Roster }

pub type Standing = ready(CarId) | not_free | driving | no_car

// Each direction counts as one drive.
pub fn drives_this_week(pool: Pool, driver: DriverId) -> Int {
  pool.rides.count((_, ride) => ride.driver == driver)
}

pub fn drives(pool: Pool, driver: DriverId) -> Int {
  pool.roster.drivers[driver].earlier_drives + drives_this_week(pool, driver)
}

pub fn family_drives(pool: Pool, family: FamilyId) -> Int {
  pool.roster.drivers_of(family).sum(driver => drives(pool, driver))
}

spec fn share_a_minute(roster: Roster, one: Leg, other: Leg) -> Bool {
  if not outings.has_leg(roster, one) or not outings.has_leg(roster, other) { return false }
  (first, second) = (outings.on_the_road(roster, one), outings.on_the_road(roster, other))
  one.day == other.day and max(first.from, second.from) <= min(first.to, second.to)
}

// The rides that are on the road at the same time as a leg, leaving out the one being looked at.
pub fn rides_during(pool: Pool, leg: Leg, apart_from: RideId?) -> List<Ride> {
  claim every id, ride in pool.rides {
    if id != apart_from and share_a_minute(pool.roster, ride.leg, leg) { result.has(ride) }
  }

  span = outings.on_the_road(pool.roster, leg)
  pool.rides.filter_map((id, ride) => {
    if id == apart_from or ride.leg.day != leg.day { return none }
    if outings.on_the_road(pool.roster, ride.leg).meets(span) { ride } else { none }
  })
}

pub spec fn drives_during(pool: Pool, driver: DriverId, leg: Leg) -> Bool {
  any _, ride in pool.rides {
    ride.driver == driver and share_a_minute(pool.roster, ride.leg, leg)
  }
}

// A family that has entered no drivers makes its trips in ways that the pool knows nothing about.
pub fn are_all_driving(pool: Pool, family: FamilyId, leg: Leg) -> Bool {
  spec parents = pool.roster.drivers_of(family)
  claim if not parents.is_empty() and every parent in parents { drives_during(pool, parent, leg) } {
    result
  }

  drivers = pool.roster.drivers_of(family)
  rides = rides_during(pool, leg, none)
  not drivers.is_empty() and drivers.all(driver => rides.any(ride => ride.driver == driver))
}

pub fn is_free(pool: Pool, driver: DriverId, leg: Leg) -> Bool {
  pool.roster.drivers[driver].is_free(leg.day, outings.on_the_road(pool.roster, leg))
}

pub fn spare_cars(pool: Pool, driver: DriverId, leg: Leg, replacing: RideId?) -> List<CarId> {
  others = rides_during(pool, leg, replacing)
  cars = pool.roster.cars_of(pool.roster.drivers[driver].family)
  cars.filter(car => others.all(ride => ride.car != car))
}

// A driver who's ready takes the largest of their family's cars that's spare.
pub fn standing(pool: Pool, driver: DriverId, leg: Leg, replacing: RideId? = none) -> Standing {
  if rides_during(pool, leg, replacing).any(ride => ride.driver == driver) { return :driving }
  if not is_free(pool, driver, leg) { return :not_free }
  cars = spare_cars(pool, driver, leg, replacing)
  :ready(cars.max_by(car => pool.roster.cars[car].seats) else return :no_car)
}

// Every driver, starting with the one who has done the least. Of two who have done the same, the
// one whose family has done less comes first.
pub fn in_turn(pool: Pool) -> List<DriverId> {
  pool.roster.drivers.keys().sorted_by(driver => {
    (drives(pool, driver), family_drives(pool, pool.roster.drivers[driver].family))
  })
}

pub fn propose(pool: Pool, leg: Leg) -> DriverId? {
  // If anyone can drive, someone is proposed, and nobody who could have driven has done less.
  claim every other, _ in pool.roster.drivers {
    if standing(pool, other, leg) is :ready(_) {
      result is some(driver) and drives(pool, driver) <= drives(pool, other)
    }
  }

  // Nobody is asked to drive when they aren't free, or to be in two cars at once.
  claim if result is some(driver) {
    is_free(pool, driver, leg)
      and every ride in rides_during(pool, leg, none) { ride.driver != driver }
  }

  in_turn(pool).first_where(driver => standing(pool, driver, leg) is :ready(_))
}
