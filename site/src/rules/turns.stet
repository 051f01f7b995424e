// Who can drive a leg, and whose turn it is.
import ./outings
import ./pool { Leg, Pool, Ride, RideId }
import ./roster { CarId, DriverId, FamilyId }

pub type Standing = ready(CarId) | not_free | driving | no_car

// Each direction counts as one drive.
pub fn drives_this_week(pool: Pool, driver: DriverId) -> Int {
  pool.rides.count((_, ride) => ride.driver == driver)
}

pub fn drives(pool: Pool, driver: DriverId) -> Int {
  pool.roster.drivers[driver].earlier_drives + drives_this_week(pool, driver)
}

pub fn family_drives(pool: Pool, family: FamilyId) -> Int {
  pool.roster.drivers_of(family).sum(driver => drives(pool, driver))
}

// The rides that are on the road at the same time as a leg, leaving out the one being looked at.
pub fn rides_during(pool: Pool, leg: Leg, apart_from: RideId?) -> List<Ride> {
  span = outings.on_the_road(pool.roster, leg)
  pool.rides
    .filter((id, ride) => {
      id != apart_from
        and ride.leg.day == leg.day
        and outings.on_the_road(pool.roster, ride.leg).meets(span)
    })
    .values()
}

pub fn is_free(pool: Pool, driver: DriverId, leg: Leg) -> Bool {
  pool.roster.drivers[driver].is_free(leg.day, outings.on_the_road(pool.roster, leg))
}

pub fn spare_cars(pool: Pool, driver: DriverId, leg: Leg, replacing: RideId?) -> List<CarId> {
  others = rides_during(pool, leg, replacing)
  cars = pool.roster.cars_of(pool.roster.drivers[driver].family)
  cars.filter(car => others.all(ride => ride.car != car))
}

// A driver who's ready takes the largest of their family's cars that's spare.
pub fn standing(pool: Pool, driver: DriverId, leg: Leg, replacing: RideId? = none) -> Standing {
  if rides_during(pool, leg, replacing).any(ride => ride.driver == driver) { return :driving }
  if not is_free(pool, driver, leg) { return :not_free }
  cars = spare_cars(pool, driver, leg, replacing)
  :ready(cars.max_by(car => pool.roster.cars[car].seats) else return :no_car)
}

// Every driver, starting with the one who has done the least. Of two who have done the same, the
// one whose family has done less comes first.
pub fn in_turn(pool: Pool) -> List<DriverId> {
  pool.roster.drivers.keys().sorted_by(driver => {
    (drives(pool, driver), family_drives(pool, pool.roster.drivers[driver].family))
  })
}

pub fn propose(pool: Pool, leg: Leg) -> DriverId? {
  // If anyone can drive, someone is proposed, and nobody who could have driven has done less.
  claim every other, _ in pool.roster.drivers {
    if standing(pool, other, leg) is :ready(_) {
      result is some(driver) and drives(pool, driver) <= drives(pool, other)
    }
  }

  // Nobody is asked to drive when they aren't free, or to be in two cars at once.
  claim if result is some(driver) {
    is_free(pool, driver, leg)
      and every ride in rides_during(pool, leg, none) { ride.driver != driver }
  }

  in_turn(pool).first_where(driver => standing(pool, driver, leg) is :ready(_))
}
