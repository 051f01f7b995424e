// Gives a ride its driver and its car. turns.stet says who can drive.
import ./boarding { seat_own_children }
import ./outages
import ./outings
import ./pool { Leg, Pool, Refusal, Ride, RideId }
import ./roster { CarId, DriverId }
import ./trips
import ./turns

// Each ride has the driver that it had, or else one who isn't out, and likewise for its car.
pub spec fn gives_no_ride_while_out(before: Pool, after: Pool) -> Bool {
  every id, ride in after.rides {
    was = before.rides.get(id)
    had_driver = was?.leg == ride.leg and was?.driver == ride.driver
    had_car = was?.leg == ride.leg and was?.car == ride.car
    (had_driver or not outages.misses_a_minute(after, :driver(ride.driver), ride.leg))
      and (had_car or not outages.misses_a_minute(after, :car(ride.car), ride.leg))
  }
}

// Every ride stays as it was. Any new one is on one of these legs, and its driver and car can go.
pub spec fn only_adds_rides(before: Pool, after: Pool, legs: [Leg]) -> Bool {
  (every id, ride in before.rides { after.rides.get(id) == ride })
    and every id, ride in after.rides {
      before.rides.has(id) or (legs.has(ride.leg) and can_go(before, ride))
    }
}

pub spec fn can_go(pool: Pool, ride: Ride) -> Bool {
  not outages.lacks_driver_or_car(pool, ride)
    and turns.has_the_time(pool.roster, ride.driver, ride.leg)
}

pub fn add_driver(edit pool: Pool, leg: Leg, driver: DriverId) {
  claim if succeeds { only_adds_rides(old pool, pool, [leg]) }

  car = car_for(pool, driver, leg, none)
  id = pool.add_ride(Ride { leg, driver, car })
  seat_own_children(edit pool, id)
}

pub fn swap_driver(edit pool: Pool, id: RideId, driver: DriverId) {
  claim if succeeds { gives_no_ride_while_out(old pool, pool) }

  ride = ride_at(pool, id)
  car = car_for(pool, driver, ride.leg, id)
  for trip in trips.on_leg(pool, ride.leg) {
    if trip.along_with == ride.driver { pool.clear_way(trip.journey) }
  }

  pool.hand_over(id, driver, car)
  seat_own_children(edit pool, id)
}

pub fn swap_car(edit pool: Pool, id: RideId, car: CarId) {
  claim if succeeds { gives_no_ride_while_out(old pool, pool) }

  ride = ride_at(pool, id)
  if not turns.spare_cars(pool, ride.driver, ride.leg, id).has(car) { fail Refusal.cannot_drive }
  pool.hand_over(id, ride.driver, car)
}

fn ride_at(pool: Pool, id: RideId) -> Ride { pool.rides.get(id) else fail Refusal.gone }

fn car_for(pool: Pool, driver: DriverId, leg: Leg, replacing: RideId?) -> CarId {
  if not pool.roster.drivers.has(driver) or not outings.has_leg(pool.roster, leg) {
    fail Refusal.gone
  }

  :ready(car) =
    turns.standing(pool, driver, leg, replacing: replacing) else fail Refusal.cannot_drive
  car
}
