// Flags a ride whose driver or car is out or on another ride, or whose driver isn't free.
import ../outages
import ../pool { Pool, Ride, RideId }
import ../turns
import ../wording
import ./flag { Flag, about_ride }

// The flag names the ride's driver and each of its riders, so it's on all their lists.
pub spec fn is_ride_flagged(flags: [Flag], pool: Pool, id: RideId, ride: Ride) -> Bool {
  any flag in flags {
    flag.kind == :no_driver_or_car
      and flag.leg == ride.leg
      and flag.driver == ride.driver
      and flag.children == pool.riders(id)
  }
}

// Such a driver or car can't be chosen. A ride gets this flag if it's copied from another day, if
// its times or its driver's change afterward, or if its driver or car is marked as out.
pub fn on_ride(pool: Pool, id: RideId) -> List<Flag> {
  claim every flag in result {
    flag.kind == :no_driver_or_car
      and flag.leg == pool.rides[id].leg
      and flag.driver == pool.rides[id].driver
  }

  claim if outages.lacks_driver_or_car(pool, pool.rides[id]) {
    is_ride_flagged(result, pool, id, pool.rides[id])
  }

  ride = pool.rides[id]
  name = pool.roster.drivers[ride.driver].name
  others = turns.rides_during(pool, ride.leg, id)
  text = if outages.is_out_during(pool, :driver(ride.driver), ride.leg) {
    "{name} is out then, and can't drive."
  } else if outages.is_out_during(pool, :car(ride.car), ride.leg) {
    "The {wording.car(pool.roster, ride.car)} is out then."
  } else if not turns.is_free(pool, ride.driver, ride.leg) {
    "{name} isn't free to drive then."
  } else if others.any(other => other.driver == ride.driver) {
    "{name} is down for another ride at the same time."
  } else if others.any(other => other.car == ride.car) {
    "The {wording.car(pool.roster, ride.car)} is down for another ride at the same time."
  } else {
    return []
  }

  [about_ride(pool, id, :no_driver_or_car, pool.riders(id), text)]
}
