// Whether a driver or a car is out, in one minute or during a ride.
import ./outings
import ./pool { DriverOrCar, Leg, Outage, Pool, Ride }
import ./roster { Roster }
import ./week { Day }

// Both the first minute and the last one count.
pub fn is_out_at(pool: Pool, who: DriverOrCar, day: Day, minute: Int) -> Bool {
  pool.outages.get(Outage { day, who }) is some(span) and span.from <= minute <= span.to
}

pub spec fn misses_a_minute(pool: Pool, who: DriverOrCar, leg: Leg) -> Bool {
  (first, last) = outings.first_and_last_minute(pool.roster, leg) else return false
  out = pool.outages.get(Outage { day: leg.day, who }) else return false
  max(first, out.from) <= min(last, out.to)
}

pub fn is_out_during(pool: Pool, who: DriverOrCar, leg: Leg) -> Bool {
  claim result == misses_a_minute(pool, who, leg)

  out = pool.outages.get(Outage { day: leg.day, who }) else return false
  out.meets(outings.on_the_road(pool.roster, leg))
}

pub spec fn lacks_driver_or_car(pool: Pool, ride: Ride) -> Bool {
  misses_a_minute(pool, :driver(ride.driver), ride.leg)
    or misses_a_minute(pool, :car(ride.car), ride.leg)
}

pub fn is_grounded(pool: Pool, ride: Ride) -> Bool {
  claim result == lacks_driver_or_car(pool, ride)

  is_out_during(pool, :driver(ride.driver), ride.leg)
    or is_out_during(pool, :car(ride.car), ride.leg)
}

pub fn is_in_roster(roster: Roster, who: DriverOrCar) -> Bool {
  match who {
    :driver(id) => roster.drivers.has(id)
    :car(id) => roster.cars.has(id)
  }
}
