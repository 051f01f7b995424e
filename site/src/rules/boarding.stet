// The line for a car: who may get in, and in what order.
import ./pool { Journey, Pool, RideId }
import ./seating { send }
import ./trips { Trip }

// The cars that a child could move to.
pub fn open_rides(pool: Pool, journey: Journey) -> List<RideId> {
  trip = trips.find(pool, journey) else return []
  current = pool.ways.get(journey)?.ride()
  pool.rides_on(journey.leg).filter(id => {
    id != current and pool.free_seats(id) > 0 and trip.allows(pool, :seat(id, none))
  })
}

spec fn is_of_drivers_family(pool: Pool, id: RideId, trip: Trip) -> Bool {
  ride = pool.rides.get(id) else return false
  driver = pool.roster.drivers.get(ride.driver) else return false
  pool.roster.children.get(trip.journey.child)?.family == driver.family
}

// A child who has to come along goes ahead of the rest, and the driver's own ahead of other
// people's.
spec fn may_go_ahead(pool: Pool, id: RideId, one: Trip, other: Trip) -> Bool {
  if (one.along_with is none) != (other.along_with is none) { return other.along_with is none }
  is_of_drivers_family(pool, id, one) or not is_of_drivers_family(pool, id, other)
}

// Those who are waiting and may use this car. A child who has to come along is first.
pub fn line_for(pool: Pool, id: RideId) -> List<Trip> {
  claim every later in 0..result.size {
    every earlier in 0..later { may_go_ahead(pool, id, result[earlier], result[later]) }
  }

  leg = pool.rides.get(id)?.leg else return []
  allowed = trips.waiting(pool, leg).filter(trip => trip.allows(pool, :seat(id, none)))
  ranked =
    allowed.map(trip => (trip, (trip.along_with is none, not is_drivers_own(pool, id, trip))))

  in_order = ranked.sorted_by(((_, rank)) => rank)
  prove every entry in in_order {
    entry.1 == (entry.0.along_with is none, not is_of_drivers_family(pool, id, entry.0))
  }

  in_order.map(((trip, _)) => trip)
}

fn is_drivers_own(pool: Pool, id: RideId, trip: Trip) -> Bool {
  pool.roster.children[trip.journey.child].family
    == pool.roster.drivers[pool.rides[id].driver].family
}

pub fn seat_own_children(edit pool: Pool, id: RideId) {
  own = line_for(pool, id).filter(trip => is_drivers_own(pool, id, trip))
  seat_those_who_fit(edit pool, id, own)
}

pub fn fill_car(edit pool: Pool, id: RideId) {
  line = line_for(pool, id)
  seat_those_who_fit(edit pool, id, line)
}

fn seat_those_who_fit(edit pool: Pool, id: RideId, line: [Trip]) {
  for trip in line {
    if pool.free_seats(id) > 0 { send(edit pool, trip.journey, :seat(id, none)) }
  }
}
