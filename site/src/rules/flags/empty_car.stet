// Flags a driver who has nobody to take.
import ../pool { Journey, Leg, Pool, RideId }
import ../trips
import ./flag { Flag, about_ride }

// Each child who needs the leg for one of their activities is down to make it some other way.
pub spec fn is_due(pool: Pool, id: RideId, leg: Leg) -> Bool {
  every child, _ in pool.roster.children {
    journey = Journey { leg, child }
    if trips.is_activity_trip(pool, journey) {
      pool.ways.get(journey) is some(way) and way.ride() != id
    }
  }
}

// It names no child, so only the driver's family is told.
pub fn on_ride(pool: Pool, id: RideId) -> List<Flag> {
  if has_someone_to_take(pool, id) { return [] }
  text = "{pool.roster.drivers[pool.rides[id].driver].name} has nobody to take."
  [about_ride(pool, id, :empty_car, [], text)]
}

// Whether a child is in the car or is waiting on its leg, other than one who only comes along.
fn has_someone_to_take(pool: Pool, id: RideId) -> Bool {
  claim if is_due(pool, id, pool.rides[id].leg) { not result }

  leg = pool.rides[id].leg
  pool.roster.children.any((child, _) => {
    journey = Journey { leg, child }
    if pool.ways.get(journey) is some(way) and way.ride() != id { return false }
    trips.find(pool, journey) is some(trip) and trip.along_with is none
  })
}
