// Flags a child who has to come along on their parent's ride, and has no seat in it.
import ../pool { Journey, Pool, Ride, RideId }
import ../trips
import ./flag { Flag, about_ride, is_flagged }

pub spec fn is_due(pool: Pool, journey: Journey) -> Bool {
  trips.has_to_come_along(pool, journey) and not pool.ways.has(journey)
}

// The flags name each child who has to come along on this ride, and has no seat.
spec fn covers(flags: [Flag], pool: Pool, ride: Ride) -> Bool {
  every id, child in pool.roster.children {
    journey = Journey { leg: ride.leg, child: id }
    if child.comes_with == ride.driver and is_due(pool, journey) {
      is_flagged(flags, :left_alone, journey)
    }
  }
}

pub fn on_rides(pool: Pool, rides: [RideId]) -> List<Flag> {
  claim every id in rides { covers(result, pool, pool.rides[id]) }
  claim every flag in result { flag.kind == :left_alone }

  rides.flat_map(id => on_ride(pool, id))
}

fn on_ride(pool: Pool, id: RideId) -> List<Flag> {
  claim covers(result, pool, pool.rides[id])
  claim every flag in result { flag.kind == :left_alone }

  ride = pool.rides[id]
  unseated = trips.waiting(pool, ride.leg).filter(trip => trip.along_with == ride.driver)
  found = unseated.map(trip => {
    child = pool.roster.children[trip.journey.child].name
    text =
      "{child} has to come along with {pool.roster.drivers[ride.driver].name}, and has no seat."
    about_ride(pool, id, :left_alone, [trip.journey.child], text)
  })

  // This step isn't needed, but it keeps the search short.
  prove every trip in unseated {
    is_flagged(found, :left_alone, Journey { leg: ride.leg, child: trip.journey.child })
  }

  found
}
