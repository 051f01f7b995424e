// "Fill in" and "Find cover", which add drivers until a leg has enough seats.
import ./boarding { fill_car, seat_own_children }
import ./driving { add_driver, can_go, only_adds_rides }
import ./outages
import ./outings
import ./pool { Leg, Pool, Ride, RideId }
import ./trips { Trip }
import ./turns
import ./week { Day }

pub fn fill_legs(edit pool: Pool, legs: [Leg]) {
  claim if succeeds { only_adds_rides(old pool, pool, legs) }

  for leg in legs { fill_leg(edit pool, leg) }
}

// All the drivers are found before any car is filled, so that each takes their own children.
fn fill_leg(edit pool: Pool, leg: Leg) {
  claim if succeeds { only_adds_rides(old pool, pool, [leg]) }

  planned = pool.rides_on(leg)
  while seats_short(pool, leg) > 0 {
    invariant only_adds_rides(old pool, pool, [leg])

    driver = turns.propose(pool, leg) else break
    add_driver(edit pool, leg, driver)
  }

  for id in usable_rides(pool, leg) { seat_own_children(edit pool, id) }
  for id in usable_rides(pool, leg) { fill_car(edit pool, id) }

  // A driver who turns out to have nobody to take isn't sent, or credited with the drive.
  going = trips.on_leg(pool, leg).filter(trip => trip.along_with is none)
  in_use = going.filter_map(trip => pool.ways.get(trip.journey)?.ride())
  for id in pool.rides_on(leg) {
    invariant only_adds_rides(old pool, pool, [leg])

    if not planned.has(id) and not in_use.has(id) { pool.remove_ride(id) }
  }
}

fn needs_cover(pool: Pool, ride: Ride) -> Bool {
  claim result == not can_go(pool, ride)

  outages.is_grounded(pool, ride) or not turns.is_free(pool, ride.driver, ride.leg)
}

spec fn has_one_to_cover(pool: Pool, leg: Leg) -> Bool {
  any _, ride in pool.rides { ride.leg == leg and not can_go(pool, ride) }
}

// The legs that have a ride whose driver or car is out, or whose driver isn't free.
pub fn legs_to_cover(pool: Pool, day: Day) -> List<Leg> {
  claim every leg in result { leg.day == day and has_one_to_cover(pool, leg) }

  outings.legs(pool.roster, day).filter(leg => {
    pool.rides_on(leg).any(id => needs_cover(pool, pool.rides[id]))
  })
}

// All the rides go before any leg is filled, so that none of them keeps a driver or a car busy.
pub fn find_cover(edit pool: Pool, day: Day) {
  // Each of the day's rides can then go, and every other ride keeps its driver and its car.
  claim if succeeds {
    every _, ride in pool.rides { ride.leg.day != day or can_go(pool, ride) }
  }

  claim if succeeds {
    every id, ride in old pool.rides {
      if ride.leg.day != day or can_go(old pool, ride) { pool.rides.get(id) == ride }
    }
  }

  // A driver is added only to a leg that lost one.
  claim if succeeds {
    every id, ride in pool.rides {
      (old pool).rides.get(id) == ride
        or (ride.leg.day == day and has_one_to_cover(old pool, ride.leg))
    }
  }

  legs = legs_to_cover(pool, day)
  planned = copy pool.rides
  for id, ride in planned {
    invariant every other, kept in pool.rides {
      (old pool).rides.get(other) == kept
        and (_rest.has(other) or kept.leg.day != day or can_go(old pool, kept))
    }

    invariant every other, kept in old pool.rides {
      if kept.leg.day != day or can_go(old pool, kept) { pool.rides.get(other) == kept }
    }

    if ride.leg.day == day and needs_cover(pool, ride) { pool.remove_ride(id) }
  }

  fill_legs(edit pool, legs)
}

// A ride whose driver or car is out stays, but the board doesn't count on its free seats.
fn usable_rides(pool: Pool, leg: Leg) -> List<RideId> {
  pool.rides_on(leg).filter(id => not outages.is_grounded(pool, pool.rides[id]))
}

// Those who are waiting, but for any who could only come along on a ride that isn't usable.
fn to_seat(pool: Pool, leg: Leg) -> List<Trip> {
  drivers = usable_rides(pool, leg).map(id => pool.rides[id].driver)
  trips.waiting(pool, leg).filter(trip => trip.along_with.map(it => drivers.has(it)) else true)
}

// How many more seats a leg needs, for everyone who's waiting to have one.
pub fn seats_short(pool: Pool, leg: Leg) -> Int {
  max(0, to_seat(pool, leg).size - usable_rides(pool, leg).sum(id => pool.free_seats(id)))
}

// What some legs still lack, once they've been filled. Another driver would be no help to a child
// who has to come along, so such a child isn't counted among the seats.
pub data Shortfall { seats: Int, lacks_room_to_come_along: Bool }

pub fn shortfall(pool: Pool, legs: [Leg]) -> Shortfall {
  waiting = legs.flat_map(leg => to_seat(pool, leg))
  seats = waiting.count(trip => trip.along_with is none)
  Shortfall { seats, lacks_room_to_come_along: seats < waiting.size }
}
