// Clears up after a change, by dropping the plans that it has left with nothing to be for.
import ./pool { Pool }
import ./seating { can_lend, lend }
import ./trips
import ./visits

// Every change leaves a pool like this, and so does opening one.
pub spec fn is_tidy(pool: Pool) -> Bool {
  visits.has_no_rides_for_nobody(pool) and trips.all_ways_suit(pool)
}

pub spec fn has_same_outings(one: Pool, other: Pool) -> Bool {
  identical(one.roster, other.roster)
    and identical(one.rides, other.rides)
    and identical(one.absences, other.absences)
}

pub fn tidy(edit pool: Pool) {
  claim is_tidy(pool)
  claim identical(pool.roster, old pool.roster)
  claim every id, ride in pool.rides { (old pool).rides.get(id) == ride }

  drop_rides_for_nobody(edit pool)
  drop_stale_meetings(edit pool)
  drop_stale_ways(edit pool)
}

fn drop_rides_for_nobody(edit pool: Pool) {
  claim visits.has_no_rides_for_nobody(pool)
  claim identical(pool.roster, old pool.roster)

  claim if visits.has_no_rides_for_nobody(old pool) { identical(pool, old pool) }
  claim every id, ride in pool.rides { (old pool).rides.get(id) == ride }

  // Every other ride is kept.
  claim every id, ride in old pool.rides {
    visits.has_nobody_going(old pool, ride.leg) or pool.rides.get(id) == ride
  }

  planned = copy pool.rides
  for id, ride in planned {
    invariant every other, kept in pool.rides {
      _rest.get(other) == kept or not visits.has_nobody_going(pool, kept.leg)
    }

    if visits.is_for_nobody(pool, ride.leg) { pool.remove_ride(id) }
  }
}

// Someone is home for one trip. That outlasts a change of car, but not the trip itself.
fn drop_stale_meetings(edit pool: Pool) {
  claim has_same_outings(pool, old pool)
  claim every journey in pool.met_at_home { (old pool).met_at_home.has(journey) }

  pool.met_at_home = pool.met_at_home.filter(journey => {
    trips.find(pool, journey) is some(trip) and trip.along_with is none
  })
}

// A child who no longer travels on a leg mustn't go on holding a seat in it.
fn drop_stale_ways(edit pool: Pool) {
  claim trips.all_ways_suit(pool)
  claim has_same_outings(pool, old pool)
  claim if trips.all_ways_suit(old pool) { identical(pool, old pool) }

  planned = copy pool.ways
  for journey, way in planned {
    invariant has_same_outings(pool, old pool)
    invariant every other, kept in pool.ways {
      _rest.get(other) == kept or trips.suits(old pool, other, kept)
    }

    if not (trips.find(pool, journey)?.allows(pool, way) else false) { pool.clear_way(journey) }
  }
}

// Only an edit to the roster can remove a booster, or end a child's need for one.
pub fn drop_stale_loans(edit pool: Pool) {
  proved require trips.all_ways_suit(pool)
  claim if succeeds {
    trips.all_ways_suit(pool) and has_same_outings(pool, old pool)
  }

  for journey, way in copy pool.ways {
    invariant has_same_outings(pool, old pool)
    invariant every other, kept in pool.ways { trips.suits(old pool, other, kept) }

    if way.loan() is some(loan) and not can_lend(pool.roster, journey, loan) {
      lend(edit pool, journey, none)
    }
  }
}
