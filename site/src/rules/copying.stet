// Copies one day's rides and own trips to another. It only ever adds to the plan.
import ./outages
import ./outings
import ./pool { Journey, Leg, Pool, Ride, RideId, Way }
import ./roster { ChildId }
import ./seating { adds_only_to, keeps_the_plan, send }
import ./tidying { is_tidy }
import ./trips
import ./visits
import ./week { Day }

// The other days that have a ride or a parent's own trip.
pub fn days_to_copy(pool: Pool, to: Day) -> List<Day> {
  Day.all.filter(day => {
    has_own_trip = pool.ways.any((journey, way) => journey.leg.day == day and way is :own_parent(_))
    day != to and (count_rides(pool, day) > 0 or has_own_trip)
  })
}

pub fn count_rides(pool: Pool, day: Day) -> Int {
  pool.rides.count((_, ride) => ride.leg.day == day)
}

// The other day has a ride with this driver and car, neither is out, and this leg has no car.
spec fn is_a_copy(pool: Pool, ride: Ride, from: Day) -> Bool {
  (any _, other in pool.rides { other == Ride { ..ride, leg: Leg { ..ride.leg, day: from } } })
    and not has_a_car(pool, ride.leg)
    and not outages.lacks_driver_or_car(pool, ride)
}

spec fn has_a_car(pool: Pool, leg: Leg) -> Bool {
  any _, ride in pool.rides { ride.leg == leg }
}

// The child is waiting for a trip to or from an activity, which on the other day they make with
// their own parent, or in a ride whose driver and car aren't out on this one.
spec fn is_to_copy(pool: Pool, from: Day, journey: Journey) -> Bool {
  way = pool.ways.get(Journey { ..journey, leg: Leg { ..journey.leg, day: from } })
    else return false
  if not has_yet_to_go(pool, journey) { return false }
  :seat(id, _) = way else return way is :own_parent(_)
  pool.rides.get(id) is some(ride)
    and not outages.lacks_driver_or_car(pool, Ride { ..ride, leg: journey.leg })
}

spec fn has_yet_to_go(pool: Pool, journey: Journey) -> Bool {
  is_going(pool, journey) and not pool.ways.has(journey)
}

// The child has this trip to make, and isn't just coming along on it.
spec fn is_going(pool: Pool, journey: Journey) -> Bool {
  opaque

  pool.roster.children.has(journey.child)
    and outings.has_leg(pool.roster, journey.leg)
    and trips.is_activity_trip(pool, journey)
}

spec fn is_copied(pool: Pool, from: Day, leg: Leg) -> Bool {
  has_a_car(pool, leg)
    or every child: ChildId { not is_to_copy(pool, from, Journey { leg, child }) }
}

pub spec fn is_all_copied(pool: Pool, from: Day, to: Day) -> Bool {
  every leg: Leg { leg.day != to or is_copied(pool, from, leg) }
}

spec fn has_same_people(one: Pool, other: Pool) -> Bool {
  identical(one.roster, other.roster)
    and identical(one.absences, other.absences)
    and identical(one.outages, other.outages)
}

// Copying one leg gives none of the day's others anything more to copy.
proof fn stays_copied(before: Pool, after: Pool, from: Day, done: Leg, next: Leg) {
  require has_same_people(before, after) and adds_only_to(before, after, next)
  require done.day == next.day and done != next and is_copied(before, from, done)

  claim is_copied(after, from, done)
}

proof fn more_rides_unseat_nobody(before: Pool, after: Pool) {
  require has_same_people(before, after) and identical(before.ways, after.ways)
  require every id, ride in before.rides { after.rides.get(id) == ride }

  claim if trips.all_ways_suit(before) { trips.all_ways_suit(after) }
}

// The legs are taken in this day's order, so each booster is looked for where it has got to.
pub fn copy_day(edit pool: Pool, from: Day, to: Day) {
  claim if succeeds { keeps_the_plan(old pool, pool) }
  claim if succeeds {
    every id, ride in pool.rides {
      (old pool).rides.has(id) or (ride.leg.day == to and is_a_copy(old pool, ride, from))
    }
  }

  claim if succeeds { is_all_copied(pool, from, to) }
  claim if succeeds and is_tidy(old pool) { is_tidy(pool) }
  claim if is_all_copied(old pool, from, to) { succeeds and identical(pool, old pool) }

  legs = outings.legs(pool.roster, to)
  for i, leg in legs {
    invariant every done in legs[..i] { is_copied(pool, from, done) }
    invariant keeps_the_plan(old pool, pool)
    invariant every id, ride in pool.rides {
      (old pool).rides.has(id) or (ride.leg.day == to and is_a_copy(old pool, ride, from))
    }

    spec before = pool
    copy_leg(edit pool, from, leg)
    prove every done in legs[..i] { is_copied(pool, from, done) } by {
      if done != leg { stays_copied(before, pool, from, done, leg) }
    }
  }
}

// A child has no trip to come along on until their parent is driving, so the cars come first.
fn copy_leg(edit pool: Pool, from: Day, leg: Leg) {
  claim if succeeds { adds_only_to(old pool, pool, leg) }
  claim if succeeds {
    every id, ride in pool.rides { (old pool).rides.has(id) or is_a_copy(old pool, ride, from) }
  }

  claim if succeeds { is_copied(pool, from, leg) }
  claim if succeeds and is_tidy(old pool) { is_tidy(pool) }
  claim if is_copied(old pool, from, leg) { succeeds and identical(pool, old pool) }

  if not pool.rides_on(leg).is_empty() { return }
  originals = rides_to_copy(pool, from, leg)
  copies = copy_cars(edit pool, originals, leg)
  proof more_rides_unseat_nobody(old pool, pool)
  copy_ways(edit pool, from, leg, copies)
}

spec fn has_only_own_trips_to_copy(pool: Pool, from: Day, leg: Leg) -> Bool {
  every planned, way in pool.ways {
    if planned.leg == Leg { ..leg, day: from } and way is :seat(_, _) {
      not is_to_copy(pool, from, Journey { ..planned, leg })
    }
  }
}

fn rides_to_copy(pool: Pool, from: Day, leg: Leg) -> List<RideId> {
  spec source = Leg { ..leg, day: from }
  claim every id in result {
    pool.rides.get(id) is some(ride)
      and ride.leg == source
      and not outages.lacks_driver_or_car(pool, Ride { ..ride, leg })
      and not visits.has_nobody_going(pool, leg)
  }

  claim result.is_empty() == has_only_own_trips_to_copy(pool, from, leg)

  found = pool.rides_on(Leg { ..leg, day: from }).filter(id => is_worth_copying(pool, id, leg))

  // A seat that's to be copied has its ride on the list.
  prove every planned, way in pool.ways {
    if planned.leg == source
        and way is :seat(id, _)
        and is_to_copy(pool, from, Journey { ..planned, leg }) {
      found.has(id)
    }
  }

  // And each ride on the list has such a seat.
  prove every id in found {
    any planned, way in pool.ways {
      planned.leg == source
        and way.ride() == id
        and is_to_copy(pool, from, Journey { ..planned, leg })
    }
  }

  prove found.is_empty() or found.has(found[0])
  found
}

// The ride would have someone to take on this leg, and nobody is given a ride while they're out.
fn is_worth_copying(pool: Pool, id: RideId, leg: Leg) -> Bool {
  claim result
    == (not outages.lacks_driver_or_car(pool, Ride { ..pool.rides[id], leg })
      and any planned, way in pool.ways {
        way.ride() == id and has_yet_to_go(pool, Journey { ..planned, leg })
      })

  claim if result { not visits.has_nobody_going(pool, leg) }

  not outages.is_grounded(pool, Ride { ..pool.rides[id], leg })
    and pool.ways.any((planned, way) => {
      way.ride() == id and is_waiting_to_go(pool, Journey { ..planned, leg })
    })
}

// Returns the new ride for each of the originals.
fn copy_cars(edit pool: Pool, originals: [RideId], leg: Leg) -> Map<RideId, RideId> {
  proved require every id in originals { pool.rides.has(id) }
  claim every id, ride in old pool.rides { pool.rides.get(id) == ride }
  claim every id, ride in pool.rides {
    (old pool).rides.has(id) or any it in originals { ride == Ride { ..(old pool).rides[it], leg } }
  }

  claim if originals.is_empty() {
    result.is_empty() and identical(pool, old pool)
  } else {
    has_a_car(pool, leg)
  }

  var copies = Map<RideId, RideId>()
  for id in originals { copies[id] = pool.add_ride(Ride { ..pool.rides[id], leg }) }
  copies
}

// A booster's plan is for its own day, so each child is given one afresh, as when seated by hand.
fn copy_ways(edit pool: Pool, from: Day, leg: Leg, copies: Map<RideId, RideId>) {
  claim if succeeds { adds_only_to(old pool, pool, leg) }
  claim if succeeds and is_tidy(old pool) { is_tidy(pool) }
  claim if succeeds and has_only_own_trips_to_copy(old pool, from, leg) {
    is_copied(pool, from, leg)
  }

  claim if copies.is_empty() and not has_a_car(old pool, leg) and is_copied(old pool, from, leg) {
    succeeds and identical(pool, old pool)
  }

  originals = pool.ways.filter((it, _) => it.leg == Leg { ..leg, day: from })
  for planned, way in originals {
    invariant adds_only_to(old pool, pool, leg)
    invariant every done, was in originals {
      _rest.has(done)
        or was is not :own_parent(_)
        or not has_yet_to_go(pool, Journey { ..done, leg })
    }

    journey = Journey { ..planned, leg }
    copied: Way = match way {
      :seat(id, _) => :seat(copies.get(id) else continue, none)
      :own_parent(_) => :own_parent(none)
      :stays_home => continue
    }

    trip = trips.find(pool, journey) else continue
    if not pool.ways.has(journey) and trip.allows(pool, copied) { send(edit pool, journey, copied) }
  }

  // The own trips are done, so anything that's still to copy is a seat.
  prove every child: ChildId {
    if is_to_copy(pool, from, Journey { leg, child }) {
      (old pool).ways.get(Journey { leg: Leg { ..leg, day: from }, child }) is some(:seat(_, _))
        and is_to_copy(old pool, from, Journey { leg, child })
    }
  }
}

fn is_waiting_to_go(pool: Pool, journey: Journey) -> Bool {
  claim result == has_yet_to_go(pool, journey)
  claim if result { not visits.has_nobody_going(pool, journey.leg) }

  trip = trips.find(pool, journey) else return false
  if trip.along_with is not none { return false }
  proof visits.has_someone_going(pool, journey.child, journey.leg)
  not pool.ways.has(journey)
}
