// Follows each child through a day. This file keeps the rule that a child who's taken somewhere is
// flagged until they have a way home.
import ./outings { Outing }
import ./pool { Absence, Journey, Leg, Pool }
import ./roster { Activity, ActivityId, ChildId }
import ./week { Day, Minute }

// A child who would have fewer minutes than this at home goes straight on to their next activity.
const shortest_stop_at_home = 15

// A child's time at one place, which may take in several activities.
pub data Visit {
  place: Text,
  from: Minute,
  until: Minute,
  last_activity: ActivityId,
  way_in: Leg,
  way_out: Leg,
}

pub data Stranding { child: ChildId, day: Day, visit: Visit }

pub fn of_child(pool: Pool, child: ChildId, day: Day) -> List<Visit> {
  join_up(outings.on_day(pool.roster, day).filter(outing => goes_to(pool, child, outing)))
}

fn goes_to(pool: Pool, child: ChildId, outing: Outing) -> Bool {
  absence = Absence { day: outing.day, activity: outing.id, child }
  outing.activity.children.has(child) and not pool.absences.has(absence)
}

pub fn is_called_off(pool: Pool, outing: Outing) -> Bool {
  expected = outing.activity.children
  not expected.is_empty() and not expected.any(child => goes_to(pool, child, outing))
}

pub fn is_for_nobody(pool: Pool, leg: Leg) -> Bool {
  activity = pool.roster.activities.get(leg.activity) else return false
  is_called_off(pool, Outing { day: leg.day, id: leg.activity, activity })
}

// The lists, the tally and who's busy all go by the pool's rides, even those that the board hides.
pub spec fn has_no_rides_for_nobody(pool: Pool) -> Bool {
  every _, ride in pool.rides { not is_for_nobody(pool, ride.leg) }
}

fn follows_straight_on(earlier: Activity, later: Activity) -> Bool {
  (later.span.from - later.drive) - (earlier.span.to + earlier.drive) < shortest_stop_at_home
}

// The way out of each visit leads either home or to the next visit.
spec fn is_joined_up(visits: [Visit]) -> Bool {
  every i in 0..visits.size {
    visits[i].way_out.direction == :back
      or (i + 1 < visits.size and visits[i].way_out == visits[i + 1].way_in)
  }
}

fn join_up(attended: [Outing]) -> List<Visit> {
  claim is_joined_up(result)

  var visits = List<Visit>()
  for i, outing in attended {
    visit = lone_visit(outing)
    if i > 0 and follows_straight_on(attended[i - 1].activity, outing.activity) {
      edit previous = visits[visits.size - 1]
      if previous.place == visit.place {
        previous.until = visit.until
        previous.last_activity = visit.last_activity
        previous.way_out = visit.way_out
        continue
      }

      previous.way_out = visit.way_in
    }

    visits.push(visit)
  }

  visits
}

fn lone_visit(outing: Outing) -> Visit {
  Visit {
    place: outing.activity.place,
    from: outing.activity.span.from,
    until: outing.activity.span.to,
    last_activity: outing.id,
    way_in: outing.leg(:there),
    way_out: outing.leg(:back),
  }
}

pub fn is_arranged(pool: Pool, child: ChildId, leg: Leg) -> Bool {
  // Nothing counts but a parent's own trip, or a seat in a ride that exists on this very leg.
  claim result == match pool.ways.get(Journey { leg, child }) {
    some(:own_parent(_)) => true
    some(:seat(ride, _)) => pool.rides.get(ride)?.leg == leg
    else => false
  }

  pool.ways.get(Journey { leg, child }) is some(way) and way is not :stays_home
}

pub fn is_stranded(pool: Pool, child: ChildId, visit: Visit) -> Bool {
  is_arranged(pool, child, visit.way_in) and not is_arranged(pool, child, visit.way_out)
}

pub fn strandings(pool: Pool, day: Day) -> List<Stranding> {
  claim every child, _ in pool.roster.children {
    every visit in of_child(pool, child, day) {
      if is_stranded(pool, child, visit) { result.has(Stranding { child, day, visit }) }
    }
  }

  claim every flagged in result { is_stranded(pool, flagged.child, flagged.visit) }

  var found = List<Stranding>()
  for child, _ in pool.roster.children {
    for visit in of_child(pool, child, day) {
      if is_stranded(pool, child, visit) { found.push(Stranding { child, day, visit }) }
    }
  }

  found
}

// A child who's taken somewhere and isn't flagged is brought home, from there or a later stop.
pub proof fn flagged_until_home(pool: Pool, child: ChildId, day: Day, stop: Int) {
  spec route = of_child(pool, child, day)

  require pool.roster.children.has(child) and 0 <= stop < route.size
  require is_arranged(pool, child, route[stop].way_in)
  require every flagged in strandings(pool, day) { flagged.child != child }

  claim any last in stop..route.size {
    route[last].way_out.direction == :back and is_arranged(pool, child, route[last].way_out)
  }

  decreases route.size - stop

  if route[stop].way_out.direction != :back { flagged_until_home(pool, child, day, stop + 1) }
}
