// Follows each child through a day. This file keeps the rule that a child who's taken somewhere is
// flagged until they have a way home.
import ./outings { Outing }
import ./pool { Absence, Journey, Leg, Pool }
import ./roster { Activity, ActivityId, ChildId }
import ./week { Day, Minute }

// A child who would have fewer minutes than this at home goes straight on to their next activity.
const shortest_stop_at_home = 15

// A child's time at one place, which may take in several activities.
pub data Visit {
  place: Text,
  from: Minute,
  until: Minute,
  last_activity: ActivityId,
  way_in: Leg,
  way_out: Leg,
}

pub data Stranding { child: ChildId, day: Day, visit: Visit }

// The activity is on that day, the child is down for it, and they aren't marked as not going.
pub spec fn attends(pool: Pool, child: ChildId, outing: Outing) -> Bool {
  pool.roster.activities.get(outing.id)?.as_on(outing.day) == outing.activity
    and outing.activity.days.has(outing.day)
    and outing.activity.children.has(child)
    and not pool.absences.has(Absence { day: outing.day, activity: outing.id, child })
}

// Going home before outing i would leave the child less than a quarter of an hour there.
spec fn comes_straight(attended: [Outing], i: Int) -> Bool {
  if i <= 0 or i >= attended.size { return false }
  (earlier, later) = (attended[i - 1].activity, attended[i].activity)
  earlier.span.to + earlier.drive + 15 + later.drive > later.span.from
}

pub spec fn is_already_there(attended: [Outing], i: Int) -> Bool {
  comes_straight(attended, i) and attended[i - 1].activity.place == attended[i].activity.place
}

spec fn begins_with(visit: Visit, attended: [Outing], i: Int) -> Bool {
  not is_already_there(attended, i)
    and visit.place == attended[i].activity.place
    and visit.from == attended[i].activity.span.from
    and visit.way_in == attended[i].leg(:there)
}

spec fn ends_with(visit: Visit, attended: [Outing], i: Int) -> Bool {
  way_out = if comes_straight(attended, i + 1) {
    attended[i + 1].leg(:there)
  } else {
    attended[i].leg(:back)
  }

  not is_already_there(attended, i + 1)
    and visit.place == attended[i].activity.place
    and visit.until == attended[i].activity.span.to
    and visit.last_activity == attended[i].id
    and visit.way_out == way_out
}

// How many trips to a place the child's first few outings take.
spec fn arrivals(attended: [Outing], count: Int) -> Int {
  claim result >= if count > 0 { 1 } else { 0 }

  if count <= 0 { return 0 }
  arrivals(attended, count - 1) + if is_already_there(attended, count - 1) { 0 } else { 1 }
}

// There's a visit for each trip to a place, in order, and it lasts until the child has to move on.
spec fn are_stops_of(visits: [Visit], attended: [Outing]) -> Bool {
  visits.size == arrivals(attended, attended.size) and every i in 0..attended.size {
    visits.get(arrivals(attended, i + 1) - 1) is some(visit)
      and (is_already_there(attended, i) or begins_with(visit, attended, i))
      and (is_already_there(attended, i + 1) or ends_with(visit, attended, i))
  }
}

pub fn of_child(pool: Pool, child: ChildId, day: Day) -> List<Visit> {
  claim are_stops_of(result, agenda(pool, child, day))
  claim every visit in result { visit.way_out.day == day }

  join_up(agenda(pool, child, day))
}

// What a child goes to on a day, earliest first.
pub fn agenda(pool: Pool, child: ChildId, day: Day) -> List<Outing> {
  claim every outing: Outing {
    result.has(outing) == (outing.day == day and attends(pool, child, outing))
  }

  claim every later in 0..result.size {
    every earlier in 0..later {
      result[earlier].activity.span.from <= result[later].activity.span.from
    }
  }

  outings.on_day(pool.roster, day).filter(outing => goes_to(pool, child, outing))
}

pub fn goes_to(pool: Pool, child: ChildId, outing: Outing) -> Bool {
  absence = Absence { day: outing.day, activity: outing.id, child }
  outing.activity.children.has(child) and not pool.absences.has(absence)
}

// The activity has children, and each of them is marked as not going that day.
spec fn have_all_dropped_out(pool: Pool, day: Day, id: ActivityId, activity: Activity) -> Bool {
  activity.children.size > 0
    and every child in activity.children { pool.absences.has(Absence { day, activity: id, child }) }
}

// No child attends, whatever the reason.
pub spec fn has_nobody_going(pool: Pool, leg: Leg) -> Bool {
  activity = pool.roster.activities.get(leg.activity) else return false
  every child in activity.children {
    pool.absences.has(Absence { day: leg.day, activity: leg.activity, child })
  }
}

// Whether the board says that nobody is going.
pub fn is_called_off(pool: Pool, outing: Outing) -> Bool {
  claim result == have_all_dropped_out(pool, outing.day, outing.id, outing.activity)

  expected = outing.activity.children
  not expected.is_empty() and not expected.any(child => goes_to(pool, child, outing))
}

pub fn is_for_nobody(pool: Pool, leg: Leg) -> Bool {
  claim result == has_nobody_going(pool, leg)

  activity = pool.roster.activities.get(leg.activity) else return false
  activity.children.is_empty() or is_called_off(pool, Outing {
    day: leg.day,
    id: leg.activity,
    activity: activity.as_on(leg.day),
  })
}

// The lists, the tally and who's busy all go by the pool's rides, even those that the board hides.
pub spec fn has_no_rides_for_nobody(pool: Pool) -> Bool {
  every _, ride in pool.rides { not has_nobody_going(pool, ride.leg) }
}

// A leg that takes a child to one of their stops, or away from one, isn't for nobody.
pub proof fn has_someone_going(pool: Pool, child: ChildId, leg: Leg) {
  require any visit in of_child(pool, child, leg.day) {
    visit.way_in == leg or visit.way_out == leg
  }

  claim not has_nobody_going(pool, leg)

  prove is_for_one_of(agenda(pool, child, leg.day), leg)
}

fn follows_straight_on(earlier: Activity, later: Activity) -> Bool {
  (later.span.from - later.drive) - (earlier.span.to + earlier.drive) < shortest_stop_at_home
}

// The way out of each visit leads either home or to the next visit.
spec fn is_joined_up(visits: [Visit]) -> Bool {
  every i in 0..visits.size {
    visits[i].way_out.direction == :back
      or (i + 1 < visits.size and visits[i].way_out == visits[i + 1].way_in)
  }
}

spec fn is_for_one_of(attended: [Outing], leg: Leg) -> Bool {
  any outing in attended { leg.day == outing.day and leg.activity == outing.id }
}

fn join_up(attended: [Outing]) -> List<Visit> {
  claim is_joined_up(result)
  claim are_stops_of(result, attended)
  claim every visit in result {
    any outing in attended { visit.way_out.day == outing.day }
  }

  claim every visit in result {
    is_for_one_of(attended, visit.way_in) and is_for_one_of(attended, visit.way_out)
  }

  var visits = List<Visit>()
  for i, outing in attended {
    invariant visits.size == arrivals(attended, i)
    invariant every k in 0..i {
      is_already_there(attended, k)
        or begins_with(visits[arrivals(attended, k + 1) - 1], attended, k)
    }

    invariant every k in 0..i - 1 {
      is_already_there(attended, k + 1)
        or (arrivals(attended, k + 1) < visits.size
          and ends_with(visits[arrivals(attended, k + 1) - 1], attended, k))
    }

    invariant if visits.last() is some(last) {
      last.place == attended[i - 1].activity.place
        and last.until == attended[i - 1].activity.span.to
        and last.last_activity == attended[i - 1].id
        and last.way_out == attended[i - 1].leg(:back)
    }

    visit = lone_visit(outing)
    if i > 0 and follows_straight_on(attended[i - 1].activity, outing.activity) {
      edit previous = visits[visits.size - 1]
      if previous.place == visit.place {
        previous.until = visit.until
        previous.last_activity = visit.last_activity
        previous.way_out = visit.way_out
        continue
      }

      previous.way_out = visit.way_in
    }

    visits.push(visit)
  }

  visits
}

fn lone_visit(outing: Outing) -> Visit {
  Visit {
    place: outing.activity.place,
    from: outing.activity.span.from,
    until: outing.activity.span.to,
    last_activity: outing.id,
    way_in: outing.leg(:there),
    way_out: outing.leg(:back),
  }
}

// Nothing counts but a parent's own trip, or a seat in a ride that exists on this very leg.
pub spec fn has_way(pool: Pool, child: ChildId, leg: Leg) -> Bool {
  match pool.ways.get(Journey { leg, child }) {
    some(:own_parent(_)) => true
    some(:seat(ride, _)) => pool.rides.get(ride)?.leg == leg
    else => false
  }
}

// The child is taken to a stop that they're to leave by this trip, and nobody is making it.
pub spec fn is_uncollected(pool: Pool, journey: Journey) -> Bool {
  pool.roster.children.has(journey.child)
    and not has_way(pool, journey.child, journey.leg)
    and any visit in of_child(pool, journey.child, journey.leg.day) {
      visit.way_out == journey.leg and has_way(pool, journey.child, visit.way_in)
    }
}

pub fn is_arranged(pool: Pool, child: ChildId, leg: Leg) -> Bool {
  claim result == has_way(pool, child, leg)

  pool.ways.get(Journey { leg, child }) is some(way) and way is not :stays_home
}

pub fn is_stranded(pool: Pool, child: ChildId, visit: Visit) -> Bool {
  claim result == (has_way(pool, child, visit.way_in) and not has_way(pool, child, visit.way_out))

  is_arranged(pool, child, visit.way_in) and not is_arranged(pool, child, visit.way_out)
}

pub fn strandings(pool: Pool, day: Day) -> List<Stranding> {
  claim every child, _ in pool.roster.children {
    every visit in of_child(pool, child, day) {
      if is_stranded(pool, child, visit) { result.has(Stranding { child, day, visit }) }
    }
  }

  claim every flagged in result { is_stranded(pool, flagged.child, flagged.visit) }
  claim every flagged in result {
    is_uncollected(pool, Journey { leg: flagged.visit.way_out, child: flagged.child })
  }

  var found = List<Stranding>()
  for child, _ in pool.roster.children {
    for visit in of_child(pool, child, day) {
      if is_stranded(pool, child, visit) { found.push(Stranding { child, day, visit }) }
    }
  }

  found
}

// Follows a child who's never left uncollected from one activity to the next, until they go home.
pub proof fn brought_home(pool: Pool, child: ChildId, day: Day, at: Int) {
  spec attended = agenda(pool, child, day)
  spec route = of_child(pool, child, day)

  require pool.roster.children.has(child) and 0 <= at < attended.size
  require every leg: Leg {
    if leg.day == day { not is_uncollected(pool, Journey { leg, child }) }
  }

  require has_way(pool, child, route[arrivals(attended, at + 1) - 1].way_in)

  claim any last in at..attended.size {
    has_way(pool, child, Leg { day, activity: attended[last].id, direction: :back })
  }

  decreases attended.size - at

  if comes_straight(attended, at + 1) { brought_home(pool, child, day, at + 1) }
}
