// A child's day as stretches of time, for drawing.
import ./flags
import ./flags/flag { Flag }
import ./outages
import ./outings
import ./pool { Journey, Leg, Pool }
import ./roster { ChildId, Roster }
import ./visits
import ./week { Day }

pub type Doing = riding | visiting | unplanned | stranded
pub data Stretch { doing: Doing, from: Int, to: Int }
pub type Ending = stays_in | home | to_fix | unplanned | stranded(place: Text)

// The whole hours that a day's rides fall in, as minutes.
pub fn hours_shown(roster: Roster, day: Day) -> (Int, Int)? {
  spans = outings.legs(roster, day).map(leg => outings.on_the_road(roster, leg))
  first = try spans.map(span => span.from).min()
  last = try spans.map(span => span.to).max()
  (first / 60 * 60, last.ceil_div(60) * 60)
}

// A stranded child's stretch runs on to the end, whatever else was planned for them.
pub fn stretches(pool: Pool, child: ChildId, day: Day, end: Int) -> List<Stretch> {
  var found = List<Stretch>()
  for visit in visits.of_child(pool, child, day) {
    arrival = on_leg(pool, child, visit.way_in)
    doing: Doing = if arrival.doing == :riding { :visiting } else { :unplanned }
    found += [arrival, Stretch { doing, from: visit.from, to: visit.until }]
    if visits.is_stranded(pool, child, visit) {
      return found + [Stretch { doing: :stranded, from: visit.until, to: end }]
    }

    if visit.way_out.direction == :back { found.push(on_leg(pool, child, visit.way_out)) }
  }

  found
}

fn on_leg(pool: Pool, child: ChildId, leg: Leg) -> Stretch {
  span = outings.on_the_road(pool.roster, leg)
  doing: Doing = if visits.is_arranged(pool, child, leg) { :riding } else { :unplanned }
  Stretch { doing, from: span.from, to: span.to }
}

pub fn ending(pool: Pool, flagged: [Flag], child: ChildId, day: Day) -> Ending {
  spec has_a_flag = any flag in flagged { flag.leg.day == day and flag.children.has(child) }

  // Both of these are shown as "Home".
  claim if result is :home | :stays_in { not has_a_flag }
  claim if result == :to_fix { has_a_flag }
  claim (result is :stranded(_)) == any visit in visits.of_child(pool, child, day) {
    visits.has_way(pool, child, visit.way_in) and not visits.has_way(pool, child, visit.way_out)
  }

  route = visits.of_child(pool, child, day)
  if route.first_where(visit => visits.is_stranded(pool, child, visit)) is some(stuck) {
    return :stranded(stuck.place)
  }

  if not route.all(visit => visits.is_arranged(pool, child, visit.way_in)) { return :unplanned }
  if flagged.any(flag => flag.leg.day == day and flag.children.has(child)) { return :to_fix }
  if route.is_empty() { :stays_in } else { :home }
}

// Nobody is said to be home who's counting on a ride whose driver or car is out.
pub proof fn not_home_by_a_ride_that_is_out(pool: Pool, flagged: List<Flag>, journey: Journey) {
  require flagged == flags.of_week(pool) and outings.has_leg(pool.roster, journey.leg)
  require pool.ride_of(journey) is some(ride) and outages.lacks_driver_or_car(pool, ride)

  claim ending(pool, flagged, journey.child, journey.leg.day) is not :home | :stays_in
}
