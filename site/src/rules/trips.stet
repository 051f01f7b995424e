// Who has to travel on a leg, and from where to where.
import ./outings
import ./pool { Journey, Leg, Pool, Way }
import ./roster { ChildId, DriverId, Spot }
import ./visits { Visit }
import ./week { Day }

pub data Trip {
  key journey: Journey,
  from: Spot,
  to: Spot,
  // The parent that this child comes along with, if they aren't going to the activity themselves.
  along_with: DriverId? = none,
}

// The leg takes the child to one of their stops, or away from one.
pub spec fn is_activity_trip(pool: Pool, journey: Journey) -> Bool {
  any visit in visits.of_child(pool, journey.child, journey.leg.day) {
    visit.way_in == journey.leg or visit.way_out == journey.leg
  }
}

spec fn is_away_at(pool: Pool, visit: Visit, minute: Int) -> Bool {
  (sets_off, _) = outings.first_and_last_minute(pool.roster, visit.way_in) else return false
  (_, gets_back) = outings.first_and_last_minute(pool.roster, visit.way_out) else return false
  sets_off <= minute < gets_back
}

// The parent that the child comes with is driving this leg, and the child is home as it leaves.
pub spec fn has_to_come_along(pool: Pool, journey: Journey) -> Bool {
  parent = pool.roster.children.get(journey.child)?.comes_with else return false
  if not outings.has_leg(pool.roster, journey.leg) or is_activity_trip(pool, journey) {
    return false
  }

  (leaves, _) = outings.first_and_last_minute(pool.roster, journey.leg) else return false
  is_driving = any _, ride in pool.rides { ride.leg == journey.leg and ride.driver == parent }
  is_driving and every visit in visits.of_child(pool, journey.child, journey.leg.day) {
    not is_away_at(pool, visit, leaves)
  }
}

pub spec fn is_needed(pool: Pool, journey: Journey) -> Bool {
  pool.roster.children.has(journey.child)
    and outings.has_leg(pool.roster, journey.leg)
    and (is_activity_trip(pool, journey) or has_to_come_along(pool, journey))
}

// A trip starts at the stop that it leaves and ends at the one that it reaches, or else at home.
spec fn has_its_ends(pool: Pool, trip: Trip) -> Bool {
  Journey { leg, child } = trip.journey
  route = visits.of_child(pool, child, leg.day)
  home = Spot.home(pool.roster.children[child].family)
  left = route.first_where(visit => visit.way_out == leg)
  reached = route.first_where(visit => visit.way_in == leg)
  trip.from == (if left is some(stop) { Spot.place(stop.place) } else { home })
    and trip.to == (if reached is some(stop) { Spot.place(stop.place) } else { home })
}

// Returns none if the child doesn't travel on that leg.
pub fn find(pool: Pool, journey: Journey) -> Trip? {
  claim (result is not none) == is_needed(pool, journey)
  claim if result is some(trip) { trip.journey == journey and has_its_ends(pool, trip) }
  claim if result is some(trip) {
    trip.along_with
      == if has_to_come_along(pool, journey) {
        pool.roster.children[journey.child].comes_with
      } else {
        none
      }
  }

  child = try pool.roster.children.get(journey.child)
  if not outings.has_leg(pool.roster, journey.leg) { return none }
  home = Spot.home(child.family)
  route = visits.of_child(pool, journey.child, journey.leg.day)
  if on_route(journey, route, home) is some(trip) { return trip }

  parent = try child.comes_with
  is_driving = pool.rides.any((_, ride) => ride.leg == journey.leg and ride.driver == parent)
  if not is_driving or route.any(visit => is_away_for(pool, visit, journey.leg)) { return none }
  Trip { journey, from: home, to: home, along_with: parent }
}

fn on_route(journey: Journey, route: [Visit], home: Spot) -> Trip? {
  from = route.first_where(visit => visit.way_out == journey.leg).map(it => Spot.place(it.place))
  to = route.first_where(visit => visit.way_in == journey.leg).map(it => Spot.place(it.place))
  if from is none and to is none { return none }
  Trip { journey, from: from else home, to: to else home }
}

// A child who's away when the car leaves can't be in it.
fn is_away_for(pool: Pool, visit: Visit, leg: Leg) -> Bool {
  sets_off = outings.on_the_road(pool.roster, visit.way_in).from
  returns = outings.on_the_road(pool.roster, visit.way_out).to
  sets_off <= outings.on_the_road(pool.roster, leg).from < returns
}

pub fn on_leg(pool: Pool, leg: Leg) -> List<Trip> {
  pool.roster.children.filter_map((child, _) => find(pool, Journey { leg, child }))
}

// The trips on a leg that nothing has been planned for yet.
pub fn waiting(pool: Pool, leg: Leg) -> List<Trip> {
  claim every child, _ in pool.roster.children {
    if find(pool, Journey { leg, child }) is some(trip) and not pool.ways.has(trip.journey) {
      result.has(trip)
    }
  }

  on_leg(pool, leg).filter(trip => not pool.ways.has(trip.journey))
}

pub fn count_waiting(pool: Pool, day: Day) -> Int {
  claim every journey: Journey {
    if journey.leg.day == day and is_needed(pool, journey) and not pool.ways.has(journey) {
      result > 0
    }
  }

  legs = outings.legs(pool.roster, day)
  var count = 0
  for at, leg in legs {
    invariant count >= 0 and every journey: Journey {
      if legs[..at].has(journey.leg) and is_needed(pool, journey) and not pool.ways.has(journey) {
        count > 0
      }
    }

    count += waiting(pool, leg).size
  }

  count
}

// The child does travel on that leg. One who's only coming along is in their own parent's car or
// stays home, and nobody else is said to stay home.
pub spec fn suits(pool: Pool, journey: Journey, way: Way) -> Bool {
  if not is_needed(pool, journey) { return false }
  if not has_to_come_along(pool, journey) { return way != :stays_home }
  parent = pool.roster.children[journey.child].comes_with
  way == :stays_home or (way is :seat(ride, _) and pool.rides.get(ride)?.driver == parent)
}

pub spec fn all_ways_suit(pool: Pool) -> Bool {
  every journey, way in pool.ways { suits(pool, journey, way) }
}

// A child who's only coming along rides with their own parent or stays home.
pub fn Trip.allows(self, pool: Pool, way: Way) -> Bool {
  match way {
    :seat(ride, _) => @along_with is none or @along_with == pool.rides.get(ride)?.driver
    :own_parent(_) => @along_with is none
    :stays_home => @along_with is not none
  }
}

// Why a child who might be expected on a leg needs no seat in it.
pub table Excuse | label: Str {
  own_parent     | "With their own parent"
  stays_home     | "Staying home"
  not_going      | "Not going"
  already_there  | "Already there"
  goes_on        | "Going on to their next activity"
}

pub fn excuse(pool: Pool, journey: Journey) -> Excuse? {
  match pool.ways.get(journey) {
    some(:own_parent(_)) => return :own_parent
    some(:stays_home) => return :stays_home
    else => if find(pool, journey) is not none { return none }
  }

  activity = try pool.roster.activities.get(journey.leg.activity)
  if not activity.children.has(journey.child) { return none }
  if pool.absences.has(journey.absence()) { return :not_going }
  if journey.leg.direction == :there { :already_there } else { :goes_on }
}

pub fn excused(pool: Pool, leg: Leg, why: Excuse) -> List<ChildId> {
  pool.roster.children.keys().filter(child => excuse(pool, Journey { leg, child }) == why)
}
