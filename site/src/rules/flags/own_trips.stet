// Flags a child who's down for their own parent, when the family has no parent to make the trip.
import ../outages
import ../outings
import ../pool { Direction, Journey, Leg, Pool }
import ../roster { DriverId, FamilyId }
import ../turns
import ../week { Day }
import ./flag { Flag, Kind, is_flagged }

// Each of the family's drivers has a pool ride then.
pub spec fn is_left_to_busy_parents(pool: Pool, journey: Journey) -> Bool {
  child = pool.roster.children.get(journey.child) else return false
  pool.ways.get(journey) is some(:own_parent(_))
    and are_all_driving(pool, child.family, journey.leg)
}

// They aren't all driving for the pool, but still none of them can make it.
pub spec fn is_left_to_absent_parents(pool: Pool, journey: Journey) -> Bool {
  not is_left_to_busy_parents(pool, journey)
    and (is_one_trip_too_many(pool, journey) or is_left_to_nobody(pool, journey))
}

spec fn are_all_driving(pool: Pool, family: FamilyId, leg: Leg) -> Bool {
  drivers = pool.roster.drivers_of(family)
  not drivers.is_empty() and every parent in drivers { turns.drives_during(pool, parent, leg) }
}

spec fn is_one_trip_too_many(pool: Pool, journey: Journey) -> Bool {
  family = pool.roster.children.get(journey.child)?.family else return false
  (first, last) = outings.first_and_last_minute(pool.roster, journey.leg) else return false
  any minute in first..=last {
    is_taking(pool, family, journey, journey.leg.day, minute)
      and has_too_many(pool, family, journey.leg.day, minute)
  }
}

spec fn is_left_to_nobody(pool: Pool, journey: Journey) -> Bool {
  family = pool.roster.children.get(journey.child)?.family else return false
  pool.ways.get(journey) is some(:own_parent(_)) and has_nobody_for(pool, family, journey.leg)
}

// Own trips that go the same way, for activities at the same place, need one driver between them.
type Errand = (Direction, Text)

spec fn errand_of(pool: Pool, leg: Leg) -> Errand {
  (leg.direction, pool.roster.activities[leg.activity].time_and_place(leg.day).place)
}

spec fn takes_in(pool: Pool, leg: Leg, day: Day, minute: Int) -> Bool {
  (first, last) = outings.first_and_last_minute(pool.roster, leg) else return false
  leg.day == day and outings.has_leg(pool.roster, leg) and first <= minute <= last
}

pub spec fn is_taking(
  pool: Pool,
  family: FamilyId,
  journey: Journey,
  day: Day,
  minute: Int,
) -> Bool {
  pool.roster.children.get(journey.child)?.family == family
    and pool.ways.get(journey) is some(:own_parent(_))
    and takes_in(pool, journey.leg, day, minute)
}

spec fn is_at_the_wheel(pool: Pool, driver: DriverId, day: Day, minute: Int) -> Bool {
  any _, ride in pool.rides {
    ride.driver == driver and takes_in(pool, ride.leg, day, minute)
  }
}

pub spec fn is_at_hand(pool: Pool, driver: DriverId, day: Day, minute: Int) -> Bool {
  not is_at_the_wheel(pool, driver, day, minute)
    and not outages.is_out_at(pool, :driver(driver), day, minute)
}

// The family has drivers, and none of them is at hand from the leg's first minute to its last.
spec fn has_nobody_for(pool: Pool, family: FamilyId, leg: Leg) -> Bool {
  (first, last) = outings.first_and_last_minute(pool.roster, leg) else return false
  drivers = pool.roster.drivers_of(family)
  outings.has_leg(pool.roster, leg) and not drivers.is_empty() and every driver in drivers {
    any minute in first..=last { not is_at_hand(pool, driver, leg.day, minute) }
  }
}

// The family is making all these trips in one minute, and no two of them could share a car. It has
// drivers, but too few who are neither on a pool ride nor out then.
pub spec fn are_too_many(
  pool: Pool,
  family: FamilyId,
  at_once: [Journey],
  day: Day,
  minute: Int,
) -> Bool {
  drivers = pool.roster.drivers_of(family)
  (every journey in at_once { is_taking(pool, family, journey, day, minute) })
    and at_once.all_distinct(it => errand_of(pool, it.leg))
    and not drivers.is_empty()
    and at_once.size > drivers.count(driver => is_at_hand(pool, driver, day, minute))
}

pub spec fn has_too_many(pool: Pool, family: FamilyId, day: Day, minute: Int) -> Bool {
  any at_once: List<Journey> { are_too_many(pool, family, at_once, day, minute) }
}

spec fn covers(flags: [Flag], pool: Pool, journey: Journey) -> Bool {
  (not is_left_to_busy_parents(pool, journey) or is_flagged(flags, :parent_driving, journey))
    and (not is_left_to_absent_parents(pool, journey)
      or is_flagged(flags, :parent_elsewhere, journey))
}

pub fn on_legs(pool: Pool, legs: [Leg]) -> List<Flag> {
  claim every journey: Journey {
    if legs.has(journey.leg) { covers(result, pool, journey) }
  }

  claim every flag in result { flag.kind is :parent_driving | :parent_elsewhere }

  legs.flat_map(leg => on_leg(pool, leg))
}

fn on_leg(pool: Pool, leg: Leg) -> List<Flag> {
  claim every journey: Journey {
    if journey.leg == leg { covers(result, pool, journey) }
  }

  claim every flag in result { flag.kind is :parent_driving | :parent_elsewhere }

  pool.roster.children.filter_map((id, child) => {
    if pool.ways.get(Journey { leg, child: id }) is not some(:own_parent(_)) { return none }
    kind = try obstacle(pool, child.family, leg)
    doing = if kind == :parent_driving { "driving for the pool" } else { "needed somewhere else" }
    text = "{child.name} is down to go with their own parent, who is {doing} then."
    Flag { kind, leg, children: [id], text }
  })
}

// Why a family can't make an own trip on a leg. Returns none if it can.
fn obstacle(pool: Pool, family: FamilyId, leg: Leg) -> Kind? {
  claim result is none | some(:parent_driving | :parent_elsewhere)
  claim if outings.has_leg(pool.roster, leg) {
    (result == :parent_driving) == are_all_driving(pool, family, leg)
  }

  claim if has_nobody_for(pool, family, leg) { result is not none }

  // A family that has entered no drivers makes its trips in ways that the pool knows nothing about.
  drivers = pool.roster.drivers_of(family)
  if drivers.is_empty() { return none }

  rides = turns.rides_during(pool, leg, none)
  not_driving = drivers.filter(driver => not rides.any(ride => ride.driver == driver))
  if not_driving.is_empty() { return :parent_driving }
  are_all_out = not_driving.all(driver => outages.is_out_during(pool, :driver(driver), leg))
  if are_all_out or are_too_few(pool, family, leg) { :parent_elsewhere } else { none }
}

fn is_under_way(pool: Pool, leg: Leg, day: Day, minute: Int) -> Bool {
  claim result == takes_in(pool, leg, day, minute)

  if leg.day != day or not outings.has_leg(pool.roster, leg) { return false }
  span = outings.on_the_road(pool.roster, leg)
  span.from <= minute <= span.to
}

spec fn has_own_legs(legs: [Leg], pool: Pool, family: FamilyId, day: Day) -> Bool {
  every journey, way in pool.ways {
    is_ours = pool.roster.children.get(journey.child)?.family == family
    if way is :own_parent(_) and journey.leg.day == day and is_ours { legs.has(journey.leg) }
  }
}

fn own_legs(pool: Pool, family: FamilyId, day: Day) -> List<Leg> {
  claim has_own_legs(result, pool, family, day)

  var found = List<Leg>()
  for journey, way in pool.ways {
    if journey.leg.day != day or way is not :own_parent(_) { continue }
    if pool.roster.children[journey.child].family == family { found.push_unique(journey.leg) }
  }

  found
}

fn errands(pool: Pool, legs: [Leg], day: Day, minute: Int) -> Set<Errand> {
  claim every leg in legs {
    if takes_in(pool, leg, day, minute) { result.has(errand_of(pool, leg)) }
  }

  var found = Set<Errand>()
  for leg in legs {
    if is_under_way(pool, leg, day, minute) {
      place = pool.roster.activities[leg.activity].time_and_place(leg.day).place
      found.add((leg.direction, place))
    }
  }

  found
}

fn is_unoccupied(pool: Pool, driver: DriverId, day: Day, minute: Int) -> Bool {
  claim result == is_at_hand(pool, driver, day, minute)

  if outages.is_out_at(pool, :driver(driver), day, minute) { return false }
  not pool.rides.any(
    (_, ride) => ride.driver == driver and is_under_way(pool, ride.leg, day, minute)
  )
}

// Trips that can't share a car are different errands, so counting errands misses none of them.
proof fn each_is_an_errand(
  pool: Pool,
  family: FamilyId,
  at_once: [Journey],
  day: Day,
  minute: Int,
  needed: Set<Errand>,
) {
  require are_too_many(pool, family, at_once, day, minute)
  require every journey in at_once { needed.has(errand_of(pool, journey.leg)) }

  claim at_once.size <= needed.size

  pigeonhole(at_once, it => errand_of(pool, it.leg), needed.keys())
}

fn is_short_at(pool: Pool, family: FamilyId, own: [Leg], day: Day, minute: Int) -> Bool {
  proved require has_own_legs(own, pool, family, day)
  claim if has_too_many(pool, family, day, minute) { result }

  drivers = pool.roster.drivers_of(family)
  spare = drivers.count(driver => is_unoccupied(pool, driver, day, minute))
  needed = errands(pool, own, day, minute)
  prove every at_once: List<Journey> {
    if are_too_many(pool, family, at_once, day, minute) { at_once.size <= needed.size }
  } by {
    each_is_an_errand(pool, family, at_once, day, minute, needed)
  }

  not drivers.is_empty() and needed.size > spare
}

// Whether a family that has drivers needs more than it has, in any minute of a leg.
fn are_too_few(pool: Pool, family: FamilyId, leg: Leg) -> Bool {
  span = outings.on_the_road(pool.roster, leg)
  own = own_legs(pool, family, leg.day)
  any minute in span.from..=span.to { is_short_at(pool, family, own, leg.day, minute) }
}
