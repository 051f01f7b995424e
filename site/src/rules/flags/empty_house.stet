// Flags a child who can't be left, and who's brought home while their parent is somewhere else.
import ../outages
import ../outings
import ../pool { Journey, Leg, Pool }
import ../roster { DriverId, FamilyId }
import ../week { Day }
import ./flag { Flag, is_flagged }

// "Someone's home this time" is the one thing that lets such a plan go unflagged.
pub spec fn is_due(pool: Pool, journey: Journey) -> Bool {
  gets_home_to_nobody(pool, journey) and not pool.met_at_home.has(journey)
}

// Another family's driver brings the child home, in a minute when the board knows that the parent
// they come with is somewhere else.
spec fn gets_home_to_nobody(pool: Pool, journey: Journey) -> Bool {
  child = pool.roster.children.get(journey.child) else return false
  parent = child.comes_with else return false
  lift = pool.ride_of(journey) else return false
  (_, gets_home) = outings.first_and_last_minute(pool.roster, journey.leg) else return false
  journey.leg.direction == :back
    and pool.roster.drivers.get(lift.driver)?.family != child.family
    and (is_out_driving(pool, parent, child.family, journey.leg)
      or outages.is_out_at(pool, :driver(parent), journey.leg.day, gets_home))
}

// The parent has a pool ride then, or the family has an own trip that nobody else could be making.
spec fn is_out_driving(pool: Pool, parent: DriverId, family: FamilyId, homeward: Leg) -> Bool {
  has_a_ride = any _, ride in pool.rides {
    ride.driver == parent and outlasts(pool, ride.leg, homeward)
  }

  has_an_own_trip = any journey, way in pool.ways {
    way is :own_parent(_)
      and pool.roster.children.get(journey.child)?.family == family
      and outlasts(pool, journey.leg, homeward)
  }

  is_only_driver = every driver in pool.roster.drivers_of(family) { driver == parent }
  has_a_ride or (has_an_own_trip and is_only_driver)
}

// The leg leaves before the one home ends, and is still on the road as it does. A parent who's
// driving back from the same activity is as good as home.
spec fn outlasts(pool: Pool, leg: Leg, homeward: Leg) -> Bool {
  (first, last) = outings.first_and_last_minute(pool.roster, leg) else return false
  (_, gets_home) = outings.first_and_last_minute(pool.roster, homeward) else return false
  leg.day == homeward.day and leg != homeward and first < gets_home <= last
}

pub fn on_day(pool: Pool, day: Day) -> List<Flag> {
  claim every journey: Journey {
    if journey.leg.day == day and is_due(pool, journey) {
      is_flagged(result, :empty_house, journey)
    }
  }

  claim every flag in result { flag.kind == :empty_house }

  alone = pool.ways.keys().filter(it => {
    it.leg.day == day and finds_nobody_home(pool, it) and not pool.met_at_home.has(it)
  })

  found = alone.map(journey => flag_for(pool, journey))

  // This step isn't needed, but it keeps the search short.
  prove every journey: Journey {
    if journey.leg.day == day and is_due(pool, journey) { alone.has(journey) }
  }

  found
}

// The flag's driver is the one who brings the child, so that both families are told.
fn flag_for(pool: Pool, journey: Journey) -> Flag {
  claim result.kind == :empty_house and result.leg == journey.leg
  claim result.children == [journey.child]

  child = pool.roster.children[journey.child]
  parent = child.comes_with else panic("the child comes with a parent")
  is_driving = is_driving_as_it_ends(pool, parent, child.family, journey.leg)
  away = "{pool.roster.drivers[parent].name} is {if is_driving { "out driving" } else { "out" }}"
  gets_home = week.clock(outings.on_the_road(pool.roster, journey.leg).to)
  Flag {
    kind: :empty_house,
    leg: journey.leg,
    children: [journey.child],
    driver: pool.ride_of(journey)?.driver,
    text: "{child.name} gets home at {gets_home}, while {away}.",
  }
}

pub fn finds_nobody_home(pool: Pool, journey: Journey) -> Bool {
  claim result == gets_home_to_nobody(pool, journey)

  lift = pool.ride_of(journey) else return false
  child = pool.roster.children[journey.child]
  parent = child.comes_with else return false
  if journey.leg.direction == :there { return false }
  if pool.roster.drivers[lift.driver].family == child.family { return false }
  gets_home = outings.on_the_road(pool.roster, journey.leg).to
  is_driving_as_it_ends(pool, parent, child.family, journey.leg)
    or outages.is_out_at(pool, :driver(parent), journey.leg.day, gets_home)
}

fn is_driving_as_it_ends(pool: Pool, parent: DriverId, family: FamilyId, homeward: Leg) -> Bool {
  claim result == is_out_driving(pool, parent, family, homeward)

  rides = pool.rides.filter((_, ride) => ride.driver == parent)
  if rides.any((_, ride) => is_on_as_it_ends(pool, ride.leg, homeward)) { return true }

  // The board doesn't know which of two drivers makes an own trip.
  if pool.roster.drivers_of(family).any(driver => driver != parent) { return false }
  pool.ways.any((journey, way) => {
    way is :own_parent(_)
      and pool.roster.children[journey.child].family == family
      and is_on_as_it_ends(pool, journey.leg, homeward)
  })
}

fn is_on_as_it_ends(pool: Pool, leg: Leg, homeward: Leg) -> Bool {
  if leg.day != homeward.day or leg == homeward { return false }
  out = outings.on_the_road(pool.roster, leg)
  out.from < outings.on_the_road(pool.roster, homeward).to <= out.to
}
