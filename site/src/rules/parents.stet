// Whether a family has enough drivers for the trips that it makes itself.
import ./outings
import ./pool { Journey, Leg, Pool }
import ./roster { DriverId, FamilyId }
import ./week { Day }

spec fn takes_in(pool: Pool, leg: Leg, day: Day, minute: Int) -> Bool {
  (first, last) = outings.first_and_last_minute(pool.roster, leg) else return false
  leg.day == day and outings.has_leg(pool.roster, leg) and first <= minute <= last
}

pub spec fn is_taking(
  pool: Pool,
  family: FamilyId,
  journey: Journey,
  day: Day,
  minute: Int,
) -> Bool {
  pool.roster.children.get(journey.child)?.family == family
    and pool.ways.get(journey) is some(:own_parent(_))
    and takes_in(pool, journey.leg, day, minute)
}

spec fn is_at_the_wheel(pool: Pool, driver: DriverId, day: Day, minute: Int) -> Bool {
  any _, ride in pool.rides {
    ride.driver == driver and takes_in(pool, ride.leg, day, minute)
  }
}

// The family is making all these trips in one minute, and no two of them could share a car. It has
// drivers, but too few who aren't on a pool ride then.
pub spec fn are_too_many(
  pool: Pool,
  family: FamilyId,
  at_once: [Journey],
  day: Day,
  minute: Int,
) -> Bool {
  drivers = pool.roster.drivers_of(family)
  (every journey in at_once { is_taking(pool, family, journey, day, minute) })
    and at_once.all_distinct(
      it => (it.leg.direction, pool.roster.activities.get(it.leg.activity)?.place)
    )
    and not drivers.is_empty()
    and at_once.size > drivers.count(driver => not is_at_the_wheel(pool, driver, day, minute))
}
