// Flags a child who comes along in a parent's car while another of their trips leaves.
import ../outings
import ../pool { Journey, Pool }
import ../trips
import ../visits
import ../week { Day }
import ../wording
import ./flag { Flag, is_flagged }

// The child comes along on this ride, and another of their trips leaves by the time that it ends.
pub spec fn is_due(pool: Pool, journey: Journey) -> Bool {
  (first, last) = outings.first_and_last_minute(pool.roster, journey.leg) else return false
  trips.has_to_come_along(pool, journey)
    and visits.has_way(pool, journey.child, journey.leg)
    and any other, _ in pool.ways {
      other.child == journey.child
        and other.leg != journey.leg
        and other.leg.day == journey.leg.day
        and outings.has_leg(pool.roster, other.leg)
        and visits.has_way(pool, other.child, other.leg)
        and outings.first_and_last_minute(pool.roster, other.leg) is some((leaves, _))
        and first <= leaves <= last
    }
}

pub fn on_day(pool: Pool, day: Day) -> List<Flag> {
  claim every journey: Journey {
    if journey.leg.day == day and is_due(pool, journey) { is_flagged(result, :two_cars, journey) }
  }

  claim every flag in result { flag.kind == :two_cars }

  pool.ways.filter_map((journey, _) => {
    if journey.leg.day == day { flag_for(pool, journey) } else { none }
  })
}

// The flag is on the parent's ride, where the child can be kept home. Its driver is the other one,
// who'd be left waiting at the door.
fn flag_for(pool: Pool, journey: Journey) -> Flag? {
  claim (result is not none) == is_due(pool, journey)
  claim if result is some(flag) {
    flag.kind == :two_cars and flag.leg == journey.leg and flag.children == [journey.child]
  }

  Journey { leg, child } = journey
  if not visits.is_arranged(pool, child, leg) { return none }
  parent = try trips.find(pool, journey)?.along_with
  out = outings.on_the_road(pool.roster, leg)
  missed = try outings.legs(pool.roster, leg.day).first_where(other => {
    leaves = outings.on_the_road(pool.roster, other).from
    other != leg and out.from <= leaves <= out.to and visits.is_arranged(pool, child, other)
  })

  ride = "{pool.roster.drivers[parent].name}'s car until {week.clock(out.to)}"
  next = "{wording.heading(pool.roster, missed)} at {wording.leaves(pool.roster, missed)}"
  Flag {
    kind: :two_cars,
    leg,
    children: [child],
    driver: pool.ride_of(Journey { leg: missed, child })?.driver,
    text: "{pool.roster.children[child].name} is in {ride}, but has a trip {next}.",
  }
}
