// Flags a child who's due to leave an activity before it ends.
import ../outings
import ../pool { Journey, Leg, Pool }
import ../visits
import ../week
import ./flag { Flag, is_flagged }

pub spec fn is_due(pool: Pool, journey: Journey) -> Bool {
  (leaves, _) = outings.first_and_last_minute(pool.roster, journey.leg) else return false
  pool.roster.children.has(journey.child)
    and outings.has_leg(pool.roster, journey.leg)
    and pool.ways.get(journey) is some(:seat(_, _) | :own_parent(_))
    and any visit in visits.of_child(pool, journey.child, journey.leg.day) {
      visit.way_out == journey.leg and leaves < visit.until
    }
}

pub fn on_legs(pool: Pool, legs: [Leg]) -> List<Flag> {
  claim every journey: Journey {
    if legs.has(journey.leg) and is_due(pool, journey) {
      is_flagged(result, :leaves_early, journey)
    }
  }

  claim every flag in result { flag.kind == :leaves_early }

  legs.flat_map(leg => on_leg(pool, leg))
}

fn on_leg(pool: Pool, leg: Leg) -> List<Flag> {
  claim every journey: Journey {
    if journey.leg == leg and is_due(pool, journey) { is_flagged(result, :leaves_early, journey) }
  }

  claim every flag in result { flag.kind == :leaves_early }

  leaves = outings.on_the_road(pool.roster, leg).from
  pool.roster.children.filter_map((id, child) => {
    if not visits.is_arranged(pool, id, leg) { return none }
    route = visits.of_child(pool, id, leg.day)
    visit = try route.first_where(it => it.way_out == leg and leaves < it.until)
    stay = "{pool.roster.activities[visit.last_activity].name} until {week.clock(visit.until)}"
    next = "{pool.roster.activities[leg.activity].name} at {week.clock(leaves)}"
    Flag {
      kind: :leaves_early,
      leg,
      children: [id],
      driver: pool.ride_of(Journey { leg, child: id })?.driver,
      text: "{child.name} is at {stay}, but leaves for {next}.",
    }
  })
}
