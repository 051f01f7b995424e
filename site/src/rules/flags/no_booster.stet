// Flags a child who needs a booster, and travels without one. boosters.stet follows the boosters.
import ../boosters
import ../outings
import ../pool { Journey, Pool }
import ../week { Day }
import ../wording
import ./flag { Flag, is_flagged }

pub spec fn is_due(pool: Pool, journey: Journey) -> Bool {
  outings.has_leg(pool.roster, journey.leg) and boosters.rides_without(pool, journey)
}

pub fn on_day(pool: Pool, day: Day) -> List<Flag> {
  claim every journey: Journey {
    if journey.leg.day == day and is_due(pool, journey) { is_flagged(result, :no_booster, journey) }
  }

  claim every flag in result { flag.kind == :no_booster }

  lacking = pool.ways.keys().filter(it => it.leg.day == day and boosters.is_lacking(pool, it))
  in_order = lacking.sorted_by(it => outings.on_the_road(pool.roster, it.leg).from)
  in_order.map(journey => flag_for(pool, journey))
}

fn flag_for(pool: Pool, journey: Journey) -> Flag {
  claim result.kind == :no_booster and result.leg == journey.leg
  claim result.children == [journey.child]

  child = pool.roster.children[journey.child].name
  driver = pool.ride_of(journey)?.driver
  trip = driver.map(id => "in {pool.roster.drivers[id].name}'s car") else "with their own parent"
  text = "{child} has no booster {trip}.{why_missing(pool, journey)}"
  Flag { kind: :no_booster, leg: journey.leg, children: [journey.child], driver, text }
}

fn why_missing(pool: Pool, journey: Journey) -> Text {
  loan = pool.ways.get(journey)?.loan() else return ""
  step = boosters.step_for(pool, journey) else return ""
  name = pool.roster.boosters[loan.booster].name
  if step.outcome == :in_use { return " {name} is under another child then." }
  " {name} was left {wording.at_spot(pool.roster, step.found_at)}."
}
