// Gives one child a seat or an own trip, and a booster to go with it.
import ./boosters
import ./outings
import ./pool { Journey, Leg, Loan, Pool, Refusal, Way }
import ./roster { Roster }
import ./trips

// Each ride, seat and own trip is as it was, except that one with no booster may have got one.
pub spec fn keeps_the_plan(before: Pool, after: Pool) -> Bool {
  (every id, ride in before.rides { after.rides.get(id) == ride })
    and every journey, way in before.ways {
      after.ways.get(journey) is some(now) and (now == way or now.with_loan(none) == way)
    }
}

// Whatever has been added is on this leg.
pub spec fn adds_only_to(before: Pool, after: Pool, leg: Leg) -> Bool {
  keeps_the_plan(before, after)
    and (every id, ride in after.rides { before.rides.has(id) or ride.leg == leg })
    and every journey, _ in after.ways { before.ways.has(journey) or journey.leg == leg }
}

pub fn send(edit pool: Pool, journey: Journey, way: Way) {
  claim if succeeds and not (old pool).ways.has(journey) {
    adds_only_to(old pool, pool, journey.leg) and pool.ways.has(journey)
  }

  claim if succeeds and trips.all_ways_suit(old pool) { trips.all_ways_suit(pool) }

  trip = trips.find(pool, journey) else fail Refusal.gone
  if not trip.allows(pool, way) { fail Refusal.not_own_parent }
  pool.set_way(journey, way)
  if pool.roster.children[journey.child].needs_booster { find_boosters_from(edit pool, journey) }
}

// The ride home may have been planned first, and can only now get the booster that this one brings.
fn find_boosters_from(edit pool: Pool, start: Journey) {
  claim if succeeds { keeps_the_plan(old pool, pool) }
  claim if succeeds {
    every journey, _ in pool.ways { (old pool).ways.has(journey) }
  }

  legs = outings.legs(pool.roster, start.leg.day)
  position = legs.find(start.leg) else panic("the child has a trip on this leg")
  for leg in legs[position..] {
    next = Journey { leg, child: start.child }
    if pool.ways.get(next) is some(:seat(_, none) | :own_parent(none)) {
      loan = boosters.choose(pool, next)
      lend(edit pool, next, loan)
    }
  }
}

pub fn lend(edit pool: Pool, journey: Journey, loan: Loan?) {
  way = pool.ways.get(journey)?.with_loan(loan) else fail Refusal.gone
  if loan is some(lent) and not can_lend(pool.roster, journey, lent) { fail Refusal.gone }
  pool.set_way(journey, way)
}

pub fn can_lend(roster: Roster, journey: Journey, loan: Loan) -> Bool {
  roster.children[journey.child].needs_booster and roster.boosters.has(loan.booster)
}
