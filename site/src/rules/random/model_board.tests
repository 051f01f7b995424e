// Compares all that the page shows of one pool with plain models of it.
import ../boosters
import ../changes
import ../flags
import ../flags/flag { Flag }
import ../outings
import ../pool { Pool }
import ../trips { Trip }
import ../verdicts { Verdict }
import ../week { Day }
import ../whereabouts { Ending }
import ./model
import ./model_flags
import ./model_lists

pub fn check(pool: Pool) {
  expect pool.roster.is_whole() and changes.with_roster(pool, pool.roster) == pool
  expect pool.rides.all((id, ride) => pool.riders(id).size <= pool.roster.cars[ride.car].seats)
  expect not pool.rides.any((_, ride) => model.is_unattended(pool, ride.leg))
  (needed, flagged) = (model.week_trips(pool), flags.of_week(pool))
  check_trips(pool, needed)
  check_trails(pool, needed)
  model_flags.check(pool, needed, flagged)
  model_lists.check(pool, needed, flagged)
  for day in Day.all {
    check_endings(pool, needed, flagged, day)
    expect verdicts.verdict(pool, flagged, day) == verdict_of(pool, needed, flagged, day)
  }
}

// The board has just the model's trips, and nothing is planned for any other.
fn check_trips(pool: Pool, needed: [Trip]) {
  found =
    Day.all.flat_map(day => outings.legs(pool.roster, day)).flat_map(leg => trips.on_leg(pool, leg))
  expect found.size == needed.size and needed.all(trip => found.has(trip))
  expect pool.ways.all((journey, _) => needed.any(trip => trip.journey == journey))
}

fn check_trails(pool: Pool, needed: [Trip]) {
  for booster, _ in pool.roster.boosters {
    carried = model.carries(pool, needed, booster)
    moves = boosters.steps(pool, booster).filter(step => step.is_carried())
    expect moves.map(it => (it.request.journey, it.found_at, it.ends_at(), it.outcome == :fetched))
      == carried.map(it => (it.journey, it.from, it.to, it.is_fetched))
    for day in Day.all {
      expect boosters.at_end_of(pool, booster, day)
        == model.booster_at_night(pool, booster, carried, day)
    }
  }
}

fn check_endings(pool: Pool, needed: [Trip], flagged: [Flag], day: Day) {
  for child, _ in pool.roster.children {
    due = needed.filter(
      it => it.journey.child == child and it.journey.leg.day == day and it.along_with is none
    )
    made = due.filter(trip => pool.ways.has(trip.journey))
    has_a_flag = flagged.any(flag => flag.leg.day == day and flag.children.has(child))
    expect whereabouts.ending(pool, flagged, child, day)
      == ending_of(due, made, model.uncollected(pool, child, day), has_a_flag)
  }
}

fn ending_of(due: [Trip], made: [Trip], missed: [Trip], has_a_flag: Bool) -> Ending {
  if missed.first()?.from is some(:place(name)) { return :stranded(name) }
  if made != due { return :unplanned }
  if has_a_flag { return :to_fix }
  if due.is_empty() { :stays_in } else { :home }
}

fn verdict_of(pool: Pool, needed: [Trip], flagged: [Flag], day: Day) -> Verdict {
  stranded = pool.roster.children.count((child, _) => model.uncollected(pool, child, day).size > 0)
  to_fix = flagged.count(flag => flag.leg.day == day)
  to_plan = needed.count(trip => trip.journey.leg.day == day and not pool.ways.has(trip.journey))
  if stranded > 0 { return :stranded(stranded) }
  if to_fix > 0 { return :to_fix(to_fix) }
  if to_plan > 0 { return :to_plan(to_plan) }
  if model.legs(pool, day).is_empty() { :nothing_on } else { :all_set }
}
