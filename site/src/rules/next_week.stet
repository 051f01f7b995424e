// Ends one week and begins the next.
import time
import ./boosters
import ./changes
import ./pool { Pool, Refusal }
import ./roster { Roster }
import ./trips
import ./turns
import ./visits
import ./week { Day }

pub data Choices { monday: time.Date, repeats_rides: Bool, returns_boosters: Bool }

pub fn begin(pool: Pool, choices: Choices) -> Pool {
  // A new week can't wipe out a stranded child's flag.
  claim if succeeds {
    every day: Day { visits.strandings(pool, day).is_empty() }
  }

  claim if succeeds { visits.has_no_rides_for_nobody(result) }
  claim if succeeds { trips.all_ways_suit(result) }

  if Day.all.any(day => not visits.strandings(pool, day).is_empty()) { fail Refusal.stranded }
  roster = carried_over(pool, choices.returns_boosters)
  if not choices.repeats_rides { return Pool(roster, choices.monday) }
  var next = copy pool
  next.monday = choices.monday
  next.absences.clear()
  changes.with_roster(next, roster)
}

fn carried_over(pool: Pool, returns_boosters: Bool) -> Roster {
  var roster = copy pool.roster
  for id, edit driver in roster.drivers { driver.earlier_drives = turns.drives(pool, id) }
  for id, edit booster in roster.boosters {
    left = boosters.at_end_of(pool, id, :sunday)
    is_handed_back = returns_boosters and pool.roster.keeper(left) != booster.family
    booster.starts_at = if is_handed_back { :home(booster.family) } else { left }
  }

  roster
}
