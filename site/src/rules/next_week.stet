// Ends one week and begins the next.
import time
import ./boosters
import ./changes
import ./pool { Pool, Refusal }
import ./roster { Activity, ActivityId, Roster, Spot }
import ./tidying { is_tidy }
import ./turns
import ./visits
import ./week { Day }

pub data Choices { monday: time.Date, repeats_rides: Bool, returns_boosters: Bool }

// Each driver keeps their tally. Each booster starts where it was left, unless it's handed back.
spec fn carries_on(pool: Pool, next: Roster, returns_boosters: Bool) -> Bool {
  keeps_tallies = every id, _ in pool.roster.drivers {
    next.drivers.get(id) is some(driver) and driver.earlier_drives == turns.tally(pool, id)
  }

  keeps_tallies and every id, booster in pool.roster.boosters {
    start = next.boosters.get(id)?.starts_at
    start == boosters.at_end_of(pool, id, :sunday)
      or (returns_boosters and start == Spot.home(booster.family))
  }
}

// Each activity has its usual times and place, on every day.
spec fn are_as_usual(
  activities: Map<ActivityId, Activity>,
  next: Map<ActivityId, Activity>,
) -> Bool {
  every id, activity in activities {
    next.get(id) is some(it) and it.usual() == activity.usual() and it.changed_days.is_empty()
  }
}

pub fn begin(pool: Pool, choices: Choices) -> Pool {
  // A new week can't wipe out a stranded child's flag.
  claim if succeeds {
    every day: Day { visits.strandings(pool, day).is_empty() }
  }

  // The week that's on the board can't be started again, which would count its drives twice.
  claim if succeeds {
    result.monday == choices.monday and result.monday > pool.monday
  }

  // Only trips repeat. No child is let off one because they were let off last week.
  claim if succeeds {
    result.absences.is_empty()
      and every _, way in result.ways { way is :seat(_, _) | :own_parent(_) }
  }

  // Nor is anyone taken to be home because they were last week.
  claim if succeeds { result.met_at_home.is_empty() }

  // A change for one day ends with its week.
  claim if succeeds {
    are_as_usual(pool.roster.activities, result.roster.activities) and result.outages.is_empty()
  }

  claim if succeeds { is_tidy(result) }
  claim if succeeds { carries_on(pool, result.roster, choices.returns_boosters) }

  if choices.monday <= pool.monday { fail Refusal.not_later }
  if Day.all.any(day => not visits.strandings(pool, day).is_empty()) { fail Refusal.stranded }
  roster = carried_over(pool, choices.returns_boosters)
  if not choices.repeats_rides { return Pool(roster, choices.monday) }
  var next = copy pool
  next.monday = choices.monday
  next.absences.clear()
  next = changes.with_roster(next, roster)
  next.clear_stays_at_home()
  next.met_at_home.clear()
  next.outages.clear()
  next
}

fn carried_over(pool: Pool, returns_boosters: Bool) -> Roster {
  claim carries_on(pool, result, returns_boosters)
  claim are_as_usual(pool.roster.activities, result.activities)

  var roster = copy pool.roster
  roster.activities = as_usual(roster.activities)
  for id, edit driver in roster.drivers { driver.earlier_drives = turns.drives(pool, id) }
  for id, edit booster in roster.boosters {
    left = boosters.at_end_of(pool, id, :sunday)
    is_handed_back = returns_boosters and pool.roster.keeper(left) != booster.family
    booster.starts_at = if is_handed_back { :home(booster.family) } else { left }
  }

  roster
}

fn as_usual(take activities: Map<ActivityId, Activity>) -> Map<ActivityId, Activity> {
  claim are_as_usual(old activities, result)

  for _, edit activity in activities { activity.changed_days.clear() }
  activities
}
