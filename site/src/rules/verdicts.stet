// The one thing that's said about a day, and what "All set" promises.
import ./flags { of_week }
import ./flags/flag { Flag, is_flagged }
import ./flags/own_trips
import ./outages
import ./outings
import ./pool { DriverOrCar, Journey, Leg, Pool, RideId }
import ./roster { FamilyId }
import ./trips
import ./week { Day }

pub type Verdict = nothing_on | stranded(Int) | to_fix(Int) | to_plan(Int) | all_set

// Takes the whole week's flags.
pub fn verdict(pool: Pool, flags: [Flag], day: Day) -> Verdict {
  claim if result == :all_set {
    every flag in flags { flag.leg.day != day }
  }

  claim if result == :all_set {
    every journey: Journey {
      if journey.leg.day == day and trips.is_needed(pool, journey) { pool.ways.has(journey) }
    }
  }

  // A stranded child is the first thing that's said.
  claim every flag in flags {
    if flag.leg.day == day and flag.kind == :stranded and flag.children.size > 0 {
      result is :stranded(_)
    }
  }

  todays = flags.filter(flag => flag.leg.day == day)
  stuck = Set.of(todays.filter(flag => flag.kind == :stranded).flat_map(flag => flag.children))
  if stuck.size > 0 { return :stranded(stuck.size) }
  if todays.size > 0 { return :to_fix(todays.size) }
  waiting = trips.count_waiting(pool, day)
  if waiting > 0 { return :to_plan(waiting) }
  if outings.on_day(pool.roster, day).is_empty() { :nothing_on } else { :all_set }
}

// While a family has more trips of its own than it can make, each child who's on one is flagged,
// and the day isn't all set.
pub proof fn flagged_while_short_of_drivers(
  pool: Pool,
  flags: List<Flag>,
  family: FamilyId,
  at_once: List<Journey>,
  day: Day,
  minute: Int,
) {
  require flags == of_week(pool)
  require own_trips.are_too_many(pool, family, at_once, day, minute)

  claim every journey: Journey {
    if own_trips.is_taking(pool, family, journey, day, minute) {
      is_flagged(flags, :parent_driving, journey) or is_flagged(flags, :parent_elsewhere, journey)
    }
  }

  claim verdict(pool, flags, day) != :all_set

  // So each own trip in that minute is due one of the two flags.
  prove own_trips.has_too_many(pool, family, day, minute)

  // There's at least one such trip, so the day has a flag.
  prove own_trips.is_taking(pool, family, at_once[0], day, minute)
}

// On a day that's all set, each own trip has one parent who can make the whole of it.
pub proof fn one_parent_can_make_it(
  pool: Pool,
  flags: List<Flag>,
  family: FamilyId,
  journey: Journey,
) {
  require flags == of_week(pool) and verdict(pool, flags, journey.leg.day) == :all_set
  require pool.ways.get(journey) is some(:own_parent(_))
    and outings.has_leg(pool.roster, journey.leg)
  require pool.roster.children.get(journey.child)?.family == family
  require not pool.roster.drivers_of(family).is_empty()

  claim outings.first_and_last_minute(pool.roster, journey.leg) is some((first, last))
    and any parent in pool.roster.drivers_of(family) {
      every minute in first..=last { own_trips.is_at_hand(pool, parent, journey.leg.day, minute) }
    }

  // The day has no flag, so the trip is due neither of the two.
  prove not own_trips.is_left_to_busy_parents(pool, journey)
  prove not own_trips.is_left_to_absent_parents(pool, journey)
}

// A day isn't all set while it has a ride whose driver or car is out, in any of its minutes.
pub proof fn unsettled_while_out(
  pool: Pool,
  flags: List<Flag>,
  id: RideId,
  who: DriverOrCar,
  minute: Int,
) {
  require flags == of_week(pool)
  require pool.rides.get(id) is some(ride)
    and (who == :driver(ride.driver) or who == :car(ride.car))
    and outings.has_leg(pool.roster, ride.leg)
    and outings.first_and_last_minute(pool.roster, ride.leg) is some((first, last))
    and first <= minute <= last
    and outages.is_out_at(pool, who, ride.leg.day, minute)

  claim verdict(pool, flags, pool.rides[id].leg.day) != :all_set
}

// On a day that's all set, each car has a child in it who isn't just coming along.
pub proof fn nobody_drives_for_nothing(pool: Pool, flags: List<Flag>, id: RideId, leg: Leg) {
  require flags == of_week(pool) and verdict(pool, flags, leg.day) == :all_set
  require pool.rides.get(id)?.leg == leg and outings.has_leg(pool.roster, leg)

  claim any child, _ in pool.roster.children {
    journey = Journey { leg, child }
    trips.is_activity_trip(pool, journey)
      and pool.ways.get(journey) is some(:seat(ride, _))
      and ride == id
  }
}
