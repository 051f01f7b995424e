// Everything that a parent can do to the week's plan.
import ./boarding
import ./copying
import ./driving { gives_no_ride_while_out }
import ./filling
import ./flags/empty_house
import ./outages
import ./outings
import ./pool { Absence, Journey, Leg, Loan, Outage, Pool, Refusal, RideId }
import ./roster { ActivityId, CarId, DriverId, Roster }
import ./seating { keeps_the_plan, lend, send }
import ./tidying { has_same_outings, is_tidy }
import ./trips
import ./turns
import ./visits
import ./week { Day, Span }

pub type Change =
  | add_driver(leg: Leg, driver: DriverId)
  | swap_driver(ride: RideId, driver: DriverId)
  | swap_car(ride: RideId, car: CarId)
  | remove_ride(ride: RideId)
  | seat(journey: Journey, ride: RideId)
  | own_parent(journey: Journey)
  | not_going(journey: Journey)
  | going_after_all(journey: Journey)
  | start_over(journey: Journey)
  | someone_home(journey: Journey)
  | nobody_home(journey: Journey)
  | lend(journey: Journey, loan: Loan?)
  | fill_car(ride: RideId)
  | fill_day(day: Day)
  | call_off(day: Day, activity: ActivityId)
  | put_back_on(day: Day, activity: ActivityId)
  | mark_out(outage: Outage, span: Span)
  | back_in(outage: Outage)
  | find_cover(day: Day)
  | copy_day(from: Day, to: Day)

spec fn is_for_one_day(change: Change, day: Day) -> Bool {
  match change {
    :mark_out(outage, _) | :back_in(outage) => outage.day == day
    :find_cover(planned) | :copy_day(_, planned) => planned == day
    else => false
  }
}

// Returns a new pool, so a change that's refused partway leaves nothing half done.
pub fn apply(take pool: Pool, change: Change) -> Pool {
  claim if succeeds { is_tidy(result) }
  claim if succeeds { gives_no_ride_while_out(old pool, result) }

  // A copy undoes no plan, on any day.
  claim if succeeds and change is :copy_day(_, _) and is_tidy(old pool) {
    keeps_the_plan(old pool, result)
  }

  // It leaves nothing to copy, and with nothing to copy it changes nothing. So a second is
  // harmless.
  claim if succeeds and change is :copy_day(from, to) and is_tidy(old pool) {
    copying.is_all_copied(result, from, to)
  }

  claim if change is :copy_day(from, to)
      and is_tidy(old pool)
      and copying.is_all_copied(old pool, from, to) {
    succeeds and has_same_outings(result, old pool) and identical(result.ways, (old pool).ways)
  }

  // Who's out on one day, and the rides that it's given by cover or by a copy, make no difference
  // to another.
  claim if succeeds and visits.has_no_rides_for_nobody(old pool) {
    every day: Day {
      every other: Day {
        if is_for_one_day(change, day) and other != day { turns.agree_on(old pool, result, other) }
      }
    }
  }

  // Nobody is taken to be home unless a parent has said so, for that very trip.
  claim if succeeds {
    every journey in result.met_at_home {
      (old pool).met_at_home.has(journey) or change == :someone_home(journey)
    }
  }

  make(edit pool, change)
  tidying.tidy(edit pool)
  pool
}

fn make(edit pool: Pool, change: Change) {
  claim if succeeds { gives_no_ride_while_out(old pool, pool) }
  claim identical(pool.roster, old pool.roster)
  claim if succeeds and change is :copy_day(_, _) { keeps_the_plan(old pool, pool) }
  claim if succeeds and change is :copy_day(from, to) {
    copying.is_all_copied(pool, from, to) and (not is_tidy(old pool) or is_tidy(pool))
  }

  claim if change is :copy_day(from, to) and copying.is_all_copied(old pool, from, to) {
    succeeds and identical(pool, old pool)
  }

  claim if succeeds {
    every day: Day {
      if is_for_one_day(change, day) {
        identical(pool.absences, old pool.absences)
          and every other: Day { other == day or turns.agree_on(old pool, pool, other) }
      }
    }
  }

  claim if succeeds {
    every journey in pool.met_at_home {
      (old pool).met_at_home.has(journey) or change == :someone_home(journey)
    }
  }

  match change {
    :add_driver(leg, driver) => driving.add_driver(edit pool, leg, driver)
    :swap_driver(ride, driver) => driving.swap_driver(edit pool, ride, driver)
    :swap_car(ride, car) => driving.swap_car(edit pool, ride, car)
    :remove_ride(ride) => pool.remove_ride(ride)
    :seat(journey, ride) => send(edit pool, journey, :seat(ride, none))
    :own_parent(journey) => send(edit pool, journey, :own_parent(none))
    :not_going(journey) => keep_back(edit pool, journey)
    :going_after_all(journey) => pool.absences.retain(it => it != journey.absence())
    :start_over(journey) => pool.clear_way(journey)
    :someone_home(journey) => meet_at_home(edit pool, journey)
    :nobody_home(journey) => pool.met_at_home.retain(it => it != journey)
    :lend(journey, loan) => lend(edit pool, journey, loan)
    :fill_car(ride) => boarding.fill_car(edit pool, ride)
    :fill_day(day) => filling.fill_legs(edit pool, outings.legs(pool.roster, day))
    :call_off(day, activity) => call_off(edit pool, day, activity)
    :put_back_on(day, activity) =>
      pool.absences.retain(it => it.day != day or it.activity != activity)
    :mark_out(outage, span) => mark_out(edit pool, outage, span)
    :back_in(outage) => pool.outages.retain((other, _) => other != outage)
    :find_cover(day) => filling.find_cover(edit pool, day)
    :copy_day(from, to) => copying.copy_day(edit pool, from, to)
  }
}

// Brings in an edited roster, and drops the plans that were for whatever has gone from it.
pub fn with_roster(take pool: Pool, roster: Roster) -> Pool {
  claim if succeeds { is_tidy(result) }
  claim if succeeds { identical(result.roster, roster) }
  claim if succeeds { result.absences.size <= (old pool).absences.size }
  claim if succeeds {
    every journey in result.met_at_home { (old pool).met_at_home.has(journey) }
  }

  // It gives nobody a ride, and those who are still in the pool are out just when they were.
  claim if succeeds {
    every id, ride in result.rides { (old pool).rides.get(id) == ride }
  }

  claim if succeeds {
    every outage: Outage {
      result.outages.get(outage)
        == if outages.is_in_roster(roster, outage.who) {
          (old pool).outages.get(outage)
        } else {
          none
        }
    }
  }

  for id, ride in copy pool.rides {
    has_crew = roster.drivers.has(ride.driver) and roster.cars.has(ride.car)
    if not has_crew or not outings.has_leg(roster, ride.leg) { pool.remove_ride(id) }
  }

  pool.set_roster(roster)
  pool.absences.retain(absence => is_expected(roster, absence))
  pool.outages.retain((outage, _) => outages.is_in_roster(roster, outage.who))

  tidying.tidy(edit pool)
  tidying.drop_stale_loans(edit pool)
  pool
}

// Whether the child would otherwise be going.
fn is_expected(roster: Roster, absence: Absence) -> Bool {
  activity = roster.activities.get(absence.activity) else return false
  activity.days.has(absence.day) and activity.children.has(absence.child)
}

fn meet_at_home(edit pool: Pool, journey: Journey) {
  if not empty_house.finds_nobody_home(pool, journey) { fail Refusal.gone }
  pool.met_at_home.push_unique(journey)
}

// A child can only drop out on the way there. Once they've been taken, they have to be collected.
fn keep_back(edit pool: Pool, journey: Journey) {
  if trips.find(pool, journey)?.along_with is not none { return pool.set_way(journey, :stays_home) }
  if journey.leg.direction == :back or not is_expected(pool.roster, journey.absence()) {
    fail Refusal.gone
  }

  pool.absences.push_unique(journey.absence())
}

// Its rides are then for nobody, so they go too.
fn call_off(edit pool: Pool, day: Day, activity: ActivityId) {
  for child in pool.roster.children.keys() {
    absence = Absence { day, activity, child }
    if is_expected(pool.roster, absence) { pool.absences.push_unique(absence) }
  }
}

// Each is out once a day at most, so new times take the place of the old.
fn mark_out(edit pool: Pool, outage: Outage, span: Span) {
  if not outages.is_in_roster(pool.roster, outage.who) { fail Refusal.gone }
  pool.outages[outage] = span
}
