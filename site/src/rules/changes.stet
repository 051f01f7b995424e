// Everything that a parent can do to the week's plan.
import ./copying
import ./flags/empty_house
import ./outages
import ./outings
import ./pool { Absence, Journey, Leg, Loan, Outage, Pool, Refusal, Ride, RideId }
import ./roster { ActivityId, CarId, DriverId, Roster }
import ./seating { keeps_the_plan, lend, send }
import ./tidying { has_same_outings, is_tidy }
import ./trips { Trip }
import ./turns
import ./visits
import ./week { Day, Span }

pub type Change =
  | add_driver(leg: Leg, driver: DriverId)
  | swap_driver(ride: RideId, driver: DriverId)
  | swap_car(ride: RideId, car: CarId)
  | remove_ride(ride: RideId)
  | seat(journey: Journey, ride: RideId)
  | own_parent(journey: Journey)
  | not_going(journey: Journey)
  | going_after_all(journey: Journey)
  | start_over(journey: Journey)
  | someone_home(journey: Journey)
  | nobody_home(journey: Journey)
  | lend(journey: Journey, loan: Loan?)
  | fill_car(ride: RideId)
  | fill_day(day: Day)
  | call_off(day: Day, activity: ActivityId)
  | put_back_on(day: Day, activity: ActivityId)
  | mark_out(outage: Outage, span: Span)
  | back_in(outage: Outage)
  | find_cover(day: Day)
  | copy_day(from: Day, to: Day)

// Each ride has the driver that it had, or else one who isn't out, and likewise for its car.
spec fn gives_no_ride_while_out(before: Pool, after: Pool) -> Bool {
  every id, ride in after.rides {
    was = before.rides.get(id)
    had_driver = was?.leg == ride.leg and was?.driver == ride.driver
    had_car = was?.leg == ride.leg and was?.car == ride.car
    (had_driver or not outages.misses_a_minute(after, :driver(ride.driver), ride.leg))
      and (had_car or not outages.misses_a_minute(after, :car(ride.car), ride.leg))
  }
}

spec fn is_for_one_day(change: Change, day: Day) -> Bool {
  match change {
    :mark_out(outage, _) | :back_in(outage) => outage.day == day
    :find_cover(planned) | :copy_day(_, planned) => planned == day
    else => false
  }
}

// Returns a new pool, so a change that's refused partway leaves nothing half done.
pub fn apply(take pool: Pool, change: Change) -> Pool {
  claim if succeeds { is_tidy(result) }
  claim if succeeds { gives_no_ride_while_out(old pool, result) }

  // A copy undoes no plan, on any day.
  claim if succeeds and change is :copy_day(_, _) and is_tidy(old pool) {
    keeps_the_plan(old pool, result)
  }

  // It leaves nothing to copy, and with nothing to copy it changes nothing. So a second is
  // harmless.
  claim if succeeds and change is :copy_day(from, to) and is_tidy(old pool) {
    copying.is_all_copied(result, from, to)
  }

  claim if change is :copy_day(from, to)
      and is_tidy(old pool)
      and copying.is_all_copied(old pool, from, to) {
    succeeds and has_same_outings(result, old pool) and identical(result.ways, (old pool).ways)
  }

  // Who's out on one day, and the rides that it's given by cover or by a copy, make no difference
  // to another.
  claim if succeeds and visits.has_no_rides_for_nobody(old pool) {
    every day: Day {
      every other: Day {
        if is_for_one_day(change, day) and other != day { turns.agree_on(old pool, result, other) }
      }
    }
  }

  // Nobody is taken to be home unless a parent has said so, for that very trip.
  claim if succeeds {
    every journey in result.met_at_home {
      (old pool).met_at_home.has(journey) or change == :someone_home(journey)
    }
  }

  make(edit pool, change)
  tidying.tidy(edit pool)
  pool
}

fn make(edit pool: Pool, change: Change) {
  claim if succeeds { gives_no_ride_while_out(old pool, pool) }
  claim identical(pool.roster, old pool.roster)
  claim if succeeds and change is :copy_day(_, _) { keeps_the_plan(old pool, pool) }
  claim if succeeds and change is :copy_day(from, to) {
    copying.is_all_copied(pool, from, to) and (not is_tidy(old pool) or is_tidy(pool))
  }

  claim if change is :copy_day(from, to) and copying.is_all_copied(old pool, from, to) {
    succeeds and identical(pool, old pool)
  }

  claim if succeeds {
    every day: Day {
      if is_for_one_day(change, day) {
        identical(pool.absences, old pool.absences)
          and every other: Day { other == day or turns.agree_on(old pool, pool, other) }
      }
    }
  }

  claim if succeeds {
    every journey in pool.met_at_home {
      (old pool).met_at_home.has(journey) or change == :someone_home(journey)
    }
  }

  match change {
    :add_driver(leg, driver) => add_driver(edit pool, leg, driver)
    :swap_driver(ride, driver) => swap_driver(edit pool, ride, driver)
    :swap_car(ride, car) => swap_car(edit pool, ride, car)
    :remove_ride(ride) => pool.remove_ride(ride)
    :seat(journey, ride) => send(edit pool, journey, :seat(ride, none))
    :own_parent(journey) => send(edit pool, journey, :own_parent(none))
    :not_going(journey) => keep_back(edit pool, journey)
    :going_after_all(journey) => pool.absences.retain(it => it != journey.absence())
    :start_over(journey) => pool.clear_way(journey)
    :someone_home(journey) => meet_at_home(edit pool, journey)
    :nobody_home(journey) => pool.met_at_home.retain(it => it != journey)
    :lend(journey, loan) => lend(edit pool, journey, loan)
    :fill_car(ride) => fill_car(edit pool, ride)
    :fill_day(day) => fill_legs(edit pool, outings.legs(pool.roster, day))
    :call_off(day, activity) => call_off(edit pool, day, activity)
    :put_back_on(day, activity) =>
      pool.absences.retain(it => it.day != day or it.activity != activity)
    :mark_out(outage, span) => mark_out(edit pool, outage, span)
    :back_in(outage) => pool.outages.retain((other, _) => other != outage)
    :find_cover(day) => find_cover(edit pool, day)
    :copy_day(from, to) => copying.copy_day(edit pool, from, to)
  }
}

// Brings in an edited roster, and drops the plans that were for whatever has gone from it.
pub fn with_roster(take pool: Pool, roster: Roster) -> Pool {
  claim if succeeds { is_tidy(result) }
  claim if succeeds { identical(result.roster, roster) }
  claim if succeeds { result.absences.size <= (old pool).absences.size }
  claim if succeeds {
    every journey in result.met_at_home { (old pool).met_at_home.has(journey) }
  }

  // It gives nobody a ride, and those who are still in the pool are out just when they were.
  claim if succeeds {
    every id, ride in result.rides { (old pool).rides.get(id) == ride }
  }

  claim if succeeds {
    every outage: Outage {
      result.outages.get(outage)
        == if outages.is_in_roster(roster, outage.who) {
          (old pool).outages.get(outage)
        } else {
          none
        }
    }
  }

  for id, ride in copy pool.rides {
    has_crew = roster.drivers.has(ride.driver) and roster.cars.has(ride.car)
    if not has_crew or not outings.has_leg(roster, ride.leg) { pool.remove_ride(id) }
  }

  pool.set_roster(roster)
  pool.absences.retain(absence => is_expected(roster, absence))
  pool.outages.retain((outage, _) => outages.is_in_roster(roster, outage.who))

  tidying.tidy(edit pool)
  tidying.drop_stale_loans(edit pool)
  pool
}

// Whether the child would otherwise be going.
fn is_expected(roster: Roster, absence: Absence) -> Bool {
  activity = roster.activities.get(absence.activity) else return false
  activity.days.has(absence.day) and activity.children.has(absence.child)
}

fn ride_at(pool: Pool, id: RideId) -> Ride { pool.rides.get(id) else fail Refusal.gone }

fn car_for(pool: Pool, driver: DriverId, leg: Leg, replacing: RideId?) -> CarId {
  if not pool.roster.drivers.has(driver) or not outings.has_leg(pool.roster, leg) {
    fail Refusal.gone
  }

  :ready(car) =
    turns.standing(pool, driver, leg, replacing: replacing) else fail Refusal.cannot_drive
  car
}

// Every ride stays as it was. Any new one is on one of these legs, and its driver and car can go.
spec fn only_adds_rides(before: Pool, after: Pool, legs: [Leg]) -> Bool {
  (every id, ride in before.rides { after.rides.get(id) == ride })
    and every id, ride in after.rides {
      before.rides.has(id) or (legs.has(ride.leg) and can_go(before, ride))
    }
}

spec fn can_go(pool: Pool, ride: Ride) -> Bool {
  not outages.lacks_driver_or_car(pool, ride)
    and turns.has_the_time(pool.roster, ride.driver, ride.leg)
}

fn add_driver(edit pool: Pool, leg: Leg, driver: DriverId) {
  claim if succeeds { only_adds_rides(old pool, pool, [leg]) }

  car = car_for(pool, driver, leg, none)
  id = pool.add_ride(Ride { leg, driver, car })
  seat_own_children(edit pool, id)
}

fn swap_driver(edit pool: Pool, id: RideId, driver: DriverId) {
  claim if succeeds { gives_no_ride_while_out(old pool, pool) }

  ride = ride_at(pool, id)
  car = car_for(pool, driver, ride.leg, id)
  for trip in trips.on_leg(pool, ride.leg) {
    if trip.along_with == ride.driver { pool.clear_way(trip.journey) }
  }

  pool.hand_over(id, driver, car)
  seat_own_children(edit pool, id)
}

fn swap_car(edit pool: Pool, id: RideId, car: CarId) {
  claim if succeeds { gives_no_ride_while_out(old pool, pool) }

  ride = ride_at(pool, id)
  if not turns.spare_cars(pool, ride.driver, ride.leg, id).has(car) { fail Refusal.cannot_drive }
  pool.hand_over(id, ride.driver, car)
}

fn meet_at_home(edit pool: Pool, journey: Journey) {
  if not empty_house.finds_nobody_home(pool, journey) { fail Refusal.gone }
  pool.met_at_home.push_unique(journey)
}

// A child can only drop out on the way there. Once they've been taken, they have to be collected.
fn keep_back(edit pool: Pool, journey: Journey) {
  if trips.find(pool, journey)?.along_with is not none { return pool.set_way(journey, :stays_home) }
  if journey.leg.direction == :back or not is_expected(pool.roster, journey.absence()) {
    fail Refusal.gone
  }

  pool.absences.push_unique(journey.absence())
}

// Its rides are then for nobody, so they go too.
fn call_off(edit pool: Pool, day: Day, activity: ActivityId) {
  for child in pool.roster.children.keys() {
    absence = Absence { day, activity, child }
    if is_expected(pool.roster, absence) { pool.absences.push_unique(absence) }
  }
}

// Each is out once a day at most, so new times take the place of the old.
fn mark_out(edit pool: Pool, outage: Outage, span: Span) {
  if not outages.is_in_roster(pool.roster, outage.who) { fail Refusal.gone }
  pool.outages[outage] = span
}

// The cars that a child could move to.
pub fn open_rides(pool: Pool, journey: Journey) -> List<RideId> {
  trip = trips.find(pool, journey) else return []
  current = pool.ways.get(journey)?.ride()
  pool.rides_on(journey.leg).filter(id => {
    id != current and pool.free_seats(id) > 0 and trip.allows(pool, :seat(id, none))
  })
}

spec fn is_of_drivers_family(pool: Pool, id: RideId, trip: Trip) -> Bool {
  ride = pool.rides.get(id) else return false
  driver = pool.roster.drivers.get(ride.driver) else return false
  pool.roster.children.get(trip.journey.child)?.family == driver.family
}

// A child who has to come along goes ahead of the rest, and the driver's own ahead of other
// people's.
spec fn may_go_ahead(pool: Pool, id: RideId, one: Trip, other: Trip) -> Bool {
  if (one.along_with is none) != (other.along_with is none) { return other.along_with is none }
  is_of_drivers_family(pool, id, one) or not is_of_drivers_family(pool, id, other)
}

// Those who are waiting and may use this car. A child who has to come along is first.
pub fn line_for(pool: Pool, id: RideId) -> List<Trip> {
  claim every later in 0..result.size {
    every earlier in 0..later { may_go_ahead(pool, id, result[earlier], result[later]) }
  }

  leg = pool.rides.get(id)?.leg else return []
  allowed = trips.waiting(pool, leg).filter(trip => trip.allows(pool, :seat(id, none)))
  ranked =
    allowed.map(trip => (trip, (trip.along_with is none, not is_drivers_own(pool, id, trip))))

  in_order = ranked.sorted_by(((_, rank)) => rank)
  prove every entry in in_order {
    entry.1 == (entry.0.along_with is none, not is_of_drivers_family(pool, id, entry.0))
  }

  in_order.map(((trip, _)) => trip)
}

fn is_drivers_own(pool: Pool, id: RideId, trip: Trip) -> Bool {
  pool.roster.children[trip.journey.child].family
    == pool.roster.drivers[pool.rides[id].driver].family
}

fn seat_own_children(edit pool: Pool, id: RideId) {
  own = line_for(pool, id).filter(trip => is_drivers_own(pool, id, trip))
  seat_those_who_fit(edit pool, id, own)
}

fn fill_car(edit pool: Pool, id: RideId) {
  line = line_for(pool, id)
  seat_those_who_fit(edit pool, id, line)
}

fn seat_those_who_fit(edit pool: Pool, id: RideId, line: [Trip]) {
  for trip in line {
    if pool.free_seats(id) > 0 { send(edit pool, trip.journey, :seat(id, none)) }
  }
}

fn fill_legs(edit pool: Pool, legs: [Leg]) {
  claim if succeeds { only_adds_rides(old pool, pool, legs) }

  for leg in legs { fill_leg(edit pool, leg) }
}

// All the drivers are found before any car is filled, so that each takes their own children.
fn fill_leg(edit pool: Pool, leg: Leg) {
  claim if succeeds { only_adds_rides(old pool, pool, [leg]) }

  planned = pool.rides_on(leg)
  while seats_short(pool, leg) > 0 {
    invariant only_adds_rides(old pool, pool, [leg])

    driver = turns.propose(pool, leg) else break
    add_driver(edit pool, leg, driver)
  }

  for id in usable_rides(pool, leg) { seat_own_children(edit pool, id) }
  for id in usable_rides(pool, leg) { fill_car(edit pool, id) }

  // A driver who turns out to have nobody to take isn't sent, or credited with the drive.
  going = trips.on_leg(pool, leg).filter(trip => trip.along_with is none)
  in_use = going.filter_map(trip => pool.ways.get(trip.journey)?.ride())
  for id in pool.rides_on(leg) {
    invariant only_adds_rides(old pool, pool, [leg])

    if not planned.has(id) and not in_use.has(id) { pool.remove_ride(id) }
  }
}

fn needs_cover(pool: Pool, ride: Ride) -> Bool {
  claim result == not can_go(pool, ride)

  outages.is_grounded(pool, ride) or not turns.is_free(pool, ride.driver, ride.leg)
}

spec fn has_one_to_cover(pool: Pool, leg: Leg) -> Bool {
  any _, ride in pool.rides { ride.leg == leg and not can_go(pool, ride) }
}

// The legs that have a ride whose driver or car is out, or whose driver isn't free.
pub fn legs_to_cover(pool: Pool, day: Day) -> List<Leg> {
  claim every leg in result { leg.day == day and has_one_to_cover(pool, leg) }

  outings.legs(pool.roster, day).filter(leg => {
    pool.rides_on(leg).any(id => needs_cover(pool, pool.rides[id]))
  })
}

// All the rides go before any leg is filled, so that none of them keeps a driver or a car busy.
fn find_cover(edit pool: Pool, day: Day) {
  // Each of the day's rides can then go, and every other ride keeps its driver and its car.
  claim if succeeds {
    every _, ride in pool.rides { ride.leg.day != day or can_go(pool, ride) }
  }

  claim if succeeds {
    every id, ride in old pool.rides {
      if ride.leg.day != day or can_go(old pool, ride) { pool.rides.get(id) == ride }
    }
  }

  // A driver is added only to a leg that lost one.
  claim if succeeds {
    every id, ride in pool.rides {
      (old pool).rides.get(id) == ride
        or (ride.leg.day == day and has_one_to_cover(old pool, ride.leg))
    }
  }

  legs = legs_to_cover(pool, day)
  planned = copy pool.rides
  for id, ride in planned {
    invariant every other, kept in pool.rides {
      (old pool).rides.get(other) == kept
        and (_rest.has(other) or kept.leg.day != day or can_go(old pool, kept))
    }

    invariant every other, kept in old pool.rides {
      if kept.leg.day != day or can_go(old pool, kept) { pool.rides.get(other) == kept }
    }

    if ride.leg.day == day and needs_cover(pool, ride) { pool.remove_ride(id) }
  }

  fill_legs(edit pool, legs)
}

// A ride whose driver or car is out stays, but the board doesn't count on its free seats.
fn usable_rides(pool: Pool, leg: Leg) -> List<RideId> {
  pool.rides_on(leg).filter(id => not outages.is_grounded(pool, pool.rides[id]))
}

// Those who are waiting, but for any who could only come along on a ride that isn't usable.
pub fn to_seat(pool: Pool, leg: Leg) -> List<Trip> {
  drivers = usable_rides(pool, leg).map(id => pool.rides[id].driver)
  trips.waiting(pool, leg).filter(trip => trip.along_with.map(it => drivers.has(it)) else true)
}

// How many more seats a leg needs, for everyone who's waiting to have one.
pub fn seats_short(pool: Pool, leg: Leg) -> Int {
  max(0, to_seat(pool, leg).size - usable_rides(pool, leg).sum(id => pool.free_seats(id)))
}
