// What each move has to do, and to leave alone. Each check takes the pool before it and after it.
import ../changes { Change }
import ../filling
import ../outings
import ../pool { Absence, Journey, Leg, Pool, Ride }
import ../week { Day }
import ./model
import ./model_board
import ./moves { Move, Turn }

// Plays the turns on the legs of some days, and after each one checks the move and the whole pool.
pub fn play_and_check(take pool: Pool, days: [Day], turns: [Turn]) {
  model_board.check(pool)
  for turn in turns {
    leg = turn.leg_in(pool, days) else continue
    before = copy pool
    pool = moves.play(pool, turn.move, leg) catch _ { continue }
    check(before, pool, turn.move, leg)
    model_board.check(pool)
  }
}

fn check(before: Pool, pool: Pool, move: Move, leg: Leg) {
  check_none_out_is_given(before, pool)
  if move is not :someone_home(_) | :nobody_home(_) { check_meetings_kept(before, pool) }
  if move is not :leave_activity(_) | :drop_child(_) | :drop_driver(_) | :edit_roster(_) {
    check_rest_is_kept(before, pool, move, leg)
  }

  if move is :add_driver(_) | :swap_driver(_) | :fill_car | :fill_day | :find_cover {
    check_own_first(before, pool)
  }

  match move {
    :not_going(_) | :put_back_on | :leave_activity(_) | :drop_child(_) =>
      check_rides_kept(before, pool)
    :fill_day => check_filled(before, pool, leg.day)
    :find_cover => check_covered(before, pool, leg.day)
    :copy_day(from) => check_copied(before, pool, from, leg.day)
    :change_day(_, _, _) | :back_to_usual => check_day_changed(before, pool, leg.day)
    else => {}
  }
}

// Whatever the change was, it gave no ride to a driver or a car that's out.
pub fn check_none_out_is_given(before: Pool, pool: Pool) {
  for id, ride in pool.rides {
    was = before.rides.get(id)
    expect was?.driver == ride.driver or not model.is_out_for(pool, :driver(ride.driver), ride.leg)
    expect was?.car == ride.car or not model.is_out_for(pool, :car(ride.car), ride.leg)
  }
}

// Only being told so puts someone at home, or takes them away while the child still has that trip.
fn check_meetings_kept(before: Pool, pool: Pool) {
  kept = model.week_trips(pool).filter(trip => trip.along_with is none).map(trip => trip.journey)
  expect pool.met_at_home == before.met_at_home.filter(journey => kept.has(journey))
}

// A change to the plan leaves other days' seats alone, and other outings' rides and absences.
// Only filling in a day, copying one or finding cover may add rides to several outings.
fn check_rest_is_kept(before: Pool, pool: Pool, move: Move, leg: Leg) {
  expect pool.ways.filter((it, _) => it.leg.day != leg.day)
    == before.ways.filter((it, _) => it.leg.day != leg.day)
  if move is :fill_day | :copy_day(_) {
    expect pool.absences == before.absences
    expect pool.rides.filter((id, it) => before.rides.has(id) or it.leg.day != leg.day)
      == before.rides
  } else if move == :find_cover {
    expect pool.absences == before.absences
  } else {
    expect other_outings(pool, leg) == other_outings(before, leg)
  }
}

fn other_outings(pool: Pool, leg: Leg) -> (List<Ride>, List<Absence>) {
  rides = pool.rides.values().filter(it => it.leg.day != leg.day or it.leg.activity != leg.activity)
  (rides, pool.absences.filter(it => it.day != leg.day or it.activity != leg.activity))
}

// When the board fills a car, none of the driver's own children is passed over for another child.
fn check_own_first(before: Pool, pool: Pool) {
  waited = model.week_trips(pool).filter(trip => not before.ways.has(trip.journey))
  for id, ride in pool.rides {
    family = pool.roster.drivers[ride.driver].family
    line = waited.filter(
      it => it.journey.leg == ride.leg and (it.along_with else ride.driver) == ride.driver
    )
    own = line.filter(trip => pool.roster.children[trip.journey.child].family == family)
    seated = line.filter(trip => pool.ways.get(trip.journey)?.ride() == id)
    is_new_driver = before.rides.get(id)?.driver != ride.driver
    for trip in own {
      taken_by =
        model.ride_taken(pool, trip.journey).map(it => pool.roster.drivers[it.driver].family)
      if taken_by == family or (seated.is_empty() and not is_new_driver) { continue }
      expect pool.riders(id).size == pool.roster.cars[ride.car].seats
        and seated.all(it => own.has(it))
    }
  }
}

// A change to who's going takes away the rides that are for nobody, and no others.
fn check_rides_kept(before: Pool, pool: Pool) {
  expect pool.rides == before.rides.filter((_, ride) => not model.is_unattended(pool, ride.leg))
}

// Each car that's added by filling in a day takes somebody who's going there, and nobody is left
// waiting beside a free seat that they could have. A ride whose driver or car is out isn't used.
pub fn check_filled(before: Pool, pool: Pool, day: Day) {
  check_legs_filled(before, pool, model.legs(pool, day))
}

fn check_legs_filled(before: Pool, pool: Pool, legs: [Leg]) {
  needed = model.week_trips(pool).filter(trip => legs.has(trip.journey.leg))
  for id, ride in pool.rides {
    aboard = needed.filter(trip => pool.ways.get(trip.journey)?.ride() == id)
    expect before.rides.has(id) or aboard.any(trip => trip.along_with is none)
    if model.is_grounded(pool, ride) {
      expect pool.riders(id) == before.riders(id)
      continue
    }

    if aboard.size == pool.roster.cars[ride.car].seats { continue }
    for trip in needed.filter(it => it.journey.leg == ride.leg) {
      expect pool.ways.has(trip.journey) or (trip.along_with else ride.driver) != ride.driver
    }
  }
}

// Finding cover removes just the rides that can't go, and plans only the legs that they were on.
pub fn check_covered(before: Pool, pool: Pool, day: Day) {
  lost = before.rides.filter((_, ride) => {
    ride.leg.day == day and (model.is_grounded(before, ride) or not model.is_free(before, ride))
  })

  legs = lost.values().map(ride => ride.leg)
  expect Set.of(filling.legs_to_cover(before, day)) == Set.of(legs)
  expect filling.legs_to_cover(pool, day).is_empty()
  expect pool.rides.filter((id, it) => before.rides.has(id) or not legs.has(it.leg))
    == before.rides.filter((id, _) => not lost.has(id))
  for journey, way in before.ways {
    if way is :seat(id, _) and not lost.has(id) { expect pool.ways.get(journey)?.ride() == id }
    if way is :own_parent(_) { expect pool.ways.get(journey) is some(:own_parent(_)) }
  }

  expect pool.ways.all((journey, _) => before.ways.has(journey) or legs.has(journey.leg))
  check_legs_filled(before, pool, legs)
}

// A copy keeps all that was planned, and a second one finds nothing to do.
pub fn check_copied(before: Pool, pool: Pool, from: Day, to: Day) {
  expect pool == copied_by_hand(before, from, to)
  expect before.rides.all((id, ride) => pool.rides.get(id) == ride)
  for journey, way in before.ways {
    now = pool.ways[journey]
    expect now == way or (way.loan() is none and now.with_loan(none) == way)
  }

  expect changes.apply(pool, :copy_day(from, to)) == pool
}

// Sets a day up as a parent would, one tap at a time. The board refuses a tap for a trip that the
// child doesn't make, or can't make in that way.
fn copied_by_hand(before: Pool, from: Day, to: Day) -> Pool {
  var pool = copy before
  to_plan = model.week_trips(before).filter(trip => not before.ways.has(trip.journey))
  for leg in model.legs(before, to) {
    if before.rides.any((_, ride) => ride.leg == leg) { continue }
    source = Leg { ..leg, day: from }
    going = to_plan.filter(trip => trip.journey.leg == leg and trip.along_with is none)
    wanted = going.map(trip => model.ride_taken(before, Journey { ..trip.journey, leg: source }))
    for _, ride in before.rides {
      if wanted.has(ride) and not model.is_grounded(before, Ride { ..ride, leg }) {
        _ = pool.add_ride(Ride { ..ride, leg })
      }
    }

    for planned, way in before.ways {
      journey = Journey { ..planned, leg }
      if planned.leg != source or way == :stays_home or before.ways.has(journey) { continue }
      tap: Change = if model.ride_taken(before, planned) is some(ride) {
        same = pool.rides.filter((_, it) => it == Ride { ..ride, leg }).keys()
        :seat(journey, same.first() else continue)
      } else {
        :own_parent(journey)
      }

      pool = changes.apply(pool, tap) catch _ { continue }
    }
  }

  pool
}

// Changing a day keeps every ride and each seat that's still needed, and other days' trips and
// times.
fn check_day_changed(before: Pool, pool: Pool, day: Day) {
  (was, now) = (model.week_trips(before), model.week_trips(pool))
  expect pool.rides == before.rides
  expect pool.ways == before.ways.filter((journey, _) => {
    trip = now.first_where(it => it.journey == journey) else return false
    trip.allows(before, before.ways[journey])
  })

  expect now.filter(it => it.journey.leg.day != day) == was.filter(it => it.journey.leg.day != day)
  for leg in Day.all.filter(it => it != day).flat_map(it => outings.legs(before.roster, it)) {
    expect outings.on_the_road(pool.roster, leg) == outings.on_the_road(before.roster, leg)
  }
}
