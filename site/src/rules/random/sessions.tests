// Makes changes at random, and after each one compares the rules with plain models of them.
import ../boosters
import ../changes { Change }
import ../entries
import ../filling
import ../fixture { ash, baby, ben, birch, cal, cat, cedar, hours, small_pool, small_roster, wagon }
import ./model
import ./model_board
import ../outings
import ../pool { Absence, DriverOrCar, Journey, Leg, Loan, Outage, Pool, Ride }
import ../roster {
  Activity, ActivityId, Booster, BoosterId, Car, CarId, ChildId, DriverId, FamilyId, Roster, Spot,
  TimeAndPlace,
}
import ../week { Day, Span }

// The fixture has up to four of each thing, numbered from 1.
type Number = Int where 1 <= it <= 4
type Position = Int where 0 <= it < 24
type BoosterNumber = Int where 0 <= it < 3

type Move =
  | add_driver
  | swap_driver
  | swap_car
  | remove_ride
  | seat
  | own_parent
  | not_going
  | going_after_all
  | start_over
  | lend
  | leave_in_car
  | fetch
  | fetch_from_where_it_is
  | take_back
  | fill_car
  | fill_day
  | call_off
  | put_back_on
  | change_day
  | back_to_usual
  | driver_out
  | car_out
  | back_in
  | find_cover
  | copy_day
  | edit_roster(Edit)

type Edit =
  | seats
  | later
  | busier
  | outgrow
  | join
  | comes_with
  | drop_driver
  | drop_car
  | drop_child
  | drop_booster
  | drop_activity
  | drop_family

data Turn { move: Move, number: Number, position: Position, booster: BoosterNumber }

const days: List<Day> = [:tuesday, :wednesday, :thursday]

// Three children need boosters, and the Birches have none, so Ben always borrows. The Cedars keep
// a spare in their car, the Ashes have two cars, and both Cedar children come along with Cat. The
// baby gets home from playgroup just as school ends.
fn borrowing_roster() -> Roster {
  var people = small_roster()
  people.children[ben].needs_booster = true
  people.children[baby].needs_booster = true
  people.children[cal].comes_with = cat
  people.cars[CarId(4)] = Car { name: "mini", family: ash, seats: 2 }
  people.boosters[BoosterId(2)] = Booster {
    name: "blue booster",
    family: cedar,
    starts_at: :home(cedar),
  }

  people.boosters[BoosterId(3)] = Booster {
    name: "spare booster",
    family: cedar,
    starts_at: :car(wagon),
  }

  people.activities[ActivityId(5)] = Activity {
    name: "Playgroup",
    place: "Town Hall",
    days: [:wednesday],
    span: hours(825, 1450),
    drive: 10,
    children: [baby],
  }

  people
}

fn all_legs(pool: Pool) -> List<Leg> { days.flat_map(day => outings.legs(pool.roster, day)) }

fn one_of<T: Copy + Owned>(items: [T], number: Int) -> T? { items.get(number % max(1, items.size)) }

fn booster_of(people: Roster, turn: Turn) -> BoosterId {
  one_of(people.boosters.keys(), turn.booster) else BoosterId(1)
}

fn play(pool: Pool, turn: Turn) -> Pool {
  leg = one_of(all_legs(pool), turn.position) else return pool
  journey = Journey { leg, child: ChildId(turn.number) }
  small = pool.roster.children.filter((_, child) => child.needs_booster).keys()
  with_booster = Journey { leg, child: one_of(small, turn.number) else journey.child }
  booster = booster_of(pool.roster, turn)
  ride = pool.rides_on(leg).last()
  change: Change = match turn.move {
    :add_driver => :add_driver(leg, DriverId(turn.number))
    :swap_driver => :swap_driver(ride else return pool, DriverId(turn.number))
    :swap_car => :swap_car(ride else return pool, CarId(turn.number))
    :remove_ride => :remove_ride(ride else return pool)
    :seat => :seat(journey, ride else return pool)
    :own_parent => :own_parent(journey)
    :not_going => :not_going(journey)
    :going_after_all => :going_after_all(journey)
    :start_over => :start_over(journey)
    :lend => :lend(with_booster, Loan { booster })
    :leave_in_car => :lend(with_booster, Loan { booster, stays_in_car: true })
    :fetch => :lend(with_booster, Loan { booster, fetched_from: :car(CarId(turn.number)) })
    :fetch_from_where_it_is => {
      loan = pool.ways.get(with_booster)?.loan() else return pool
      :lend(with_booster, Loan {
        ..loan,
        fetched_from: boosters.step_for(pool, with_booster)?.found_at,
      })
    }
    :take_back => :lend(with_booster, none)
    :fill_car => :fill_car(ride else return pool)
    :fill_day => :fill_day(leg.day)
    :call_off => :call_off(leg.day, leg.activity)
    :put_back_on => :put_back_on(leg.day, leg.activity)
    :driver_out =>
      out_around(pool, :driver(DriverId(turn.number)), leg, turn.position + turn.booster)
    :car_out => out_around(pool, :car(CarId(turn.number)), leg, turn.position + turn.booster)
    :back_in => :back_in(one_of(pool.outages.keys(), turn.number) else return pool)
    :find_cover => :find_cover(leg.day)
    :copy_day => :copy_day(days[turn.booster], leg.day)
    :change_day => return changes.with_roster(pool, with_day_changed(pool.roster, leg, turn))
    :back_to_usual =>
      return changes.with_roster(pool, entries.back_to_usual(pool.roster, leg.day, leg.activity))
    :edit_roster(how) => return changes.with_roster(pool, edited(pool.roster, how, turn))
  }

  changes.apply(pool, change)
}

// Marks someone as out all day, or for a time that just touches a leg or just misses it.
pub fn out_around(pool: Pool, who: DriverOrCar, leg: Leg, choice: Int) -> Change {
  (first, last) = model.driving_time(pool, leg)
  spans = [
    week.all_day,
    Span { from: first - 30, to: first },
    Span { from: first - 30, to: first - 1 },
    Span { from: last, to: last + 30 },
    Span { from: last + 1, to: last + 30 },
  ]
  :mark_out(Outage { day: leg.day, who }, spans[choice % spans.size])
}

// Moves an activity by up to three hours, so that children start or stop going straight on.
fn with_day_changed(people: Roster, leg: Leg, turn: Turn) -> Roster {
  activity = people.activities[leg.activity]
  shift = [-180, -20, 0, 25][turn.number - 1]
  held = TimeAndPlace {
    place: ["Elm School", "Town Park", "Museum"][turn.booster],
    span: Span { from: activity.span.from + shift, to: activity.span.to + shift },
    drive: 5 + turn.position,
  }

  opened = entries.Entry.one_day(leg.day, leg.activity, activity.time_and_place(leg.day))
  entries.save_form(people, opened, :one_day(leg.day, leg.activity, held))
}

fn edited(take people: Roster, how: Edit, turn: Turn) -> Roster {
  number = turn.number
  match how {
    :seats => if edit people.cars.get(CarId(number)) is some(car) {
      car.seats = turn.position % 4 + 1
    }
    :later => if edit people.activities.get(ActivityId(number)) is some(activity) {
      activity.span.from = min(activity.span.from + turn.position, activity.span.to - 1)
    }
    :busier => if edit people.drivers.get(DriverId(number)) is some(driver) {
      driver.free_times[0].span.to = 15 * 60 + turn.position
    }
    :outgrow => if edit people.children.get(ChildId(number)) is some(child) {
      child.needs_booster = false
    }
    :join => if edit people.activities.get(ActivityId(number)) is some(activity) {
      activity.children = people.children.keys()
    }
    :comes_with => if edit people.children.get(ChildId(number)) is some(child) {
      child.comes_with = people.drivers.filter((_, it) => it.family == child.family).keys().first()
    }
    :drop_driver => people.remove_driver(DriverId(number))
    :drop_car => people.remove_car(CarId(number))
    :drop_child => people.remove_child(ChildId(number))
    :drop_booster => people.remove_booster(booster_of(people, turn))
    :drop_activity => people.remove_activity(ActivityId(number))
    :drop_family => people.remove_family(FamilyId(number))
  }

  people
}

// Whatever the change was, it gave no ride to a driver or a car that's out.
pub fn check_none_out_is_given(before: Pool, pool: Pool) {
  for id, ride in pool.rides {
    was = before.rides.get(id)
    expect was?.driver == ride.driver or not model.is_out_for(pool, :driver(ride.driver), ride.leg)
    expect was?.car == ride.car or not model.is_out_for(pool, :car(ride.car), ride.leg)
  }
}

// When the board fills a car, none of the driver's own children is passed over for another child.
fn check_own_first(before: Pool, pool: Pool) {
  waited = model.week_trips(pool).filter(trip => not before.ways.has(trip.journey))
  for id, ride in pool.rides {
    family = pool.roster.drivers[ride.driver].family
    line = waited.filter(
      it => it.journey.leg == ride.leg and (it.along_with else ride.driver) == ride.driver
    )
    own = line.filter(trip => pool.roster.children[trip.journey.child].family == family)
    seated = line.filter(trip => pool.ways.get(trip.journey)?.ride() == id)
    is_new_driver = before.rides.get(id)?.driver != ride.driver
    for trip in own {
      taken_by =
        model.ride_taken(pool, trip.journey).map(it => pool.roster.drivers[it.driver].family)
      if taken_by == family or (seated.is_empty() and not is_new_driver) { continue }
      expect pool.riders(id).size == pool.roster.cars[ride.car].seats
        and seated.all(it => own.has(it))
    }
  }
}

// Each car that's added by filling in a day takes somebody who's going there, and nobody is left
// waiting beside a free seat that they could have. A ride whose driver or car is out isn't used.
pub fn check_filled(before: Pool, pool: Pool, day: Day) {
  check_legs_filled(before, pool, model.legs(pool, day))
}

fn check_legs_filled(before: Pool, pool: Pool, legs: [Leg]) {
  needed = model.week_trips(pool).filter(trip => legs.has(trip.journey.leg))
  for id, ride in pool.rides {
    aboard = needed.filter(trip => pool.ways.get(trip.journey)?.ride() == id)
    expect before.rides.has(id) or aboard.any(trip => trip.along_with is none)
    if model.is_grounded(pool, ride) {
      expect pool.riders(id) == before.riders(id)
      continue
    }

    if aboard.size == pool.roster.cars[ride.car].seats { continue }
    for trip in needed.filter(it => it.journey.leg == ride.leg) {
      expect pool.ways.has(trip.journey) or (trip.along_with else ride.driver) != ride.driver
    }
  }
}

// Finding cover removes just the rides that can't go, and plans only the legs that they were on.
pub fn check_covered(before: Pool, pool: Pool, day: Day) {
  lost = before.rides.filter((_, ride) => {
    ride.leg.day == day and (model.is_grounded(before, ride) or not model.is_free(before, ride))
  })

  legs = lost.values().map(ride => ride.leg)
  expect Set.of(filling.legs_to_cover(before, day)) == Set.of(legs)
  expect filling.legs_to_cover(pool, day).is_empty()
  expect pool.rides.filter((id, it) => before.rides.has(id) or not legs.has(it.leg))
    == before.rides.filter((id, _) => not lost.has(id))
  for journey, way in before.ways {
    if way is :seat(id, _) and not lost.has(id) { expect pool.ways.get(journey)?.ride() == id }
    if way is :own_parent(_) { expect pool.ways.get(journey) is some(:own_parent(_)) }
  }

  expect pool.ways.all((journey, _) => before.ways.has(journey) or legs.has(journey.leg))
  check_legs_filled(before, pool, legs)
}

// Sets a day up as a parent would, one tap at a time. The board refuses a tap for a trip that the
// child doesn't make, or can't make in that way.
fn copied_by_hand(before: Pool, from: Day, to: Day) -> Pool {
  var pool = copy before
  to_plan = model.week_trips(before).filter(trip => not before.ways.has(trip.journey))
  for leg in model.legs(before, to) {
    if before.rides.any((_, ride) => ride.leg == leg) { continue }
    source = Leg { ..leg, day: from }
    going = to_plan.filter(trip => trip.journey.leg == leg and trip.along_with is none)
    wanted = going.map(trip => model.ride_taken(before, Journey { ..trip.journey, leg: source }))
    for _, ride in before.rides {
      if wanted.has(ride) and not model.is_grounded(before, Ride { ..ride, leg }) {
        _ = pool.add_ride(Ride { ..ride, leg })
      }
    }

    for planned, way in before.ways {
      journey = Journey { ..planned, leg }
      if planned.leg != source or way == :stays_home or before.ways.has(journey) { continue }
      tap: Change = if model.ride_taken(before, planned) is some(ride) {
        same = pool.rides.filter((_, it) => it == Ride { ..ride, leg }).keys()
        :seat(journey, same.first() else continue)
      } else {
        :own_parent(journey)
      }

      pool = changes.apply(pool, tap) catch _ { continue }
    }
  }

  pool
}

// A copy keeps all that was planned, and a second one finds nothing to do.
fn check_copied(before: Pool, pool: Pool, from: Day, to: Day) {
  expect pool == copied_by_hand(before, from, to)
  expect before.rides.all((id, ride) => pool.rides.get(id) == ride)
  for journey, way in before.ways {
    now = pool.ways[journey]
    expect now == way or (way.loan() is none and now.with_loan(none) == way)
  }

  expect changes.apply(pool, :copy_day(from, to)) == pool
}

// A change to the plan leaves other days' seats alone, and other outings' rides and absences.
// Only filling in a day, copying one or finding cover may add rides to several outings.
fn check_rest_is_kept(before: Pool, pool: Pool, move: Move, leg: Leg) {
  expect pool.ways.filter((it, _) => it.leg.day != leg.day)
    == before.ways.filter((it, _) => it.leg.day != leg.day)
  if move is :fill_day | :copy_day {
    expect pool.absences == before.absences
    expect pool.rides.filter((id, it) => before.rides.has(id) or it.leg.day != leg.day)
      == before.rides
  } else if move == :find_cover {
    expect pool.absences == before.absences
    check_covered(before, pool, leg.day)
  } else {
    expect other_outings(pool, leg) == other_outings(before, leg)
  }
}

fn other_outings(pool: Pool, leg: Leg) -> (List<Ride>, List<Absence>) {
  rides = pool.rides.values().filter(it => it.leg.day != leg.day or it.leg.activity != leg.activity)
  (rides, pool.absences.filter(it => it.day != leg.day or it.activity != leg.activity))
}

// Changing a day keeps every ride and each seat that's still needed, and other days' trips and
// times.
fn check_day_changed(before: Pool, pool: Pool, day: Day) {
  (was, now) = (model.week_trips(before), model.week_trips(pool))
  expect pool.rides == before.rides
  expect pool.ways == before.ways.filter((journey, _) => {
    trip = now.first_where(it => it.journey == journey) else return false
    trip.allows(before, before.ways[journey])
  })

  expect now.filter(it => it.journey.leg.day != day) == was.filter(it => it.journey.leg.day != day)
  for leg in all_legs(before).filter(it => it.day != day) {
    expect outings.on_the_road(pool.roster, leg) == outings.on_the_road(before.roster, leg)
  }
}

fn run_session(people: Roster, turns: [Turn]) {
  var pool = changes.with_roster(small_pool(), people)
  for day in days { pool = changes.apply(pool, :fill_day(day)) }
  model_board.check(pool)
  for turn in turns {
    before = copy pool
    pool = play(pool, turn) catch _ { continue }
    if turn.move is not :edit_roster(_) and one_of(all_legs(before), turn.position) is some(leg) {
      check_rest_is_kept(before, pool, turn.move, leg)
      if turn.move == :fill_day { check_filled(before, pool, leg.day) }
      if turn.move == :copy_day { check_copied(before, pool, days[turn.booster], leg.day) }
      if turn.move is :change_day | :back_to_usual { check_day_changed(before, pool, leg.day) }
    }

    if turn.move is :add_driver | :swap_driver | :fill_car | :fill_day | :find_cover {
      check_own_first(before, pool)
    }

    check_none_out_is_given(before, pool)
    model_board.check(pool)
  }
}

test "the rules hold after any run of changes" (turns: List<Turn>) {
  set_time_limit(2m)
  run_session(small_roster(), turns)
}

test "the rules hold while families borrow each other's boosters" (turns: List<Turn>) {
  set_time_limit(2m)
  run_session(borrowing_roster(), turns)
}

test "the borrowing pool does lend a booster to another family" {
  pool = changes.apply(changes.with_roster(small_pool(), borrowing_roster()), :fill_day(:tuesday))
  carried = model.carries(pool, model.week_trips(pool), BoosterId(3))
  expect carried.any(it => it.journey.child == ben)
}

type FamilyNumber = Int where 1 <= it <= 3

test "a day is filled well, whoever's children and cars they are" (
  families: [FamilyNumber; 3],
  seats: [Number; 3],
  earlier_drives: [Number; 4],
) {
  var people = small_roster()
  for i, family in families { people.children[ChildId(i + 1)].family = FamilyId(family) }
  for i, count in seats { people.cars[CarId(i + 1)].seats = count }
  for i, count in earlier_drives { people.drivers[DriverId(i + 1)].earlier_drives = count }
  empty = changes.with_roster(small_pool(), people)
  check_filled(empty, changes.apply(empty, :fill_day(:tuesday)), :tuesday)
}

test "cover is found well, whoever is out" (outs: [Turn; 3]) {
  var pool =
    changes.apply(changes.with_roster(small_pool(), borrowing_roster()), :fill_day(:tuesday))
  for turn in outs {
    who: DriverOrCar = if turn.booster == 0 {
      :car(CarId(turn.number))
    } else {
      :driver(DriverId(turn.number))
    }

    leg = model.legs(pool, :tuesday)[turn.position % 4]
    pool = changes.apply(pool, out_around(pool, who, leg, turn.position))
  }

  covered = changes.apply(pool, :find_cover(:tuesday))
  check_covered(pool, covered, :tuesday)
  check_none_out_is_given(pool, covered)
  model_board.check(covered)
}

type DayNumber = Int where 0 <= it < 3

// A session's days are mostly full, which leaves a copy little to do. Here one starts out empty.
test "a day is copied as it would be by hand, whatever was done to the two days" (
  to: DayNumber,
  turns: [Turn; 8],
) {
  set_time_limit(2m)
  var pool = changes.with_roster(small_pool(), borrowing_roster())
  others = days.filter(day => day != days[to])
  for day in others { pool = changes.apply(pool, :fill_day(day)) }
  for turn in turns {
    pool = play(pool, turn) catch _ { continue }
  }

  for from in others {
    before = copy pool
    pool = changes.apply(pool, :copy_day(from, days[to]))
    check_copied(before, pool, from, days[to])
    check_none_out_is_given(before, pool)
  }

  model_board.check(pool)
}
