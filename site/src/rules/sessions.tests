// Makes changes at random, and after each one compares the rules with plain models of them.
import ./boosters
import ./changes { Change }
import ./fixture { after, amy, ash, red }
import ./flags { Flag, Kind }
import ./model
import ./outings
import ./pool { Journey, Leg, Loan, Pool }
import ./roster { ActivityId, CarId, ChildId, DriverId, FamilyId, Roster, Spot }
import ./trips { Trip }
import ./week { Day }
import ./whereabouts

// The fixture has up to four of each thing, numbered from 1.
type Number = Int where 1 <= it <= 4
type Position = Int where 0 <= it < 24

type Move =
  | add_driver
  | swap_driver
  | remove_ride
  | seat
  | own_parent
  | not_going
  | going_after_all
  | start_over
  | lend
  | leave_in_car
  | fetch
  | fill_day
  | call_off
  | edit_roster(Edit)

type Edit =
  | seats
  | later
  | outgrow
  | join
  | comes_with
  | drop_driver
  | drop_car
  | drop_child
  | drop_booster
  | drop_activity
  | drop_family

data Turn { move: Move, number: Number, position: Position }

const days: List<Day> = [:tuesday, :wednesday, :thursday]

fn all_legs(pool: Pool) -> List<Leg> { days.flat_map(day => outings.legs(pool.roster, day)) }

fn play(pool: Pool, turn: Turn) -> Pool {
  legs = all_legs(pool)
  leg = legs.get(turn.position % max(1, legs.size)) else return pool
  journey = Journey { leg, child: ChildId(turn.number) }
  with_booster = Journey { leg, child: amy }
  ride = pool.rides_on(leg).last()
  change: Change = match turn.move {
    :add_driver => :add_driver(leg, DriverId(turn.number))
    :swap_driver => :swap_driver(ride else return pool, DriverId(turn.number))
    :remove_ride => :remove_ride(ride else return pool)
    :seat => :seat(journey, ride else return pool)
    :own_parent => :own_parent(journey)
    :not_going => :not_going(journey)
    :going_after_all => :going_after_all(journey)
    :start_over => :start_over(journey)
    :lend => :lend(with_booster, Loan { booster: red })
    :leave_in_car => :lend(with_booster, Loan { booster: red, stays_in_car: true })
    :fetch => :lend(with_booster, Loan { booster: red, fetched_from: :car(CarId(turn.number)) })
    :fill_day => :fill_day(leg.day)
    :call_off => :call_off(leg.day, leg.activity)
    :edit_roster(how) => return changes.with_roster(pool, edited(pool.roster, how, turn))
  }

  changes.apply(pool, change)
}

fn edited(take people: Roster, how: Edit, turn: Turn) -> Roster {
  number = turn.number
  match how {
    :seats => if edit people.cars.get(CarId(number)) is some(car) {
      car.seats = turn.position % 4 + 1
    }
    :later => if edit people.activities.get(ActivityId(number)) is some(activity) {
      activity.span.from = min(activity.span.from + turn.position, activity.span.to - 1)
    }
    :outgrow => if edit people.children.get(amy) is some(child) { child.needs_booster = false }
    :join => if edit people.activities.get(ActivityId(number)) is some(activity) {
      activity.children = people.children.keys()
    }
    :comes_with => if edit people.children.get(ChildId(number)) is some(child) {
      child.comes_with = people.drivers.filter((_, it) => it.family == child.family).keys().first()
    }
    :drop_driver => people.remove_driver(DriverId(number))
    :drop_car => people.remove_car(CarId(number))
    :drop_child => people.remove_child(ChildId(number))
    :drop_booster => people.remove_booster(red)
    :drop_activity => people.remove_activity(ActivityId(number))
    :drop_family => people.remove_family(FamilyId(number))
  }

  people
}

// The board has a flag of this kind for each of these trips, and for no other.
fn check_flags(flagged: [Flag], kind: Kind, due: [Trip]) {
  named = flagged
    .filter(flag => flag.kind == kind)
    .flat_map(flag => { flag.children.map(child => Journey { leg: flag.leg, child }) })

  expect named.size == due.size and Set.of(named) == Set.of(due.map(trip => trip.journey))
}

// The board has just the model's trips, and nothing is planned for any other.
fn check_trips(pool: Pool, needed: [Trip]) {
  found =
    Day.all.flat_map(day => outings.legs(pool.roster, day)).flat_map(leg => trips.on_leg(pool, leg))
  expect found.size == needed.size and needed.all(trip => found.has(trip))
  expect pool.ways.all((journey, _) => needed.any(trip => trip.journey == journey))
}

fn check_children(pool: Pool, needed: [Trip], flagged: [Flag]) {
  var stranded = List<Trip>()
  for day in Day.all {
    for child, _ in pool.roster.children {
      missed = model.uncollected(pool, child, day)
      stranded += missed
      expect (whereabouts.ending(pool, child, day) is :stranded(_)) == not missed.is_empty()

      // Counts out and back in: a child whose last trip of the day was outward has to be flagged.
      own = needed.filter(
        it => it.journey.child == child and it.journey.leg.day == day and it.along_with is none
      )
      made = own.filter(trip => pool.ways.has(trip.journey))
      is_flagged =
        flagged.any(it => it.kind == :stranded and it.leg.day == day and it.children.has(child))
      if made.last()?.journey.leg.direction == :there { expect is_flagged }
      if made.is_empty() or made == own { expect not is_flagged }
    }
  }

  check_flags(flagged, :stranded, stranded)
}

// A child who has to come along is in their parent's car, is staying home, or is flagged.
fn check_coming_along(pool: Pool, needed: [Trip], flagged: [Flag]) {
  along = needed.filter(trip => trip.along_with is not none)
  check_flags(flagged, :left_alone, along.filter(trip => not pool.ways.has(trip.journey)))
  for trip in needed {
    way = pool.ways.get(trip.journey) else continue
    if trip.along_with is none {
      expect way != :stays_home
    } else {
      expect way == :stays_home or model.ride_taken(pool, trip.journey)?.driver == trip.along_with
    }
  }
}

// Carries the booster round by hand, one leg after another.
fn check_booster(pool: Pool, needed: [Trip]) {
  var spot = copy (pool.roster.boosters.get(red)?.starts_at else return)
  for leg in all_legs(pool) {
    journey = Journey { leg, child: amy }
    loan = pool.ways.get(journey)?.loan() else continue
    if not pool.roster.children[amy].needs_booster { continue }
    trip =
      needed.first_where(it => it.journey == journey) else panic("a child with a seat is traveling")
    :seat(id, _) = pool.ways[journey] else {
      if spot == :home(ash) or spot == trip.from or spot == loan.fetched_from { spot = trip.to }
      continue
    }

    car = Spot.car(pool.rides[id].car)
    drivers_home = Spot.home(pool.roster.drivers[pool.rides[id].driver].family)
    is_there = spot == car or spot == drivers_home or spot == trip.from or spot == loan.fetched_from
    expect boosters.is_lacking(pool, journey) == not is_there
    if is_there {
      spot = if loan.stays_in_car { car } else { trip.to }
    }
  }

  expect boosters.at_end_of(pool, red, :sunday) == spot
}

test "the rules hold after any run of changes" (turns: List<Turn>) {
  set_time_limit(2m)
  var pool = after(days.map(day => Change.fill_day(day)))
  for turn in turns {
    pool = play(pool, turn) catch _ { continue }
    expect pool.roster.is_whole() and changes.with_roster(pool, pool.roster) == pool
    expect pool.rides.all((id, ride) => pool.riders(id).size <= pool.roster.cars[ride.car].seats)
    (needed, flagged) = (model.week_trips(pool), flags.of_week(pool))
    check_trips(pool, needed)
    check_children(pool, needed, flagged)
    check_coming_along(pool, needed, flagged)
    check_booster(pool, needed)
  }
}
