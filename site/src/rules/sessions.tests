// Makes changes at random, and after each one compares the rules with plain models of them.
import ./boosters
import ./changes { Change }
import ./fixture { after, amy, ash, red }
import ./flags
import ./outings
import ./pool { Journey, Leg, Loan, Pool }
import ./roster { ActivityId, CarId, ChildId, DriverId, FamilyId, Roster, Spot }
import ./trips
import ./week { Day }

// The fixture has up to four of each thing, numbered from 1.
type Number = Int where 1 <= it <= 4
type Position = Int where 0 <= it < 24

type Move =
  | add_driver
  | swap_driver
  | remove_ride
  | seat
  | own_parent
  | not_going
  | going_after_all
  | start_over
  | lend
  | leave_in_car
  | fetch
  | fill_day
  | call_off
  | edit_roster(Edit)

type Edit =
  | seats
  | later
  | outgrow
  | join
  | drop_driver
  | drop_car
  | drop_child
  | drop_booster
  | drop_activity
  | drop_family

data Turn { move: Move, number: Number, position: Position }

const days: List<Day> = [:tuesday, :wednesday, :thursday]

fn all_legs(pool: Pool) -> List<Leg> { days.flat_map(day => outings.legs(pool.roster, day)) }

fn play(pool: Pool, turn: Turn) -> Pool {
  legs = all_legs(pool)
  leg = legs.get(turn.position % max(1, legs.size)) else return pool
  journey = Journey { leg, child: ChildId(turn.number) }
  with_booster = Journey { leg, child: amy }
  ride = pool.rides_on(leg).last()
  change: Change = match turn.move {
    :add_driver => :add_driver(leg, DriverId(turn.number))
    :swap_driver => :swap_driver(ride else return pool, DriverId(turn.number))
    :remove_ride => :remove_ride(ride else return pool)
    :seat => :seat(journey, ride else return pool)
    :own_parent => :own_parent(journey)
    :not_going => :not_going(journey)
    :going_after_all => :going_after_all(journey)
    :start_over => :start_over(journey)
    :lend => :lend(with_booster, Loan { booster: red })
    :leave_in_car => :lend(with_booster, Loan { booster: red, stays_in_car: true })
    :fetch => :lend(with_booster, Loan { booster: red, fetched_from: :car(CarId(turn.number)) })
    :fill_day => :fill_day(leg.day)
    :call_off => :call_off(leg.day, leg.activity)
    :edit_roster(how) => return changes.with_roster(pool, edited(pool.roster, how, turn))
  }

  changes.apply(pool, change)
}

fn edited(take people: Roster, how: Edit, turn: Turn) -> Roster {
  number = turn.number
  match how {
    :seats => if edit people.cars.get(CarId(number)) is some(car) {
      car.seats = turn.position % 4 + 1
    }
    :later => if edit people.activities.get(ActivityId(number)) is some(activity) {
      activity.span.from = min(activity.span.from + turn.position, activity.span.to - 1)
    }
    :outgrow => if edit people.children.get(amy) is some(child) { child.needs_booster = false }
    :join => if edit people.activities.get(ActivityId(number)) is some(activity) {
      activity.children = people.children.keys()
    }
    :drop_driver => people.remove_driver(DriverId(number))
    :drop_car => people.remove_car(CarId(number))
    :drop_child => people.remove_child(ChildId(number))
    :drop_booster => people.remove_booster(red)
    :drop_activity => people.remove_activity(ActivityId(number))
    :drop_family => people.remove_family(FamilyId(number))
  }

  people
}

// Counts out and back in: a child whose last trip of the day was outward has to be flagged.
fn check_children(pool: Pool) {
  stranded = flags.of_week(pool).filter(flag => flag.kind == :stranded)
  for day in days {
    legs = outings.legs(pool.roster, day)
    for child, _ in pool.roster.children {
      own = legs.filter(
        leg => trips.find(pool, Journey { leg, child }) is some(trip) and trip.along_with is none
      )
      made = own.filter(leg => pool.ways.has(Journey { leg, child }))
      is_flagged = stranded.any(flag => flag.leg.day == day and flag.children.has(child))
      if made.last()?.direction == :there { expect is_flagged }
      if made.is_empty() or made == own { expect not is_flagged }
    }
  }
}

// Carries the booster round by hand, one leg after another.
fn check_booster(pool: Pool) {
  var spot = copy (pool.roster.boosters.get(red)?.starts_at else return)
  for leg in all_legs(pool) {
    journey = Journey { leg, child: amy }
    loan = pool.ways.get(journey)?.loan() else continue
    if not pool.roster.children[amy].needs_booster { continue }
    trip = trips.find(pool, journey) else panic("a child with a seat is traveling")
    :seat(id, _) = pool.ways[journey] else {
      if spot == :home(ash) or spot == trip.from or spot == loan.fetched_from { spot = trip.to }
      continue
    }

    car = Spot.car(pool.rides[id].car)
    drivers_home = Spot.home(pool.roster.drivers[pool.rides[id].driver].family)
    is_there = spot == car or spot == drivers_home or spot == trip.from or spot == loan.fetched_from
    expect boosters.is_lacking(pool, journey) == not is_there
    if is_there {
      spot = if loan.stays_in_car { car } else { trip.to }
    }
  }

  expect boosters.at_end_of(pool, red, :sunday) == spot
}

test "the rules hold after any run of changes" (turns: List<Turn>) {
  set_time_limit(2m)
  var pool = after(days.map(day => Change.fill_day(day)))
  for turn in turns {
    pool = play(pool, turn) catch _ { continue }
    expect pool.roster.is_whole() and changes.with_roster(pool, pool.roster) == pool
    expect pool.rides.all((id, ride) => pool.riders(id).size <= pool.roster.cars[ride.car].seats)
    check_children(pool)
    check_booster(pool)
  }
}
