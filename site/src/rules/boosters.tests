import ./fixture {
  amy, ann, ash, back, ben, birch, bob, cat, coupe, edited, journey, red, school, small_pool,
  soccer, there, van, wagon,
}
import ./pool { Leg, Ride }
import ./roster { Booster, CarId, ChildId, DriverId }
import ./trail { Outcome }

const goes_with_child = Loan { booster: red }
const left_in_car = Loan { booster: red, stays_in_car: true }

fn take_amy(edit pool: Pool, leg: Leg, driver: DriverId, car: CarId, loan: Loan?) {
  ride = pool.add_ride(Ride { leg, driver, car })
  pool.set_way(journey(amy, leg), :seat(ride, loan))
}

fn outcomes(pool: Pool) -> List<Outcome> { steps(pool, red).map(step => step.outcome) }

test "a booster that's left in the morning's car isn't in the afternoon's" {
  var pool = small_pool()
  take_amy(edit pool, back(:monday, school), cat, wagon, goes_with_child)
  take_amy(edit pool, there(:monday, school), bob, coupe, left_in_car)
  expect outcomes(pool) == [:at_hand, :elsewhere]
  expect is_lacking(pool, journey(amy, back(:monday, school)))
  expect not is_lacking(pool, journey(amy, there(:monday, school)))
  expect at_end_of(pool, red, :sunday) == :car(coupe)
}

test "a booster that gets out with the child follows her through three cars" {
  var pool = small_pool()
  take_amy(edit pool, there(:tuesday, school), bob, coupe, goes_with_child)
  take_amy(edit pool, there(:tuesday, soccer), cat, wagon, goes_with_child)
  expect at_end_of(pool, red, :monday) == :home(ash)
  expect at_end_of(pool, red, :tuesday) == :place("Town Park")
  take_amy(edit pool, back(:tuesday, soccer), ann, van, goes_with_child)
  expect outcomes(pool) == [:at_hand, :at_hand, :at_hand]
  expect at_end_of(pool, red, :tuesday) == :home(ash)
}

test "a booster can be fetched, but only from where it is" {
  (car, outcome) = each((coupe, Outcome.fetched), (van, Outcome.elsewhere))
  var pool = small_pool()
  take_amy(edit pool, there(:monday, school), bob, coupe, left_in_car)
  take_amy(edit pool, there(:tuesday, school), cat, wagon, Loan {
    booster: red,
    fetched_from: :car(car),
  })

  expect outcomes(pool) == [:at_hand, outcome]
}

test "a driver brings a booster from their home, but not from another car" {
  (start, outcome) = each((Spot.home(birch), Outcome.at_hand), (Spot.car(van), Outcome.elsewhere))
  var pool = edited(small_pool(), people => people.boosters[red].starts_at = start)
  take_amy(edit pool, back(:monday, school), bob, coupe, goes_with_child)
  expect outcomes(pool) == [outcome]
}

test "two children in one car can't share a booster" {
  var pool = small_pool()
  take_amy(edit pool, there(:monday, school), ann, van, left_in_car)
  pool.set_way(journey(ben, there(:monday, school)), :seat(pool.rides.key_at(0), left_in_car))
  expect outcomes(pool) == [:at_hand, :in_use]
}

test "a booster isn't chosen if it's out of reach, or if another child's ride would lose it" {
  var pool = small_pool()
  take_amy(edit pool, there(:monday, school), bob, coupe, none)
  take_amy(edit pool, back(:monday, school), bob, coupe, none)
  expect choose(pool, journey(amy, there(:monday, school))) == goes_with_child
  expect choose(pool, journey(amy, back(:monday, school))) is none
  ride = pool.add_ride(Ride { leg: there(:tuesday, school), driver: ann, car: van })
  pool.set_way(journey(ben, there(:tuesday, school)), :seat(ride, goes_with_child))
  expect choose(pool, journey(amy, there(:monday, school))) is none
}

test "a booster that one child brought to school isn't chosen for another's ride home" {
  var pool = small_pool()
  take_amy(edit pool, there(:monday, school), ann, van, goes_with_child)
  ride = pool.add_ride(Ride { leg: back(:monday, school), driver: bob, car: coupe })
  pool.set_way(journey(ben, back(:monday, school)), :seat(ride, none))
  expect choose(pool, journey(ben, back(:monday, school))) is none
}

test "a booster that was left at school on an earlier day may be chosen for another child" {
  var pool = small_pool()
  take_amy(edit pool, there(:monday, school), ann, van, goes_with_child)
  ride = pool.add_ride(Ride { leg: back(:wednesday, school), driver: bob, car: coupe })
  pool.set_way(journey(ben, back(:wednesday, school)), :seat(ride, none))
  expect choose(pool, journey(ben, back(:wednesday, school))) == goes_with_child
}

test "a booster that's waiting with the child is chosen, then her own, and then the driver's" {
  spare = BoosterId(2)
  (own_at, spare_at, chosen) = each(
    (Spot.car(coupe), Spot.home(ash), Loan { booster: spare, stays_in_car: true }),
    (Spot.car(coupe), Spot.car(coupe), goes_with_child),
    (Spot.car(van), Spot.home(birch), Loan { booster: spare, stays_in_car: true }),
  )
  var pool = edited(small_pool(), people => {
    people.boosters[red].starts_at = own_at
    people.boosters[spare] = Booster { name: "spare booster", family: birch, starts_at: spare_at }
  })

  take_amy(edit pool, there(:monday, school), bob, coupe, none)
  expect choose(pool, journey(amy, there(:monday, school))) == chosen
}

test "taking a booster out is offered only if that leaves it where it's needed" {
  var pool = small_pool()
  take_amy(edit pool, there(:monday, school), bob, coupe, left_in_car)
  take_amy(edit pool, back(:monday, school), cat, wagon, goes_with_child)
  take_amy(edit pool, there(:tuesday, school), cat, wagon, goes_with_child)
  expect forgotten_on(pool, journey(amy, back(:monday, school)))
    == journey(amy, there(:monday, school))
  expect forgotten_on(pool, journey(amy, there(:tuesday, school))) is none
}
