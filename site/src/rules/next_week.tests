import ./fixture { after, amy, ann, ash, back, ben, bob, coupe, journey, red, school, there, van }
import ./pool { Loan, RideId }
import ./roster { DriverId, Spot }

fn booster_left_with(driver: DriverId, returns_boosters: Bool) -> Spot {
  leg = there(:friday, school)
  pool = after([
    :not_going(journey(ben, leg)),
    :add_driver(leg, driver),
    :seat(journey(amy, leg), RideId(1)),
    :lend(journey(amy, leg), Loan { booster: red, stays_in_car: true }),
    :own_parent(journey(amy, back(:friday, school))),
  ])
  next = begin(pool, Choices { monday: pool.monday, repeats_rides: false, returns_boosters })
  next.roster.boosters[red].starts_at
}

test "a booster that's left in a car on Friday starts the next week there" {
  expect booster_left_with(bob, false) == :car(coupe)
}

test "handing boosters back moves only those that another family has" {
  expect booster_left_with(bob, true) == :home(ash)
  expect booster_left_with(ann, true) == :car(van)
}
