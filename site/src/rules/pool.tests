import ./fixture { amy, ann, back, ben, bob, cal, coupe, journey, school, small_pool, there, van }

const to_school = there(:monday, school)

fn pool_with_ride(driver: DriverId, car: CarId, riders: [ChildId]) -> (Pool, RideId) {
  var pool = small_pool()
  ride = pool.add_ride(Ride { leg: to_school, driver, car })
  for child in riders { pool.set_way(journey(child, to_school), :seat(ride, none)) }
  (pool, ride)
}

test "the driver's own child takes one of the two seats" {
  var (pool, ride) = pool_with_ride(bob, coupe, [ben, amy])
  expect pool.free_seats(ride) == 0
  expect pool.set_way(journey(cal, to_school), :seat(ride, none)) fails Refusal.full
  pool.clear_way(journey(amy, to_school))
  pool.set_way(journey(cal, to_school), :seat(ride, none))
  expect pool.riders(ride) == [ben, cal]
}

test "a child who changes cars gives up the first seat" {
  var (pool, first) = pool_with_ride(bob, coupe, [ben, amy])
  second = pool.add_ride(Ride { leg: to_school, driver: ann, car: van })
  pool.set_way(journey(amy, to_school), :seat(second, none))
  expect pool.riders(first) == [ben] and pool.riders(second) == [amy]
}

test "a seat on the way there is no seat on the way back" {
  var (pool, ride) = pool_with_ride(bob, coupe, [])
  expect pool.set_way(journey(ben, back(:monday, school)), :seat(ride, none)) fails Refusal.gone
}

test "a ride can't move to a car that's too small" {
  var (pool, ride) = pool_with_ride(ann, van, [amy, ben, cal])
  expect pool.hand_over(ride, bob, coupe) fails Refusal.too_small(_)
  pool.clear_way(journey(cal, to_school))
  pool.hand_over(ride, bob, coupe)
  expect pool.riders(ride) == [amy, ben] and pool.rides[ride].driver == bob
}

test "a car can shrink to its riders, and no further" {
  var (pool, ride) = pool_with_ride(ann, van, [amy, ben, cal])
  var smaller = copy pool.roster
  smaller.cars[van].seats = 3
  pool.set_roster(smaller)
  expect pool.free_seats(ride) == 0
  smaller.cars[van].seats = 2
  expect pool.set_roster(smaller) fails Refusal.too_small(_)
}

test "a ride that's removed leaves its riders with no way" {
  var (pool, ride) = pool_with_ride(ann, van, [amy, ben])
  pool.remove_ride(ride)
  expect pool.ways.is_empty() and pool.rides.is_empty()
}

test "saved text reads back, unless a car in it is overfull" {
  (pool, _) = pool_with_ride(ann, van, [amy, ben, cal])
  saved = json.encode(pool)
  expect json.try_decode<Pool>(saved) == pool
  expect json.try_decode<Pool>(saved.replace(`"seats":4`, `"seats":2`)) is none
}
