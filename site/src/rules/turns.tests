import ./fixture {
  ann, art, ash, back, bob, cat, edited, hours, school, small_pool, soccer, there, van,
}
import ./roster { Car }
import ./week

test "the turn passes on as drives add up, and a tie goes to the family that has done less" {
  var pool = small_pool()
  var proposed = List<DriverId>()
  for day in week.school_days {
    leg = there(day, school)
    driver = propose(pool, leg) else panic("everyone is free")
    :ready(car) = standing(pool, driver, leg) else panic("a proposed driver is ready")
    _ = pool.add_ride(Ride { leg, driver, car })
    proposed.push(driver)
  }

  // They began with Ann on 3, Bob on 1 and Cat on 2, and Ann's family has Art's 9 as well.
  expect proposed == [bob, bob, cat, bob, cat]
}

test "a driver who isn't free is passed over" {
  pool = edited(small_pool(), people => people.drivers[bob].free_times[0].span = hours(816, 2000))
  expect standing(pool, bob, there(:monday, school)) == :not_free
  expect propose(pool, there(:monday, school)) == cat
  expect propose(pool, back(:monday, school)) == bob
  expect propose(pool, there(:saturday, school)) is none
}

test "neither a driver nor a car is on two rides at once" {
  var pool = small_pool()
  ride = pool.add_ride(Ride { leg: back(:tuesday, school), driver: ann, car: van })
  expect standing(pool, ann, there(:tuesday, soccer)) == :driving
  expect standing(pool, art, there(:tuesday, soccer)) == :no_car
  expect standing(pool, art, back(:tuesday, soccer)) == :ready(van)
  expect standing(pool, art, back(:monday, school)) == :ready(van)
  expect standing(pool, art, back(:tuesday, school), replacing: ride) == :ready(van)
}

test "a driver takes the family's largest car that's spare" {
  bus = CarId(4)
  var pool =
    edited(small_pool(), people => people.cars[bus] = Car { name: "bus", family: ash, seats: 5 })
  leg = there(:monday, school)
  expect standing(pool, ann, leg) == :ready(bus)
  _ = pool.add_ride(Ride { leg, driver: ann, car: bus })
  expect standing(pool, art, leg) == :ready(van)
}
