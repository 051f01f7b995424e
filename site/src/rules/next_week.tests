import ./fixture {
  after, amy, ann, ash, back, ben, bob, coupe, hours, journey, moved, red, school, small_pool,
  small_roster, soccer, there, van,
}
import ./pool { Loan, RideId }
import ./roster { DriverId, Spot }

const monday = time.Date { year: 2027, month: 1, day: 11 }

fn booster_left_with(driver: DriverId, returns_boosters: Bool) -> Spot {
  leg = there(:friday, school)
  pool = after([
    :not_going(journey(ben, leg)),
    :add_driver(leg, driver),
    :seat(journey(amy, leg), RideId(1)),
    :lend(journey(amy, leg), Loan { booster: red, stays_in_car: true }),
    :own_parent(journey(amy, back(:friday, school))),
  ])
  next = begin(pool, Choices { monday, repeats_rides: false, returns_boosters })
  next.roster.boosters[red].starts_at
}

test "a booster that's left in a car on Friday starts the next week there" {
  expect booster_left_with(bob, false) == :car(coupe)
}

test "handing boosters back moves only those that another family has" {
  expect booster_left_with(bob, true) == :home(ash)
  expect booster_left_with(ann, true) == :car(van)
}

test "a new week forgets the days off, and keeps the rides only if it's asked to" {
  repeats_rides = each(true, false)
  pool = after([:fill_day(:monday), :not_going(journey(ben, there(:friday, school)))])
  next = begin(pool, Choices { monday, repeats_rides, returns_boosters: false })
  expect next.absences.is_empty()
  expect next.rides == pool.rides.filter((_, _) => repeats_rides)
  expect next.ways == pool.ways.filter((_, _) => repeats_rides)
}

test "a new week has no changed days, and its boosters start where the changed week left them" {
  away = moved(small_pool(), :friday, school, "Museum", hours(900, 1400))
  (going, coming) = (journey(amy, there(:friday, school)), journey(amy, back(:friday, school)))
  var pool = changes.apply(changes.apply(away, :own_parent(going)), :own_parent(coming))
  pool = changes.apply(pool, :lend(coming, none))
  next = begin(pool, Choices { monday, repeats_rides: each(true, false), returns_boosters: false })
  expect next.roster.activities == small_roster().activities
  expect next.roster.boosters[red].starts_at == :place("Museum")
}

test "repeated rides go by the usual timetable" {
  early = moved(small_pool(), :tuesday, school, "Elm School", hours(830, 1200))
  pool = changes.apply(early, :fill_day(:tuesday))
  next = begin(pool, Choices { monday, repeats_rides: true, returns_boosters: false })

  // Amy went home at noon, but usually goes straight on to Soccer.
  home = journey(amy, back(:tuesday, school))
  expect pool.ways.has(home) and not next.ways.has(home)
  expect next.rides == pool.rides and next.ways.has(journey(amy, there(:tuesday, soccer)))
}
