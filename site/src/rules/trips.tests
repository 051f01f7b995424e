import ./fixture {
  amy, ann, ash, baby, back, ben, cal, cat, cedar, edited, journey, school, small_pool, soccer,
  there, van, wagon,
}
import ./pool { Ride }

fn travelers(pool: Pool, leg: Leg) -> List<ChildId> {
  on_leg(pool, leg).map(trip => trip.journey.child)
}

test "children who go straight on are picked up at school, and aren't taken home from it" {
  pool = small_pool()
  expect travelers(pool, back(:monday, school)) == [amy, ben, cal]
  expect travelers(pool, back(:tuesday, school)) == [cal]
  onward = find(pool, journey(amy, there(:tuesday, soccer)))
  expect onward?.from == Spot.place("Elm School") and onward?.to == Spot.place("Town Park")
  expect find(pool, journey(amy, back(:tuesday, soccer)))?.to == Spot.home(ash)
}

test "the baby needs a seat only when her own parent drives, and only in that car" {
  var pool = small_pool()
  leg = there(:monday, school)
  with_ann = pool.add_ride(Ride { leg, driver: ann, car: van })
  expect travelers(pool, leg) == [amy, ben, cal]
  with_cat = pool.add_ride(Ride { leg, driver: cat, car: wagon })
  trip = find(pool, journey(baby, leg)) else panic("the baby should come along")
  expect trip.from == :home(cedar) and trip.to == :home(cedar)
  expect trip.allows(pool, :seat(with_cat, none)) and trip.allows(pool, :stays_home)
  expect not trip.allows(pool, :seat(with_ann, none)) and not trip.allows(pool, :own_parent(none))
}

test "a child who's at school can't be said to stay home" {
  pool = small_pool()
  expect on_leg(pool, back(:monday, school)).all(trip => not trip.allows(pool, :stays_home))
}

test "a child who's out doesn't come along, unless they're off that day" {
  var pool = edited(small_pool(), people => {
    people.activities[soccer].children.push(baby)
    people.activities[soccer].span.from = 14 * 60
  })

  leg = back(:tuesday, school)
  _ = pool.add_ride(Ride { leg, driver: cat, car: wagon })
  expect not travelers(pool, leg).has(baby)
  pool.absences.push(journey(baby, there(:tuesday, soccer)).absence())
  expect travelers(pool, leg).has(baby)
}
