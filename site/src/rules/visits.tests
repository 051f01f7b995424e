import ./fixture {
  amy, ann, back, ben, chess, edited, journey, school, small_pool, soccer, swim, there, van,
}
import ./pool { Ride }

fn stranded_at(pool: Pool, day: Day) -> List<Text> {
  strandings(pool, day).map(stranding => stranding.visit.place)
}

fn ways(pool: Pool, child: ChildId, day: Day) -> List<(Leg, Leg)> {
  of_child(pool, child, day).map(visit => (visit.way_in, visit.way_out))
}

test "a child is flagged from being taken until there's a way home" {
  var pool = small_pool()
  expect stranded_at(pool, :monday).is_empty()
  pool.set_way(journey(amy, there(:monday, school)), :own_parent(none))
  ride = pool.add_ride(Ride { leg: back(:monday, school), driver: ann, car: van })
  expect stranded_at(pool, :monday) == ["Elm School"]
  pool.set_way(journey(amy, back(:monday, school)), :seat(ride, none))
  expect stranded_at(pool, :monday).is_empty()
  pool.remove_ride(ride)
  expect stranded_at(pool, :monday) == ["Elm School"]
  pool.set_way(journey(amy, back(:monday, school)), :own_parent(none))
  expect stranded_at(pool, :monday).is_empty()
}

test "a way home from another place or on another day doesn't help" {
  var pool = small_pool()
  for leg in [there(:wednesday, school), back(:wednesday, swim), back(:thursday, school)] {
    pool.set_way(journey(amy, leg), :own_parent(none))
  }

  expect stranded_at(pool, :wednesday) == ["Elm School"]
}

test "the flag follows a child who goes straight on" {
  var pool = small_pool()
  pool.set_way(journey(amy, there(:tuesday, school)), :own_parent(none))
  expect stranded_at(pool, :tuesday) == ["Elm School"]
  pool.set_way(journey(amy, there(:tuesday, soccer)), :own_parent(none))
  expect stranded_at(pool, :tuesday) == ["Town Park"]
  pool.set_way(journey(amy, back(:tuesday, soccer)), :own_parent(none))
  expect stranded_at(pool, :tuesday).is_empty()

  // Without soccer, she needs a way home from school after all.
  pool.absences.push(Absence { day: :tuesday, activity: soccer, child: amy })
  expect stranded_at(pool, :tuesday) == ["Elm School"]
}

test "a child goes home in between only if that leaves a quarter of an hour there" {
  (starts, way_out) =
    each((15 * 60 + 44, there(:tuesday, soccer)), (15 * 60 + 45, back(:tuesday, school)))
  pool = edited(small_pool(), people => people.activities[soccer].span.from = starts)
  expect of_child(pool, amy, :tuesday)[0].way_out == way_out
}

test "a club at the school needs no ride there" {
  expect ways(small_pool(), ben, :thursday) == [(there(:thursday, school), back(:thursday, chess))]
  expect ways(small_pool(), ben, :sunday).is_empty()
}
