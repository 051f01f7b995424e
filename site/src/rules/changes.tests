import ./boosters
import ./fixture {
  after, amy, ann, ash, baby, back, ben, bob, cal, cat, chess, edited, journey, red, school,
  small_pool, soccer, there, wagon,
}

const to_school = there(:monday, school)
const first = RideId(1)

test "a driver's own children get in first, and filling stops at the last seat" {
  expect after([:add_driver(to_school, cat)]).riders(first) == [baby, cal]
  pool = after([:add_driver(to_school, cat), :fill_car(first)])
  expect pool.riders(first) == [baby, cal, amy] and filling.seats_short(pool, to_school) == 1
  expect pool.ways[journey(amy, to_school)].loan()?.booster == red
  expect apply(pool, :seat(journey(ben, to_school), first)) fails Refusal.full
}

test "the baby gets out when someone else takes over the ride" {
  pool = after([:add_driver(to_school, cat), :fill_car(first), :swap_driver(first, bob)])
  expect pool.riders(first) == [cal, amy]
}

test "a driver can't be added twice" {
  expect after([
    :add_driver(to_school, cat),
    :add_driver(to_school, cat),
  ]) fails Refusal.cannot_drive
}

test "a child who isn't going gives up both seats, but can't drop out of just the way home" {
  pool = after([:fill_day(:monday)])
  expect apply(pool, :not_going(journey(amy, back(:monday, school)))) fails Refusal.gone
  off = apply(pool, :not_going(journey(amy, to_school)))
  expect off.ways.all((held, _) => held.child != amy)
  expect trips.waiting(apply(off, :going_after_all(journey(amy, to_school))), to_school).size == 1
}

test "filling a day leaves what was planned, and gets everyone home" {
  pool = after([:own_parent(journey(cal, there(:tuesday, school))), :fill_day(:tuesday)])
  expect pool.ways[journey(cal, there(:tuesday, school))] == :own_parent(none)
  expect outings.legs(pool.roster, :tuesday).all(leg => trips.waiting(pool, leg).is_empty())
  expect visits.strandings(pool, :tuesday).is_empty()
  expect apply(pool, :fill_day(:tuesday)) == pool
}

test "removing a driver strands the children that they were bringing home" {
  pool = after([:own_parent(journey(amy, to_school)), :add_driver(back(:monday, school), ann)])
  without_ann = edited(pool, people => people.remove_driver(ann))
  expect visits.strandings(without_ann, :monday).map(it => it.child) == [amy]
}

test "a booster that's removed or outgrown is no longer carried about" {
  is_removed = each(true, false)
  pool = edited(after([:fill_day(:monday)]), people => {
    if is_removed { people.remove_booster(red) } else { people.children[amy].needs_booster = false }
  })

  expect pool.ways.all((_, way) => way.loan() is none)
}

test "a child can't drop out of an activity that isn't theirs" {
  expect after([:not_going(journey(baby, to_school))]) fails Refusal.gone
}

test "a booster isn't lent to a child who doesn't need one" {
  loan = Loan { booster: red }
  expect after([:fill_day(:monday), :lend(journey(ben, to_school), loan)]) fails Refusal.gone
}

test "filling a day puts a child in their own parent's car, even if another comes first" {
  pool = after([
    :add_driver(to_school, ann),
    :add_driver(to_school, bob),
    :start_over(journey(ben, to_school)),
    :fill_day(:monday),
  ])
  expect pool.riders(first) == [amy, cal] and pool.riders(RideId(2)) == [ben]
}

test "a child gets her booster whichever day is planned first" {
  pool = after([:fill_day(:friday), :fill_day(:tuesday), :fill_day(:wednesday)])
  expect pool.ways.all((held, _) => not boosters.is_lacking(pool, held))
}

test "a ride home that was planned first gets the booster once it's brought to school" {
  homeward = journey(amy, back(:monday, school))
  pool = after([:add_driver(homeward.leg, bob), :seat(homeward, first)])
  expect boosters.is_lacking(pool, homeward)
  expect not boosters.is_lacking(apply(pool, :add_driver(to_school, ann)), homeward)
}

test "a baby who's only coming along doesn't keep a ride for nobody, or its driver busy" {
  to_chess = there(:thursday, chess)
  var pool = after([:add_driver(to_chess, cat)])
  if each(true, false) { pool = apply(pool, :not_going(journey(baby, to_chess))) }
  expect turns.standing(pool, cat, back(:thursday, school)) == :driving and pool.ways.size == 1
  off = apply(pool, :not_going(journey(ben, to_chess)))
  expect off.rides.is_empty() and off.ways.is_empty()
  expect turns.standing(off, cat, back(:thursday, school)) is :ready(_)
}

test "an activity that has no children loses its rides, and can't be given any" {
  pool = after([:add_driver(to_school, bob)])
  left = edited(pool, people => people.activities[school].children.clear())
  expect left.rides.is_empty()
  change = each(Change.add_driver(to_school, cat), Change.fill_day(:monday))
  expect apply(left, change).rides.is_empty() and apply(left, change).ways.is_empty()
}

test "a car's only seat goes to the child who can't be left, and a second to the driver's other" {
  seats = each(1, 2)
  smaller = edited(small_pool(), people => people.cars[wagon].seats = seats)
  var pool = apply(smaller, :add_driver(to_school, cat))
  expect pool.riders(first) == [baby, cal][..seats]
  for child in [baby, cal] { pool = apply(pool, :start_over(journey(child, to_school))) }
  expect apply(pool, each(Change.fill_car(first), Change.fill_day(:monday))).riders(first)
    == [baby, cal][..seats]
}

test "a driver who takes over a ride takes their own waiting child" {
  expect after([:add_driver(to_school, bob), :swap_driver(first, ann)]).riders(first) == [ben, amy]
}

test "going after all, or putting an outing back on, leaves the other days off as they are" {
  (to_soccer, next_day) = (there(:tuesday, soccer), there(:tuesday, school))
  pool = after([to_school, to_soccer, next_day].map(leg => Change.not_going(journey(amy, leg))))
  change =
    each(Change.going_after_all(journey(amy, next_day)), Change.put_back_on(:tuesday, school))
  expect apply(pool, change).absences
    == [to_school, to_soccer].map(leg => journey(amy, leg).absence())
}

test "filling a day doesn't send a driver whose riders all go with the next driver" {
  one_family = edited(small_pool(), people => {
    for child in [ben, cal] { people.children[child].family = ash }
  })

  pool = apply(one_family, :fill_day(:monday))

  // Bob and Cat have done less than Ann, and between them they have room.
  expect pool.rides_on(to_school).map(id => pool.rides[id].driver) == [bob, cat]
  without_cat = apply(edited(one_family, people => people.remove_driver(cat)), :fill_day(:monday))
  expect without_cat.rides.values().map(ride => ride.driver) == [ann, ann]
}
