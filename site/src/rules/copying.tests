// Copying another day, in the cases that the ticket's own don't reach.
import ./changes { Change, apply }
import ./fixture {
  after, amy, ann, baby, back, ben, bob, cal, cat, cedar, chess, coupe, edited, hours, journey,
  moved, red, school, soccer, there,
}
import ./flags
import ./pool { DriverOrCar, Leg, Loan, Outage, Pool, RideId }
import ./roster { ChildId, DriverId }
import ./week { Day }

const to_school = there(:monday, school)
const on_friday = there(:friday, school)
const monday_to_friday = Change.copy_day(:monday, :friday)

// Without this, Amy's booster is left at school all week.
const amy_home = Change.own_parent(journey(amy, back(:monday, school)))

fn cars(pool: Pool, leg: Leg) -> List<(DriverId, List<ChildId>)> {
  pool.rides_on(leg).map(id => (pool.rides[id].driver, pool.riders(id)))
}

fn flags_on(pool: Pool, leg: Leg) -> List<Text> {
  flags.of_week(pool).filter(flag => flag.leg == leg).map(flag => flag.text)
}

// On Monday, Cat takes her two to school, and Bob takes Ben and Amy.
fn two_cars(then: [Change] = []) -> Pool {
  monday: List<Change> = [
    :add_driver(to_school, cat),
    :add_driver(to_school, bob),
    :fill_car(RideId(2)),
  ]
  after(monday + then)
}

test "a day can be copied if it has a ride, even an empty one, or a parent's own trip" {
  expect days_to_copy(after([:not_going(journey(amy, to_school))]), :tuesday).is_empty()
  pool = after([:own_parent(journey(amy, on_friday)), :add_driver(there(:tuesday, soccer), cat)])
  expect days_to_copy(pool, :wednesday) == [:tuesday, :friday]
  expect days_to_copy(pool, :tuesday) == [:friday]
}

test "a ride isn't copied for a driver or a car that's out in one of its minutes" {
  outage = Outage { day: :friday, who: each(DriverOrCar.driver(bob), DriverOrCar.car(coupe)) }
  touching = two_cars(then: [:mark_out(outage, hours(830, 900)), monday_to_friday])
  expect cars(touching, on_friday) == [(cat, [baby, cal])]
  missing = two_cars(then: [:mark_out(outage, hours(831, 900)), monday_to_friday])
  expect cars(missing, on_friday) == [(cat, [baby, cal]), (bob, [ben, amy])]
}

test "a ride that can't go on its own day is copied to one when nobody is out" {
  out = Change.mark_out(Outage { day: :monday, who: :driver(bob) }, week.all_day)
  pool = two_cars(then: [amy_home, out, monday_to_friday])
  expect cars(pool, on_friday) == cars(pool, to_school) and flags_on(pool, on_friday).is_empty()
}

test "a ride is copied and flagged if its driver isn't free at this day's time" {
  early = moved(two_cars(then: [amy_home]), :friday, school, "Elm School", hours(700, 1500))
  expect flags_on(apply(early, monday_to_friday), on_friday)
    == ["Cat isn't free to drive then.", "Bob isn't free to drive then."]
}

test "a ride is copied and flagged if its driver has another then, and that one is kept" {
  (homeward, to_chess) = (back(:thursday, school), there(:thursday, chess))
  pool = after([
    :add_driver(back(:monday, school), ann),
    :add_driver(to_chess, ann),
    :copy_day(:monday, :thursday),
  ])
  expect cars(pool, homeward) == [(ann, [amy])] and cars(pool, to_chess) == [(ann, [])]
  expect flags_on(pool, homeward).has("Ann is down for another ride at the same time.")
}

test "a ride that would take only a child who's coming along is left out" {
  change = each(Change.not_going(journey(cal, on_friday)), :own_parent(journey(cal, on_friday)))
  expect cars(two_cars(then: [change, monday_to_friday]), on_friday) == [(bob, [ben, amy])]
}

test "a child who's only coming along today isn't put in another car, or down for an own trip" {
  var pool = edited(two_cars(), people => people.children[cal].comes_with = cat)
  pool = apply(pool, :seat(journey(amy, to_school), RideId(1)))
  moving = journey(cal, to_school)
  pool = apply(pool, each(Change.seat(moving, RideId(2)), Change.own_parent(moving)))
  pool = apply(apply(pool, :not_going(journey(cal, on_friday))), monday_to_friday)
  expect cars(pool, on_friday) == [(cat, [baby, amy]), (bob, [ben])]
  expect flags_on(pool, on_friday).has("Cal has to come along with Cat, and has no seat.")
}

test "a way that has a car, even an empty one, isn't given a parent's own trip either" {
  before = two_cars(then: [
    :own_parent(journey(cal, to_school)),
    :add_driver(on_friday, ann),
    :start_over(journey(amy, on_friday)),
  ])
  expect apply(before, monday_to_friday) == before
}

test "nothing is copied to an activity that's called off" {
  before = two_cars(then: [:call_off(:friday, school)])
  expect apply(before, monday_to_friday) == before
}

test "a booster is chosen afresh, and a ride home that lacked one gets it" {
  homeward = journey(amy, back(:friday, school))
  fetched = Loan { booster: red, stays_in_car: true, fetched_from: :home(cedar) }
  before = after([
    :add_driver(to_school, ann),
    :lend(journey(amy, to_school), fetched),
    :add_driver(homeward.leg, bob),
    :seat(homeward, RideId(2)),
  ])
  expect before.ways[homeward] == :seat(RideId(2), none)
  pool = apply(before, monday_to_friday)
  expect pool.ways[journey(amy, on_friday)].loan() == Loan { booster: red }
  expect pool.ways[homeward] == :seat(RideId(2), Loan { booster: red })
}

test "a later day keeps its plan, and is flagged, if a copy leaves its booster at school" {
  before = after([:add_driver(to_school, ann), amy_home, :add_driver(on_friday, ann)])
  expect flags_on(before, on_friday).is_empty()

  // Amy goes on to soccer on Tuesday, so her way home from school isn't copied.
  pool = apply(before, :copy_day(:monday, :tuesday))
  expect pool.ways[journey(amy, on_friday)] == before.ways[journey(amy, on_friday)]
  expect flags_on(pool, on_friday)
    == ["Amy has no booster in Ann's car. red booster was left at Elm School."]
}
