import ./changes
import ./fixture {
  after, amy, ann, art, ash, baby, back, ben, bob, cal, cat, cedar, chess, coupe, edited, hours,
  journey, red, school, small_pool, soccer, swim, there,
}
import ./pool { Loan }
import ./roster { Activity, DriverId }
import ./verdicts { verdict }
import ./week { Span }

fn texts(pool: Pool) -> List<Text> { of_week(pool).map(flag => flag.text) }

test "children who are stuck together share a flag, which says what they're missing" {
  leg = there(:tuesday, school)
  pool = after([:own_parent(journey(amy, leg)), :own_parent(journey(ben, leg))])
  expect texts(pool) == ["Amy and Ben are left at Elm School with no ride on to Soccer."]
  expect verdict(pool, of_week(pool), :tuesday) == :stranded(2)
  expect verdict(pool, of_week(pool), :monday) == :to_plan(6)
  expect verdict(pool, of_week(pool), :sunday) == :nothing_on
}

test "a baby whose parent is driving needs a seat" {
  leg = back(:monday, school)
  pool = after([:add_driver(leg, cat), :start_over(journey(baby, leg))])
  expect texts(pool) == ["Baby has to come along with Cat, and has no seat."]
}

test "moving an activity shows up the rides that no longer work" {
  (driver, span, text) = each(
    (ann, hours(1400, 1510), "Ann is down for another ride at the same time."),
    (art, hours(1400, 1510), "The Ash van is down for another ride at the same time."),
    (art, hours(1800, 1946), "Art isn't free to drive then."),
  )
  pool =
    after([:add_driver(back(:wednesday, school), ann), :add_driver(back(:wednesday, swim), driver)])
  expect texts(pool).is_empty()
  expect texts(edited(pool, people => people.activities[swim].span = span)).has(text)
}

test "an own trip is flagged once each parent has a ride that at least touches it" {
  (swim_starts, touches) = each((1530, true), (1531, false))
  homeward = back(:wednesday, school)
  pool = after([
    :not_going(journey(amy, there(:wednesday, swim))),
    :own_parent(journey(amy, homeward)),
    :add_driver(homeward, ann),
    :add_driver(there(:wednesday, swim), art),
  ])
  moved = edited(pool, people => people.activities[swim].span = hours(swim_starts, 1900))
  flag = "Amy is down to go with their own parent, who is driving for the pool then."
  expect texts(moved).has(flag) == touches
}

test "an own trip isn't flagged for a family with no driver, no free time or no car" {
  pool = after([:own_parent(journey(ben, back(:monday, school)))])
  lacking = each(
    edited(pool, people => people.remove_driver(bob)),
    edited(pool, people => people.drivers[bob].free_times.clear()),
    edited(pool, people => people.remove_car(coupe)),
  )
  expect texts(lacking).is_empty()
}

test "a child who leaves a club at school early is flagged once, when that trip is planned" {
  pool = edited(small_pool(), people => {
    people.activities[chess].days = [:tuesday]
    people.activities[chess].span = hours(1500, 1510)
    people.activities[soccer].drive = 31
  })

  expect texts(pool).is_empty()
  expect texts(changes.apply(pool, :own_parent(journey(ben, there(:tuesday, soccer))))) == [
    "Ben is left at Town Park with no way home.",
    "Ben is at Chess until 3:10 pm, but leaves for Soccer at 2:59 pm.",
  ]
}

test "the second child who's given the same booster is told that it's in use" {
  leg = there(:monday, school)
  planned = after([:add_driver(leg, ann), :fill_day(:monday)])
  pool = edited(planned, people => people.children[ben].needs_booster = true)
  expect texts(changes.apply(pool, :lend(journey(ben, leg), Loan { booster: red })))[0]
    == "Ben has no booster in Ann's car. red booster is under another child then."
}

test "a baby's own trip is flagged if it leaves by the minute that her parent's ride ends" {
  (swim_starts, touches) = each((1530, true), (1531, false))
  driving = edited(after([:add_driver(back(:wednesday, school), cat)]), people => {
    people.activities[swim].children = [baby]
    people.activities[swim].span = hours(swim_starts, 1900)
  })

  pool = changes.apply(driving, :own_parent(journey(baby, there(:wednesday, swim))))
  expect of_week(pool).any(flag => flag.kind == :two_cars) == touches
}

// The Ashes have Amy at Swim and Ben at Chess on Wednesday, and take both of them themselves.
fn two_own_trips(chess_at: Str, chess_time: Span, chess_leg: Leg, drivers: [DriverId]) -> Pool {
  var pool = edited(small_pool(), people => {
    people.children[ben].family = ash
    people.activities[swim].children = [amy, cal]
    people.activities[chess] = Activity {
      ..people.activities[chess],
      place: chess_at,
      days: [:wednesday],
      span: chess_time,
    }

    for driver in [ann, art] {
      if not drivers.has(driver) { people.remove_driver(driver) }
    }
  })

  for own in [journey(amy, back(:wednesday, swim)), journey(ben, chess_leg)] {
    pool = changes.apply(pool, :own_parent(own))
  }

  pool
}

fn named(pool: Pool, kind: Kind) -> List<ChildId> {
  of_week(pool).filter(flag => flag.kind == kind).flat_map(flag => flag.children)
}

test "own trips to and from one place need two drivers, unless the family has entered none" {
  to_chess = there(:wednesday, chess)
  count = each(0, 1, 2)
  pool = two_own_trips("City Pool", hours(1920, 1940), to_chess, [ann, art][..count])
  expect named(pool, :parent_elsewhere) == [amy, ben].filter(_ => count == 1)
}

test "a trip that's flagged for a pool ride gets no second flag, but still takes a parent" {
  // Ann's ride ends as Ben's trip leaves, and that ends as Amy's does.
  var pool = two_own_trips("Library", hours(1800, 1845), back(:wednesday, chess), [ann])
  pool = edited(pool, people => people.activities[swim].span = hours(1845, 1900))
  pool = changes.apply(pool, :add_driver(there(:wednesday, swim), ann))
  expect named(pool, :parent_driving) == [ben] and named(pool, :parent_elsewhere) == [amy]
}

test "an only driver who's fetching another child from the same activity is as good as home" {
  leg = back(:monday, school)
  planned = after([
    :add_driver(leg, ann),
    :seat(journey(cal, leg), RideId(1)),
    :own_parent(journey(ben, leg)),
  ])
  pool = edited(planned, people => {
    people.children[ben].family = cedar
    people.children[cal].comes_with = cat
  })

  expect texts(pool).is_empty()
}
