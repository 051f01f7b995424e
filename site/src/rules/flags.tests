import ./changes
import ./fixture {
  after, amy, ann, art, baby, back, ben, cat, hours, journey, school, soccer, swim, there,
}

fn texts(pool: Pool) -> List<Text> { of_week(pool).map(flag => flag.text) }

test "children who are stuck together share a flag, which says what they're missing" {
  leg = there(:tuesday, school)
  pool = after([:own_parent(journey(amy, leg)), :own_parent(journey(ben, leg))])
  expect texts(pool) == ["Amy and Ben are left at Elm School with no ride on to Soccer."]
  expect verdict(pool, of_week(pool), :tuesday) == :stranded(2)
  expect verdict(pool, of_week(pool), :monday) == :to_plan(6)
  expect verdict(pool, of_week(pool), :sunday) == :nothing_on
}

test "a baby whose parent is driving needs a seat" {
  leg = back(:monday, school)
  pool = after([:add_driver(leg, cat), :start_over(journey(baby, leg))])
  expect texts(pool) == ["Baby has to come along with Cat, and has no seat."]
}

test "moving an activity shows up the rides that no longer work" {
  (driver, span, text) = each(
    (ann, hours(1400, 1510), "Ann is down for another ride at the same time."),
    (art, hours(1400, 1510), "The Ash van is down for another ride at the same time."),
    (art, hours(1800, 1946), "Art isn't free to drive then."),
  )
  pool =
    after([:add_driver(back(:wednesday, school), ann), :add_driver(back(:wednesday, swim), driver)])
  expect texts(pool).is_empty()
  var moved = copy pool.roster
  moved.activities[swim].span = span
  expect texts(changes.with_roster(pool, moved)).has(text)
}
