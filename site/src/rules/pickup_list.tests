import ./fixture {
  after, amy, ash, back, ben, birch, bob, cal, cat, cedar, coupe, edited, journey, red, school,
  there, wagon,
}
import ./flags
import ./pool { Loan }

const to_school = there(:monday, school)
const from_school = back(:monday, school)

// Cat takes Amy in and keeps her booster, Bob fetches it and brings her back, and Cal is forgotten.
fn monday_for(family: FamilyId) -> Text {
  pool = after([
    :add_driver(to_school, cat),
    :fill_car(RideId(1)),
    :lend(journey(amy, to_school), Loan { booster: red, stays_in_car: true }),
    :own_parent(journey(ben, to_school)),
    :add_driver(from_school, bob),
    :fill_car(RideId(2)),
    :lend(journey(amy, from_school), Loan {
      booster: red,
      stays_in_car: true,
      fetched_from: :car(wagon),
    }),
  ])
  as_text(pool.roster.families[family].name, sheet(pool, flags.of_week(pool), family, :monday))
}

test "a driver's list has their stops, their stranded child and the booster to hand over" {
  expect monday_for(cedar) == """
    Car pool: Cedar family

    Monday, Jan 4
    • 8:15 am: Cat drives to School for 8:30 am (wagon, 3 of 3 seats).
       Pick up Cal and Baby at the Cedar home.
       Pick up Amy at the Ash home (1 Ash Lane).
       Drop off Amy and Cal at Elm School.
       Drop off Baby at the Cedar home.
       red booster for Amy: it's at the Ash home. Leave it in the Cedar wagon.
    • 3:00 pm: Bob needs red booster, which is in the Cedar wagon.
    ⚠ 3:00 pm: Cal is left at Elm School with no way home.

    """
}

test "a list has the family's own trips, its errands and what it ends up holding" {
  expect monday_for(birch) == """
    Car pool: Birch family

    Monday, Jan 4
    • 8:15 am: You take Ben to School.
    • 3:00 pm: Bob drives home from School (coupe, 2 of 2 seats).
       Pick up Amy and Ben at Elm School.
       Drop off Amy at the Ash home (1 Ash Lane).
       Drop off Ben at the Birch home.
       red booster for Amy: fetch it first from the Cedar wagon. Leave it in the Birch coupe.

    Boosters at the end of the day
    • red booster (Ash) is in the Birch coupe.

    """
}

test "a family that isn't driving is told who has its child and its booster" {
  expect monday_for(ash) == """
    Car pool: Ash family

    Monday, Jan 4
    • 8:15 am: Cat takes Amy to School.
    • 8:15 am: Cat needs red booster, which is at the Ash home.
    • 3:00 pm: Bob brings Amy home from School.

    Boosters at the end of the day
    • red booster (Ash) is in the Birch coupe.

    """
}

test "a week's list leaves out the days with nothing on, and says what isn't planned" {
  list = sheet(after([]), [], ash, none).sections
  expect list.size == 5 and list[4].title == "Friday, Jan 8"
  expect list[1].entries.map(entry => entry.text) == [
    "8:15 am: No ride yet to School for Amy.",
    "3:15 pm: No ride yet to Soccer for Amy.",
    "5:00 pm: No ride yet home from Soccer for Amy.",
  ]
}

test "a driver is warned that another family's child has no booster" {
  pool = after([:add_driver(from_school, bob), :fill_car(RideId(1))])
  list = as_text("Birch", sheet(pool, flags.of_week(pool), birch, :monday))
  expect list.contains("⚠ 3:00 pm: Amy has no booster in Bob's car.\n")
}

test "a driver who's no longer free is on their own list, and on their riders'" {
  planned = after([:add_driver(to_school, bob), :seat(journey(cal, to_school), RideId(1))])
  pool = edited(planned, people => people.drivers[bob].free_times.clear())
  told = [ash, birch, cedar].filter(family => {
    list = as_text("", sheet(pool, flags.of_week(pool), family, :monday))
    list.contains("⚠ 8:15 am: Bob isn't free to drive then.\n")
  })

  expect told == [birch, cedar]
}

test "a family is told when another parent is coming for a booster, for a trip of their own" {
  pool = after([
    :fill_day(:monday),
    :lend(journey(amy, to_school), Loan { booster: red, stays_in_car: true }),
    :own_parent(journey(amy, from_school)),
    :lend(journey(amy, from_school), Loan { booster: red, fetched_from: :car(coupe) }),
  ])
  list = as_text("Birch", sheet(pool, flags.of_week(pool), birch, :monday))
  expect list.contains("• 3:00 pm: Amy's parent needs red booster, which is in the Birch coupe.\n")
}
