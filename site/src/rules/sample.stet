// The car pool that a first visitor sees. Its Monday has the two mistakes that the board is for.
import time
import ./changes { Change }
import ./pool { Journey, Leg, Loan, Pool }
import ./roster {
  Activity, ActivityId, Booster, BoosterId, Car, CarId, Child, ChildId, Driver, DriverId, Family,
  FamilyId, FreeTime, Roster, Seats,
}
import ./week { Day, Span, school_days }

const mornings = FreeTime { days: school_days, span: span(7, 0, 9, 0) }
const afternoons = FreeTime { days: school_days, span: span(14, 30, 19, 0) }
const daytime = FreeTime { days: school_days, span: span(7, 30, 16, 0) }
const evenings = FreeTime { days: school_days, span: span(16, 30, 20, 0) }

pub fn half_planned(monday: time.Date) -> Pool {
  people = six_families()
  to_school = Leg { day: :monday, activity: people.activities.key_at(0), direction: :there }
  from_school = Leg { ..to_school, direction: :back }
  lily = Journey { leg: to_school, child: child_named(people, "Lily") }
  orla = Journey { leg: from_school, child: child_named(people, "Orla") }

  filled = planned(Pool(people, monday), [:fill_day(:monday)])
  loan = filled.ways[lily].loan() else panic("Lily has a booster of her own")
  forgotten = Loan { ..loan, stays_in_car: true }
  planned(filled, [:lend(lily, forgotten), :start_over(orla)])
}

fn planned(take pool: Pool, steps: [Change]) -> Pool {
  for change in steps {
    pool = changes.apply(pool, change) catch _ { panic("the sample's changes all fit") }
  }

  pool
}

fn six_families() -> Roster {
  var people = Roster {}
  okafor = add_family(edit people, "Okafor", "14 Alder Street")
  add_driver(edit people, okafor, "Ada", [mornings, evenings], 4)
  add_driver(edit people, okafor, "Emeka", [afternoons], 7)
  add_car(edit people, okafor, "minivan", 6)
  add_child(edit people, Child { name: "Zuri", family: okafor, needs_booster: true })
  add_child(edit people, Child { name: "Kofi", family: okafor })
  add_booster(edit people, okafor, "Blue booster")

  lind = add_family(edit people, "Lind", "3 Birch Court")
  freja = add_driver(edit people, lind, "Freja", [daytime], 5)
  add_car(edit people, lind, "wagon", 4)
  add_child(edit people, Child { name: "Nils", family: lind })
  add_child(edit people, Child { name: "Pip", family: lind, comes_with: freja })

  reyes = add_family(edit people, "Reyes", "88 Canal Road")
  add_driver(edit people, reyes, "Marco", [mornings], 4)
  add_driver(edit people, reyes, "Lucia", [afternoons], 7)
  add_car(edit people, reyes, "SUV", 4)
  add_car(edit people, reyes, "hatchback", 3)
  add_child(edit people, Child { name: "Sofia", family: reyes, needs_booster: true })
  add_child(edit people, Child { name: "Mateo", family: reyes })
  add_booster(edit people, reyes, "Orange booster")

  chen = add_family(edit people, "Chen", "21 Dover Lane")
  add_driver(edit people, chen, "Wei", [mornings, evenings], 6)
  add_car(edit people, chen, "sedan", 3)
  add_child(edit people, Child { name: "Lily", family: chen, needs_booster: true })
  add_booster(edit people, chen, "Purple booster")

  patel = add_family(edit people, "Patel", "5 Elm Terrace")
  add_driver(edit people, patel, "Priya", [daytime], 5)
  add_car(edit people, patel, "van", 5)
  add_child(edit people, Child { name: "Arjun", family: patel })

  murphy = add_family(edit people, "Murphy", "40 Ferry Way")
  add_driver(edit people, murphy, "Sean", [mornings, afternoons], 6)
  add_car(edit people, murphy, "jeep", 4)
  add_child(edit people, Child { name: "Orla", family: murphy })
  add_booster(edit people, murphy, "Spare booster")

  add_activities(edit people)
  people
}

fn add_activities(edit people: Roster) {
  school = Activity {
    name: "School",
    place: "Maple Elementary",
    days: school_days,
    span: span(8, 15, 15, 0),
    drive: 20,
    children: people.children.filter((_, child) => child.comes_with is none).keys(),
  }

  soccer = Activity {
    name: "Soccer",
    place: "Riverside Park",
    days: [:tuesday, :thursday],
    span: span(15, 20, 17, 0),
    drive: 15,
    children: ["Zuri", "Kofi", "Mateo", "Orla"].map(name => child_named(people, name)),
  }

  swimming = Activity {
    name: "Swimming",
    place: "Northside Pool",
    days: [:monday, :wednesday],
    span: span(17, 30, 18, 15),
    drive: 15,
    children: ["Nils", "Sofia", "Arjun"].map(name => child_named(people, name)),
  }

  for activity in [school, soccer, swimming] {
    id = ActivityId(people.new_id())
    people.activities[id] = activity
  }
}

fn span(from_hour: Int, from_minute: Int, to_hour: Int, to_minute: Int) -> Span {
  Span { from: from_hour * 60 + from_minute, to: to_hour * 60 + to_minute }
}

fn child_named(people: Roster, name: Str) -> ChildId {
  people.children.filter((_, child) => child.name == name).key_at(0)
}

fn add_family(edit people: Roster, name: Str, address: Str) -> FamilyId {
  id = FamilyId(people.new_id())
  count = people.families.size
  people.families[id] = Family { name, address, hue: count, phone: "555-010{count + 1}" }
  id
}

fn add_driver(
  edit people: Roster,
  family: FamilyId,
  name: Str,
  free_times: [FreeTime],
  earlier_drives: Int,
) -> ignorable DriverId {
  id = DriverId(people.new_id())
  people.drivers[id] = Driver { name, family, free_times, earlier_drives }
  id
}

fn add_car(edit people: Roster, family: FamilyId, name: Str, seats: Seats) {
  id = CarId(people.new_id())
  people.cars[id] = Car { name, family, seats }
}

fn add_child(edit people: Roster, child: Child) {
  id = ChildId(people.new_id())
  people.children[id] = child
}

fn add_booster(edit people: Roster, family: FamilyId, name: Str) {
  id = BoosterId(people.new_id())
  people.boosters[id] = Booster { name, family, starts_at: :home(family) }
}
