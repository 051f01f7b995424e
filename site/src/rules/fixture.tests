// A small car pool that the tests of the rules share.
import time
import ./changes { Change }
import ./pool { Journey, Leg, Pool }
import ./roster {
  Activity, ActivityId, Booster, BoosterId, Car, CarId, Child, ChildId, Driver, DriverId, Family,
  FamilyId, FreeTime, Roster, TimeAndPlace,
}
import ./week { Day, Span }

pub const ash = FamilyId(1)
pub const birch = FamilyId(2)
pub const cedar = FamilyId(3)

pub const ann = DriverId(1)
pub const bob = DriverId(2)
pub const cat = DriverId(3)
pub const art = DriverId(4)

pub const van = CarId(1)
pub const coupe = CarId(2)
pub const wagon = CarId(3)

pub const amy = ChildId(1)
pub const ben = ChildId(2)
pub const cal = ChildId(3)
pub const baby = ChildId(4)

pub const red = BoosterId(1)

pub const school = ActivityId(1)
pub const soccer = ActivityId(2)
pub const swim = ActivityId(3)
pub const chess = ActivityId(4)

// Takes times as they're written on a 24-hour clock, so 830 is half past eight.
pub fn hours(from: Int, to: Int) -> Span {
  Span { from: from / 100 * 60 + from % 100, to: to / 100 * 60 + to % 100 }
}

fn activity(name: Str, place: Str, days: [Day], span: Span, children: [ChildId]) -> Activity {
  Activity { name, place, days, span, drive: 15, children }
}

// A person's initial is their family's, and the baby is a Cedar. Soccer comes straight after school
// on Tuesday, swimming long after it on Wednesday, and chess is at the school on Thursday.
pub fn small_roster() -> Roster {
  free_times: List<FreeTime> = [FreeTime { days: week.school_days, span: hours(700, 2000) }]
  var made = Roster { last_id: 10 }
  made.families[ash] = Family { name: "Ash", address: "1 Ash Lane", phone: "555-0101" }
  made.families[birch] = Family { name: "Birch" }
  made.families[cedar] = Family { name: "Cedar" }
  made.drivers[ann] = Driver { name: "Ann", family: ash, free_times, earlier_drives: 3 }
  made.drivers[bob] = Driver { name: "Bob", family: birch, free_times, earlier_drives: 1 }
  made.drivers[cat] = Driver { name: "Cat", family: cedar, free_times, earlier_drives: 2 }
  made.drivers[art] = Driver { name: "Art", family: ash, free_times, earlier_drives: 9 }
  made.cars[van] = Car { name: "van", family: ash, seats: 4 }
  made.cars[coupe] = Car { name: "coupe", family: birch, seats: 2 }
  made.cars[wagon] = Car { name: "wagon", family: cedar, seats: 3 }
  made.children[amy] = Child { name: "Amy", family: ash, needs_booster: true }
  made.children[ben] = Child { name: "Ben", family: birch }
  made.children[cal] = Child { name: "Cal", family: cedar }
  made.children[baby] = Child { name: "Baby", family: cedar, comes_with: cat }
  made.boosters[red] = Booster { name: "red booster", family: ash, starts_at: :home(ash) }
  made.activities[school] =
    activity("School", "Elm School", week.school_days, hours(830, 1500), [amy, ben, cal])
  made.activities[soccer] =
    activity("Soccer", "Town Park", [:tuesday], hours(1530, 1700), [amy, ben])
  made.activities[swim] = activity("Swim", "City Pool", [:wednesday], hours(1800, 1900), [amy, ben])
  made.activities[chess] = activity("Chess", "Elm School", [:thursday], hours(1510, 1600), [ben])
  made
}

pub fn small_pool() -> Pool {
  Pool(small_roster(), time.Date { year: 2027, month: 1, day: 4 })
}

pub fn there(day: Day, to: ActivityId) -> Leg { Leg { day, activity: to, direction: :there } }
pub fn back(day: Day, from: ActivityId) -> Leg { Leg { day, activity: from, direction: :back } }
pub fn journey(child: ChildId, leg: Leg) -> Journey { Journey { leg, child } }

pub fn after(steps: [Change]) -> Pool {
  var pool = small_pool()
  for change in steps { pool = changes.apply(pool, change) }
  pool
}

// Edits the roster without the forms' checks, and brings the plan up to date with it.
pub fn edited(pool: Pool, change: fn(edit Roster)) -> Pool {
  var people = copy pool.roster
  change(edit people)
  changes.with_roster(pool, people)
}

// Holds an activity at another time or place on one day.
pub fn moved(pool: Pool, day: Day, id: ActivityId, place: Str, span: Span) -> Pool {
  held = TimeAndPlace { place, span, drive: 15 }
  edited(pool, people => people.activities[id].changed_days[day] = held)
}
