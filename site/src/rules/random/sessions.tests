// Plays moves at random on three planned days of the fixture's week.
import ../changes
import ../fixture { ash, baby, ben, cal, cat, cedar, hours, small_pool, small_roster, wagon }
import ../roster {
  Activity, ActivityId, Booster, BoosterId, Car, CarId, ChildId, DriverId, FamilyId, Roster,
}
import ../week { Day }
import ./model
import ./model_board
import ./model_changes
import ./moves { LegNumber, Midweek, Move, Number, Overlap, Turn }

const days: List<Day> = [:tuesday, :wednesday, :thursday]

// Three children need boosters, and the Birches have none, so Ben always borrows. The Cedars keep
// a spare in their car, the Ashes have two cars, and both Cedar children come along with Cat. The
// baby gets home from playgroup just as school ends.
fn borrowing_roster() -> Roster {
  var people = small_roster()
  people.children[ben].needs_booster = true
  people.children[baby].needs_booster = true
  people.children[cal].comes_with = cat
  people.cars[CarId(4)] = Car { name: "mini", family: ash, seats: 2 }
  people.boosters[BoosterId(2)] = Booster {
    name: "blue booster",
    family: cedar,
    starts_at: :home(cedar),
  }

  people.boosters[BoosterId(3)] = Booster {
    name: "spare booster",
    family: cedar,
    starts_at: :car(wagon),
  }

  people.activities[ActivityId(5)] = Activity {
    name: "Playgroup",
    place: "Town Hall",
    days: [:wednesday],
    span: hours(825, 1450),
    drive: 10,
    children: [baby],
  }

  people
}

fn run_session(people: Roster, turns: [Turn]) {
  var pool = changes.with_roster(small_pool(), people)
  for day in days { pool = changes.apply(pool, :fill_day(day)) }
  model_changes.play_and_check(pool, days, turns)
}

test "the rules hold after any run of changes" (turns: List<Turn>) {
  set_time_limit(2m)
  run_session(small_roster(), turns)
}

test "the rules hold while families borrow each other's boosters" (turns: List<Turn>) {
  set_time_limit(2m)
  run_session(borrowing_roster(), turns)
}

test "the borrowing pool does lend a booster to another family" {
  pool = changes.apply(changes.with_roster(small_pool(), borrowing_roster()), :fill_day(:tuesday))
  carried = model.carries(pool, model.week_trips(pool), BoosterId(3))
  expect carried.any(it => it.journey.child == ben)
}

type FamilyNumber = Int where 1 <= it <= 3

test "a day is filled well, whoever's children and cars they are" (
  families: [FamilyNumber; 3],
  seats: [Number; 3],
  earlier_drives: [Number; 4],
) {
  var people = small_roster()
  for i, family in families { people.children[ChildId(i + 1)].family = FamilyId(family) }
  for i, count in seats { people.cars[CarId(i + 1)].seats = count }
  for i, count in earlier_drives { people.drivers[DriverId(i + 1)].earlier_drives = count }
  empty = changes.with_roster(small_pool(), people)
  model_changes.check_filled(empty, changes.apply(empty, :fill_day(:tuesday)), :tuesday)
}

data Out { is_car: Bool, number: Number, leg: LegNumber, when: Overlap }

test "cover is found well, whoever is out" (outs: [Out; 3]) {
  var pool =
    changes.apply(changes.with_roster(small_pool(), borrowing_roster()), :fill_day(:tuesday))
  for Out { is_car, number, leg, when } in outs {
    move: Move = if is_car { :car_out(number, when) } else { :driver_out(number, when) }
    pool = moves.play(pool, move, model.legs(pool, :tuesday)[leg % 4])
  }

  covered = changes.apply(pool, :find_cover(:tuesday))
  model_changes.check_covered(pool, covered, :tuesday)
  model_changes.check_none_out_is_given(pool, covered)
  model_board.check(covered)
}

// A session's days are mostly full, which leaves a copy little to do. Here one starts out empty.
test "a day is copied as it would be by hand, whatever was done to the two days" (
  to: Midweek,
  turns: [Turn; 8],
) {
  set_time_limit(2m)
  var pool = changes.with_roster(small_pool(), borrowing_roster())
  others = days.filter(day => day != to)
  for day in others { pool = changes.apply(pool, :fill_day(day)) }
  for turn in turns {
    leg = turn.leg_in(pool, days) else continue
    pool = moves.play(pool, turn.move, leg) catch _ { continue }
  }

  for from in others {
    before = copy pool
    pool = changes.apply(pool, :copy_day(from, to))
    model_changes.check_copied(before, pool, from, to)
    model_changes.check_none_out_is_given(before, pool)
  }

  model_board.check(pool)
}
