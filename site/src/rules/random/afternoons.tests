// Draws a crowded Tuesday afternoon and plans it at random, to reach the plans that can't happen.
import ../changes
import ../fixture {
  ann, art, ash, cat, cedar, chess, school, small_pool, small_roster, soccer, swim,
}
import ../outings
import ../pool { Journey, Leg, Outage, Pool }
import ../roster { Activity, ChildId, DriverId, Roster }
import ../week { Day, Span }
import ./model_board
import ./model_changes
import ./moves { Move, Number, Turn }

// Times are drawn from a few, so that they often touch, or miss by one minute.
const minutes = [1, 5, 10, 14, 15, 16, 30, 60]
type Position = Int where 0 <= it < 8

// Only the moves that bear on who's where are drawn, so that each comes up often, and the timetable
// stays as it was drawn.
type AfternoonTurn = Turn where is_about_people(it.move)

fn is_about_people(move: Move) -> Bool {
  move is :add_driver(_) | :remove_ride | :own_parent(_) | :start_over(_) | :fill_day
    or move is :not_going(_) | :put_back_on | :someone_home(_) | :nobody_home(_)
    or move is :driver_out(_, _) | :car_out(_, _) | :find_cover
    or move is :leave_activity(_) | :drop_child(_) | :drop_driver(_)
}

data Club {
  is_changed: Bool,
  gap: Position?,
  length: Position,
  drive: Position,
  is_at_school: Bool,
  left_out: List<Number>,
}

// Gives an activity these values on Tuesday alone, and usually holds it somewhere else at dawn.
fn for_one_day(activity: Activity, number: Int) -> Activity {
  changed_days = Map.of_pairs([(Day.tuesday, activity.usual())])
  span = Span { from: 5 * 60 + number * 30, to: 5 * 60 + number * 30 + 20 }
  Activity { ..activity, place: "Hall {number}", span, drive: 7, changed_days }
}

// The clubs follow school, one after another.
fn timetable(clubs: [Club; 3]) -> Roster {
  var people = small_roster(), now = 15 * 60
  for i, id in [soccer, swim, chess] {
    club = clubs[i]
    from = now + (club.gap.map(gap => minutes[gap]) else 0)
    now = from + minutes[club.length]
    people.activities[id] = Activity {
      name: people.activities[id].name,
      place: if club.is_at_school { "Elm School" } else { "Town Park" },
      days: [:tuesday],
      span: Span { from, to: now },
      drive: minutes[club.drive],
      children: people.children.keys().filter(child => not club.left_out.has(Int(child))),
    }

    if club.is_changed {
      people.activities[id] = for_one_day(people.activities[id], i)
    }
  }

  people
}

test "no plan that can't happen goes out without a warning" (
  clubs: [Club; 3],
  turns: List<AfternoonTurn>,
) {
  set_time_limit(2m)
  var pool = changes.with_roster(small_pool(), timetable(clubs))

  // Monday's rides are there to be mistaken for Tuesday's.
  monday_only = changes.apply(pool, :fill_day(:monday))
  pool = changes.apply(monday_only, :fill_day(:tuesday))
  model_changes.check_filled(monday_only, pool, :tuesday)
  model_changes.play_and_check(pool, [:tuesday], turns)
}

// Each child has an activity of their own, and they're all on at about the same time.
type Near = Int where 0 <= it < 7
type Household = ash | with_ann | with_art | with_cat

data Errand {
  household: Household,
  start: Near,
  length: Near,
  drive: Near,
  is_at_school: Bool,
  is_changed: Bool,
}

type Booking = own_parent | driver(Number)

fn side_by_side(errands: [Errand; 4]) -> Roster {
  var people = small_roster()
  for i, id in [school, soccer, swim, chess] {
    errand = errands[i]
    from = 15 * 60 + minutes[errand.start]
    people.activities[id] = Activity {
      name: people.activities[id].name,
      place: if errand.is_at_school { "Elm School" } else { "Town Park" },
      days: [:tuesday],
      span: Span { from, to: from + minutes[errand.length] },
      drive: minutes[errand.drive],
      children: [ChildId(Int(id))],
    }

    if errand.is_changed {
      people.activities[id] = for_one_day(people.activities[id], i)
    }

    edit child = people.children[ChildId(Int(id))]
    child.family = if errand.household == :with_cat { cedar } else { ash }
    child.comes_with = match errand.household {
      :ash => none
      :with_ann => ann
      :with_art => art
      :with_cat => cat
    }
  }

  people
}

fn book(pool: Pool, leg: Leg, booking: Booking) -> Pool {
  journey = Journey { leg, child: ChildId(Int(leg.activity)) }
  :driver(number) = booking else return changes.apply(pool, :own_parent(journey))
  with_car = changes.apply(pool, :add_driver(leg, DriverId(number)))
  changes.apply(with_car, :seat(journey, with_car.rides_on(leg)[0]))
}

fn booked(errands: [Errand; 4], bookings: [Booking; 8]) -> Pool {
  var pool = changes.with_roster(small_pool(), side_by_side(errands))
  for i, leg in outings.legs(pool.roster, :tuesday) {
    pool = book(pool, leg, bookings[i]) catch _ { continue }
  }

  pool
}

test "the warnings are right when a family's children are at different activities at once" (
  errands: [Errand; 4],
  bookings: [Booking; 8],
  turns: [AfternoonTurn; 3],
) {
  set_time_limit(2m)
  model_changes.play_and_check(booked(errands, bookings), [:tuesday], turns)
}

// A few minutes out, which may begin or end partway through a trip.
data TimeOut { start: Near, length: Near }

test "the warnings are right when each parent is out for a different part of the afternoon" (
  errands: [Errand; 4],
  bookings: [Booking; 8],
  times_out: [TimeOut?; 3],
) {
  set_time_limit(2m)
  var pool = booked(errands, bookings)
  for i, parent in [ann, art, cat] {
    out = times_out[i] else continue
    from = 15 * 60 + minutes[out.start]
    span = Span { from, to: from + minutes[out.length] }
    pool = changes.apply(pool, :mark_out(Outage { day: :tuesday, who: :driver(parent) }, span))
  }

  model_board.check(pool)
}
