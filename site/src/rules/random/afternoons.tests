// Draws a crowded Tuesday afternoon and plans it at random. After each change, it asks plain models
// whether the families could do what their lists say.
import ../changes { Change }
import ../fixture {
  ann, art, ash, cat, cedar, chess, edited, school, small_pool, small_roster, soccer, swim, there,
}
import ../flags
import ./model
import ./model_board
import ../outings
import ../pool { Absence, Journey, Leg, Outage, Pool }
import ../roster { Activity, CarId, ChildId, DriverId, FamilyId, Roster }
import ./sessions
import ../week { Day, Span }

// The fixture has up to four of each thing, numbered from 1.
type Number = Int where 1 <= it <= 4
type Position = Int where 0 <= it < 8

// Times are drawn from a few, so that they often touch, or miss by one minute.
const minutes = [1, 5, 10, 14, 15, 16, 30, 60]

data Club {
  is_changed: Bool,
  gap: Position?,
  length: Position,
  drive: Position,
  is_at_school: Bool,
  left_out: List<Number>,
}

type Move =
  | add_driver
  | remove_ride
  | own_parent
  | not_going
  | start_over
  | someone_home
  | nobody_home
  | fill_day
  | put_back_on
  | leave_activity
  | drop_child
  | drop_driver
  | driver_out
  | car_out
  | find_cover

data Turn { move: Move, number: Number, position: Position }

// Gives an activity these values on Tuesday alone, and usually holds it somewhere else at dawn.
fn for_one_day(activity: Activity, number: Int) -> Activity {
  changed_days = Map.of_pairs([(Day.tuesday, activity.usual())])
  span = Span { from: 5 * 60 + number * 30, to: 5 * 60 + number * 30 + 20 }
  Activity { ..activity, place: "Hall {number}", span, drive: 7, changed_days }
}

// The clubs follow school, one after another.
fn timetable(clubs: [Club; 3]) -> Roster {
  var people = small_roster(), now = 15 * 60
  for i, id in [soccer, swim, chess] {
    club = clubs[i]
    from = now + (club.gap.map(gap => minutes[gap]) else 0)
    now = from + minutes[club.length]
    people.activities[id] = Activity {
      name: people.activities[id].name,
      place: if club.is_at_school { "Elm School" } else { "Town Park" },
      days: [:tuesday],
      span: Span { from, to: now },
      drive: minutes[club.drive],
      children: people.children.keys().filter(child => not club.left_out.has(Int(child))),
    }

    if club.is_changed {
      people.activities[id] = for_one_day(people.activities[id], i)
    }
  }

  people
}

fn play(pool: Pool, turn: Turn) -> Pool {
  leg = outings.legs(pool.roster, :tuesday)[turn.position]
  journey = Journey { leg, child: ChildId(turn.number) }
  change: Change = match turn.move {
    :add_driver => :add_driver(leg, DriverId(turn.number))
    :remove_ride => :remove_ride(pool.rides_on(leg).last() else return pool)
    :own_parent => :own_parent(journey)
    :not_going => :not_going(journey)
    :start_over => :start_over(journey)
    :someone_home => :someone_home(first_alone(pool) else journey)
    :nobody_home => :nobody_home(pool.met_at_home.first() else journey)
    :fill_day => :fill_day(:tuesday)
    :put_back_on => :put_back_on(:tuesday, leg.activity)
    :driver_out =>
      sessions.out_around(pool, :driver(DriverId(turn.number)), leg, turn.position + turn.number)
    :car_out =>
      sessions.out_around(pool, :car(CarId(turn.number)), leg, turn.position + turn.number)
    :find_cover => :find_cover(:tuesday)
    :leave_activity => return edited(pool, people => {
      people.activities[leg.activity].children.retain(child => child != journey.child)
    })
    :drop_child => return edited(pool, people => people.remove_child(journey.child))
    :drop_driver => return edited(pool, people => people.remove_driver(DriverId(turn.number)))
  }

  changes.apply(pool, change)
}

fn first_alone(pool: Pool) -> Journey? {
  flag = try flags.of_week(pool).first_where(it => it.kind == :empty_house)
  Journey { leg: flag.leg, child: flag.children[0] }
}

// A change to who's going takes away the rides that are for nobody, and no others.
fn check_rides_kept(before: Pool, pool: Pool) {
  expect pool.rides == before.rides.filter((_, ride) => not model.is_unattended(pool, ride.leg))
}

// Only being told so puts someone at home, or takes them away while the child still has that trip.
fn check_meetings_kept(before: Pool, pool: Pool) {
  kept = model.week_trips(pool).filter(trip => trip.along_with is none).map(trip => trip.journey)
  expect pool.met_at_home == before.met_at_home.filter(journey => kept.has(journey))
}

fn check_each_turn(take pool: Pool, turns: [Turn]) {
  model_board.check(pool)
  for turn in turns {
    before = copy pool
    pool = play(pool, turn) catch _ { continue }
    if turn.move is :not_going | :put_back_on | :leave_activity | :drop_child {
      check_rides_kept(before, pool)
    }

    if turn.move is not :someone_home | :nobody_home { check_meetings_kept(before, pool) }
    if turn.move == :fill_day { sessions.check_filled(before, pool, :tuesday) }
    if turn.move == :find_cover { sessions.check_covered(before, pool, :tuesday) }
    sessions.check_none_out_is_given(before, pool)
    model_board.check(pool)
  }
}

test "no plan that can't happen goes out without a warning" (clubs: [Club; 3], turns: List<Turn>) {
  set_time_limit(2m)
  var pool = changes.with_roster(small_pool(), timetable(clubs))

  // Monday's rides are there to be mistaken for Tuesday's.
  monday_only = changes.apply(pool, :fill_day(:monday))
  pool = changes.apply(monday_only, :fill_day(:tuesday))
  sessions.check_filled(monday_only, pool, :tuesday)
  check_each_turn(pool, turns)
}

// Each child has an activity of their own, and they're all on at about the same time.
type Near = Int where 0 <= it < 7
type Household = ash | with_ann | with_art | with_cat

data Errand {
  household: Household,
  start: Near,
  length: Near,
  drive: Near,
  is_at_school: Bool,
  is_changed: Bool,
}

type Booking = own_parent | driver(Number)

fn side_by_side(errands: [Errand; 4]) -> Roster {
  var people = small_roster()
  for i, id in [school, soccer, swim, chess] {
    errand = errands[i]
    from = 15 * 60 + minutes[errand.start]
    people.activities[id] = Activity {
      name: people.activities[id].name,
      place: if errand.is_at_school { "Elm School" } else { "Town Park" },
      days: [:tuesday],
      span: Span { from, to: from + minutes[errand.length] },
      drive: minutes[errand.drive],
      children: [ChildId(Int(id))],
    }

    if errand.is_changed {
      people.activities[id] = for_one_day(people.activities[id], i)
    }

    edit child = people.children[ChildId(Int(id))]
    child.family = if errand.household == :with_cat { cedar } else { ash }
    child.comes_with = match errand.household {
      :ash => none
      :with_ann => ann
      :with_art => art
      :with_cat => cat
    }
  }

  people
}

fn book(pool: Pool, leg: Leg, booking: Booking) -> Pool {
  journey = Journey { leg, child: ChildId(Int(leg.activity)) }
  :driver(number) = booking else return changes.apply(pool, :own_parent(journey))
  with_car = changes.apply(pool, :add_driver(leg, DriverId(number)))
  changes.apply(with_car, :seat(journey, with_car.rides_on(leg)[0]))
}

fn booked(errands: [Errand; 4], bookings: [Booking; 8]) -> Pool {
  var pool = changes.with_roster(small_pool(), side_by_side(errands))
  for i, leg in outings.legs(pool.roster, :tuesday) {
    pool = book(pool, leg, bookings[i]) catch _ { continue }
  }

  pool
}

test "the warnings are right when a family's children are at different activities at once" (
  errands: [Errand; 4],
  bookings: [Booking; 8],
  turns: [Turn; 3],
) {
  set_time_limit(2m)
  check_each_turn(booked(errands, bookings), turns)
}

// A few minutes out, which may begin or end partway through a trip.
data TimeOut { start: Near, length: Near }

test "the warnings are right when each parent is out for a different part of the afternoon" (
  errands: [Errand; 4],
  bookings: [Booking; 8],
  times_out: [TimeOut?; 3],
) {
  set_time_limit(2m)
  var pool = booked(errands, bookings)
  for i, parent in [ann, art, cat] {
    out = times_out[i] else continue
    from = 15 * 60 + minutes[out.start]
    span = Span { from, to: from + minutes[out.length] }
    pool = changes.apply(pool, :mark_out(Outage { day: :tuesday, who: :driver(parent) }, span))
  }

  model_board.check(pool)
}
