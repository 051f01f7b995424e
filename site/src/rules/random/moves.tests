// The moves that the random tests draw, and how each is played on a pool.
import ../boosters
import ../changes { Change }
import ../entries
import ../fixture { edited }
import ../flags
import ../outings
import ../pool { DriverOrCar, Journey, Leg, Loan, Outage, Pool }
import ../roster { ActivityId, BoosterId, CarId, ChildId, DriverId, FamilyId, Roster, TimeAndPlace }
import ../week { Day, Span }
import ./model

// The fixture has up to four of each thing, numbered from 1.
pub type Number = Int where 1 <= it <= 4

// These two count round whichever legs or boosters the pool still has.
pub type LegNumber = Int where 0 <= it < 24
type BoosterNumber = Int where 0 <= it < 3

// The fixture's days that have something on after school.
pub type Midweek = Day where it is :tuesday | :wednesday | :thursday

// A move is about its turn's leg, or else about that leg's last ride, its activity or its day.
pub data Turn { move: Move, leg: LegNumber }

pub type Move =
  | add_driver(driver: Number)
  | swap_driver(driver: Number)
  | swap_car(car: Number)
  | remove_ride
  | seat(child: Number)
  | own_parent(child: Number)
  | not_going(child: Number)
  | going_after_all(child: Number)
  | start_over(child: Number)
  | someone_home(child: Number)
  | nobody_home(child: Number)
  | lend(child: Number, booster: BoosterNumber)
  | leave_in_car(child: Number, booster: BoosterNumber)
  | fetch(child: Number, booster: BoosterNumber, from_car: Number)
  | fetch_from_where_it_is(child: Number)
  | take_back(child: Number)
  | fill_car
  | fill_day
  | call_off
  | put_back_on
  | change_day(shift: Shift, venue: Venue, drive: Drive)
  | back_to_usual
  | driver_out(driver: Number, when: Overlap)
  | car_out(car: Number, when: Overlap)
  | back_in(outage: Number)
  | find_cover
  | copy_day(from: Midweek)
  | leave_activity(child: Number)
  | drop_child(child: Number)
  | drop_driver(driver: Number)
  | edit_roster(Edit)

// The other edits to the roster count as one move, so that the pool isn't soon worn away.
type Edit =
  | seats(car: Number, seats: Number)
  | later(activity: Number, minutes: FewMinutes)
  | busier(driver: Number, minutes: FewMinutes)
  | outgrow(child: Number)
  | join(activity: Number)
  | comes_with(child: Number)
  | drop_car(car: Number)
  | drop_booster(booster: BoosterNumber)
  | drop_activity(activity: Number)
  | drop_family(family: Number)

type FewMinutes = Int where 0 <= it < 24
type Drive = Int where 5 <= it < 29

// These are enough for children to start or stop going straight on.
table Shift    | minutes: Int {
  much_earlier | -180
  earlier      | -20
  on_time      | 0
  later        | 25
}

// Two of these have activities already, so a child may find that they're already there.
table Venue | place: Str {
  school    | "Elm School"
  park      | "Town Park"
  museum    | "Museum"
}

// How a time out lies against a leg. It covers it, or just touches it, or just misses it.
pub type Overlap = all_day | first_minute | just_before | last_minute | just_after

fn one_of<T: Copy + Owned>(items: [T], number: Int) -> T? { items.get(number % max(1, items.size)) }

// Returns none if nothing is on any of the days.
pub fn Turn.leg_in(self, pool: Pool, days: [Day]) -> Leg? {
  one_of(days.flat_map(day => outings.legs(pool.roster, day)), @leg)
}

// Fails if the board refuses the move. One that has no ride, loan or outage to act on does nothing.
pub fn play(pool: Pool, move: Move, leg: Leg) -> Pool {
  ride = pool.rides_on(leg).last()
  change: Change = match move {
    :add_driver(driver) => :add_driver(leg, DriverId(driver))
    :swap_driver(driver) => :swap_driver(ride else return pool, DriverId(driver))
    :swap_car(car) => :swap_car(ride else return pool, CarId(car))
    :remove_ride => :remove_ride(ride else return pool)
    :seat(child) => :seat(on(leg, child), ride else return pool)
    :own_parent(child) => :own_parent(on(leg, child))
    :not_going(child) => :not_going(on(leg, child))
    :going_after_all(child) => :going_after_all(on(leg, child))
    :start_over(child) => :start_over(on(leg, child))
    :someone_home(child) => :someone_home(first_alone(pool) else on(leg, child))
    :nobody_home(child) => :nobody_home(pool.met_at_home.first() else on(leg, child))
    :lend(child, booster) => :lend(small_on(pool, leg, child), loan_of(pool, booster))
    :leave_in_car(child, booster) =>
      :lend(small_on(pool, leg, child), Loan { ..loan_of(pool, booster), stays_in_car: true })
    :fetch(child, booster, car) => {
      loan = Loan { ..loan_of(pool, booster), fetched_from: :car(CarId(car)) }
      :lend(small_on(pool, leg, child), loan)
    }
    :fetch_from_where_it_is(child) => {
      journey = small_on(pool, leg, child)
      loan = pool.ways.get(journey)?.loan() else return pool
      :lend(journey, Loan { ..loan, fetched_from: boosters.step_for(pool, journey)?.found_at })
    }
    :take_back(child) => :lend(small_on(pool, leg, child), none)
    :fill_car => :fill_car(ride else return pool)
    :fill_day => :fill_day(leg.day)
    :call_off => :call_off(leg.day, leg.activity)
    :put_back_on => :put_back_on(leg.day, leg.activity)
    :change_day(shift, venue, drive) => return with_day_changed(pool, leg, shift, venue, drive)
    :back_to_usual =>
      return changes.with_roster(pool, entries.back_to_usual(pool.roster, leg.day, leg.activity))
    :driver_out(driver, when) => out_around(pool, :driver(DriverId(driver)), leg, when)
    :car_out(car, when) => out_around(pool, :car(CarId(car)), leg, when)
    :back_in(outage) => :back_in(one_of(pool.outages.keys(), outage) else return pool)
    :find_cover => :find_cover(leg.day)
    :copy_day(from) => :copy_day(from, leg.day)
    :leave_activity(child) => return edited(pool, people => {
      people.activities[leg.activity].children.retain(other => other != ChildId(child))
    })
    :drop_child(child) => return edited(pool, people => people.remove_child(ChildId(child)))
    :drop_driver(driver) => return edited(pool, people => people.remove_driver(DriverId(driver)))
    :edit_roster(how) => return edited(pool, people => make_edit(edit people, how))
  }

  changes.apply(pool, change)
}

fn on(leg: Leg, child: Number) -> Journey { Journey { leg, child: ChildId(child) } }

// Counts round the children who need a booster, since a loan to any other is refused.
fn small_on(pool: Pool, leg: Leg, child: Number) -> Journey {
  small = pool.roster.children.filter((_, it) => it.needs_booster).keys()
  Journey { leg, child: one_of(small, child) else ChildId(child) }
}

fn booster_of(people: Roster, booster: BoosterNumber) -> BoosterId {
  one_of(people.boosters.keys(), booster) else BoosterId(1)
}

fn loan_of(pool: Pool, booster: BoosterNumber) -> Loan {
  Loan { booster: booster_of(pool.roster, booster) }
}

// Few trips end at an empty house, so one that's drawn at random would nearly always be refused.
fn first_alone(pool: Pool) -> Journey? {
  flag = try flags.of_week(pool).first_where(it => it.kind == :empty_house)
  Journey { leg: flag.leg, child: flag.children[0] }
}

fn out_around(pool: Pool, who: DriverOrCar, leg: Leg, when: Overlap) -> Change {
  (first, last) = model.driving_time(pool, leg)
  span = match when {
    :all_day => week.all_day
    :first_minute => Span { from: first - 30, to: first }
    :just_before => Span { from: first - 30, to: first - 1 }
    :last_minute => Span { from: last, to: last + 30 }
    :just_after => Span { from: last + 1, to: last + 30 }
  }

  :mark_out(Outage { day: leg.day, who }, span)
}

fn with_day_changed(pool: Pool, leg: Leg, shift: Shift, venue: Venue, drive: Drive) -> Pool {
  activity = pool.roster.activities[leg.activity]
  span = Span { from: activity.span.from + shift.minutes, to: activity.span.to + shift.minutes }
  opened = entries.Entry.one_day(leg.day, leg.activity, activity.time_and_place(leg.day))
  saved =
    entries.Entry.one_day(leg.day, leg.activity, TimeAndPlace { place: venue.place, span, drive })
  changes.with_roster(pool, entries.save_form(pool.roster, opened, saved))
}

fn make_edit(edit people: Roster, how: Edit) {
  match how {
    :seats(number, seats) => if edit people.cars.get(CarId(number)) is some(car) {
      car.seats = seats
    }
    :later(number, minutes) => if edit people.activities.get(ActivityId(number)) is some(activity) {
      activity.span.from = min(activity.span.from + minutes, activity.span.to - 1)
    }
    :busier(number, minutes) => if edit people.drivers.get(DriverId(number)) is some(driver) {
      driver.free_times[0].span.to = 15 * 60 + minutes
    }
    :outgrow(number) => if edit people.children.get(ChildId(number)) is some(child) {
      child.needs_booster = false
    }
    :join(number) => if edit people.activities.get(ActivityId(number)) is some(activity) {
      activity.children = people.children.keys()
    }
    :comes_with(number) => if edit people.children.get(ChildId(number)) is some(child) {
      child.comes_with = people.drivers.filter((_, it) => it.family == child.family).keys().first()
    }
    :drop_car(car) => people.remove_car(CarId(car))
    :drop_booster(booster) => people.remove_booster(booster_of(people, booster))
    :drop_activity(activity) => people.remove_activity(ActivityId(activity))
    :drop_family(family) => people.remove_family(FamilyId(family))
  }
}
