// Phrases that the board and the pickup lists share.
import ./outings
import ./pool { DriverOrCar, Journey, Leg, Pool, Refusal }
import ./roster { CarId, ChildId, Roster, Spot }
import ./week { Span }

pub fn list(items: [Text]) -> Text {
  last = items.last() else return ""
  if items.size == 1 { last } else { "{items[..items.size - 1].join(", ")} and {last}" }
}

pub fn children(roster: Roster, ids: [ChildId]) -> Text {
  list(ids.map(id => roster.children[id].name))
}

pub fn driver_of(pool: Pool, journey: Journey) -> Text {
  ride = pool.ride_of(journey) else return "{pool.roster.children[journey.child].name}'s parent"
  pool.roster.drivers[ride.driver].name
}

pub fn car(roster: Roster, id: CarId) -> Text {
  "{roster.families[roster.cars[id].family].name} {roster.cars[id].name}"
}

pub fn driver_or_car(roster: Roster, who: DriverOrCar) -> Text {
  match who {
    :driver(id) => roster.drivers[id].name
    :car(id) => "The {car(roster, id)}"
  }
}

pub fn is_out(roster: Roster, who: DriverOrCar, span: Span) -> Text {
  "{driver_or_car(roster, who)} is out {if span == week.all_day { "all day" } else { span.text() }}."
}

pub fn seats(roster: Roster, id: CarId) -> Text { roster.cars[id].seats.with_noun("seat", "seats") }

pub fn spot(roster: Roster, location: Spot) -> Text {
  match location {
    :home(family) => "the {roster.families[family].name} home"
    :car(id) => "the {car(roster, id)}"
    :place(name) => name
  }
}

pub fn at_spot(roster: Roster, location: Spot) -> Text {
  "{if location is :car(_) { "in" } else { "at" }} {spot(roster, location)}"
}

// Such as "to School" or "home from Soccer".
pub fn heading(roster: Roster, leg: Leg) -> Text {
  name = roster.activities[leg.activity].name
  if leg.direction == :there { "to {name}" } else { "home from {name}" }
}

pub fn leaves(roster: Roster, leg: Leg) -> Text {
  week.clock(outings.on_the_road(roster, leg).from)
}

// Such as "Priya and Sean are now driving home from School."
pub fn now_driving(pool: Pool, leg: Leg) -> Text {
  names = pool.rides_on(leg).map(id => pool.roster.drivers[pool.rides[id].driver].name)
  who = if names.is_empty() { "Nobody" } else { list(names) }
  "{who} {if names.size > 1 { "are" } else { "is" }} now driving {heading(pool.roster, leg)}."
}

pub fn refusal(pool: Pool, why: Refusal) -> Text {
  match why {
    :gone => "That's no longer on the board."
    :full => "That car is full."
    :not_own_parent => "A child who's only coming along rides with their own parent."
    :cannot_drive => "That driver or car isn't free then."
    :stranded => "A child still has no way home this week. Give them a ride or a pickup first."
    :not_later => "The board is on the week of {week.date_text(pool.monday)}. Choose a later one."
    :too_small(id) => {
      leg = pool.rides[id].leg
      riders = pool.riders(id).size.with_noun("rider", "riders")
      "That's too few seats. {leg.day.title}'s ride {heading(pool.roster, leg)} has {riders}."
    }
  }
}

expect list([]) == "" and list(["a"]) == "a" and list(["a", "b", "c"]) == "a, b and c"
