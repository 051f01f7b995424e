// The timetable: what's on each day, and when each leg is on the road.
import ./pool { Direction, Leg }
import ./roster { Activity, ActivityId, Roster }
import ./week { Day, Span }

// An activity on one of its days, with the times and the place that it has on that day.
pub data Outing { day: Day, key id: ActivityId, activity: Activity }

pub fn Outing.leg(self, direction: Direction) -> Leg { Leg { day: @day, activity: @id, direction } }

pub fn on_day(roster: Roster, day: Day) -> List<Outing> {
  claim every id, activity in roster.activities {
    if activity.days.has(day) {
      result.has(Outing { day, id, activity: activity.as_on(day) })
    }
  }

  claim every outing in result {
    outing.day == day
      and roster.activities.get(outing.id) is some(usual)
      and identical(outing.activity, usual.as_on(day))
      and outing.activity.days.has(day)
  }

  all = roster.activities.map((id, activity) => Outing { day, id, activity: activity.as_on(day) })
  all.filter(outing => outing.activity.days.has(day)).sorted_by(outing => outing.activity.span.from)
}

pub fn has_leg(roster: Roster, leg: Leg) -> Bool {
  roster.activities.get(leg.activity)?.days.has(leg.day) else false
}

// A ride there arrives as the activity starts, and a ride back leaves as it ends.
pub spec fn first_and_last_minute(roster: Roster, leg: Leg) -> (Int, Int)? {
  activity = try roster.activities.get(leg.activity)?.time_and_place(leg.day)
  first: Int = if leg.direction == :back {
    activity.span.to
  } else {
    activity.span.from - activity.drive
  }

  (first, first + activity.drive)
}

pub fn on_the_road(roster: Roster, leg: Leg) -> Span {
  claim first_and_last_minute(roster, leg) is some((first, last))
    and result.from == first
    and result.to == last

  activity = roster.activities[leg.activity].time_and_place(leg.day)
  match leg.direction {
    :there => Span { from: activity.span.from - activity.drive, to: activity.span.from }
    :back => Span { from: activity.span.to, to: activity.span.to + activity.drive }
  }
}

// A day's legs, in the order in which they leave.
pub fn legs(roster: Roster, day: Day) -> List<Leg> {
  claim every leg: Leg {
    if leg.day == day and has_leg(roster, leg) { result.has(leg) }
  }

  claim every leg in result { leg.day == day and has_leg(roster, leg) }

  both_ways = on_day(roster, day).flat_map(outing => [outing.leg(:there), outing.leg(:back)])
  both_ways.sorted_by(leg => on_the_road(roster, leg).from)
}
