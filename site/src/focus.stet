// What the person is looking at. None of it is saved.
import ./plan
import ./rules/changes { Change }
import ./rules/flags/flag { Flag }
import ./rules/outings
import ./rules/pool { Journey, Leg }
import ./rules/roster { ChildId }
import ./rules/week { Day }

pub table Screen | title: Str {
  board          | "Board"
  lists          | "Lists"
  boosters       | "Boosters"
  turns          | "Turns"
  families       | "Families"
  activities     | "Activities"
}

pub var screen = Screen.board

// The board opens on today, but the sample's story is on Monday.
var chosen_day = if plan.is_sample {
  Day.monday
} else {
  Day.all.get(plan.days_into_week) else Day.monday
}

// The child who has been tapped, and on which leg.
pub var picked: Journey? = none

// The weekend shows only if something is on.
pub live days =
  Day.all.filter(it => week.school_days.has(it) or not outings.on_day(plan.roster, it).is_empty())

pub live day = if @days.has(@chosen_day) { @chosen_day } else { Day.monday }

pub fn show_screen(wanted: Screen) {
  @screen = wanted
  put_down()
}

pub fn show_day(wanted: Day) {
  @chosen_day = wanted
  put_down()
}

pub fn pick(journey: Journey) {
  @picked = if @picked == journey { none } else { journey }
}

pub fn put_down() { @picked = none }

// Makes a change for the child who's picked, and is done with them unless it's refused.
pub fn settle(change: Change) {
  if plan.apply(change) { put_down() }
}

pub fn lane_id(leg: Leg) -> HtmlName { "lane-{Int(leg.activity)}-{leg.direction.name}" }

// Goes to a leg, and picks the child there who needs something.
pub action show_leg(leg: Leg, child: ChildId?) {
  restart if running

  show_screen(:board)
  show_day(leg.day)
  @picked = child.map(it => Journey { leg, child: it })
  await next_draw()
  Window.focus(lane_id(leg))
  Window.scroll_to(lane_id(leg))
}

pub fn show_flag(flag: Flag) {
  show_leg(flag.leg, if flag.kind == :no_driver_or_car { none } else { flag.children.first() })
}
