// What the person is looking at. None of it is saved.
import ./plan
import ./rules/outings
import ./rules/week { Day }

var chosen_day = Day.monday

// The weekend shows only if something is on.
pub live days =
  Day.all.filter(it => week.school_days.has(it) or not outings.on_day(plan.roster, it).is_empty())

pub live day = if @days.has(@chosen_day) { @chosen_day } else { Day.monday }

pub fn show_day(wanted: Day) { @chosen_day = wanted }
