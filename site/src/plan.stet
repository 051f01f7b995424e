// The page's one car pool.
import locale
import time
import ./rules/sample

var today = locale.local_date(Clock.now()) else time.date(Clock.now())

pub live pool = sample.half_planned(week_to_plan(@today))
pub live roster = @pool.roster

// At the weekend, it's the coming week that needs planning.
fn week_to_plan(date: time.Date) -> time.Date { (date.plus_days(2) else date).monday() }
