// The fields for some days of the week, and a stretch of time on each of them.
import time { TimeOfDay }
import ../rules/week { Day, Minute, Span }

// The times are none while they're blank or half typed.
pub data When { days: List<Day>, from: TimeOfDay?, to: TimeOfDay? }

pub fn When.new(days: [Day], span: Span) -> When {
  When { days, from: time_of_day(span.from), to: time_of_day(span.to) }
}

fn time_of_day(minute: Minute) -> TimeOfDay? { TimeOfDay.of(minute / 60, minute % 60, 0) }

fn minute_of(moment: TimeOfDay) -> Minute { moment.hour * 60 + moment.minute }

pub fn When.span(self) -> Span? {
  (start, end) = (minute_of(try @from), minute_of(try @to))
  if start < end { Span { from: start, to: end } } else { none }
}

pub view WhenFields(edit when: When) {
  fn toggle(day: Day) {
    @when.days = Day.all.filter(other => @when.days.has(other) != (other == day))
  }

  <div class="day-toggles" role="group" aria-label="Days">
    for day in Day.all {
      <button type="button" aria-pressed={@when.days.has(day)} on.click={toggle(day)}>
        {day.short}
      </button>
    }
  </div>
  <TimeFields when={edit @when}/>
}

pub view TimeFields(edit when: When) {
  <div class="times">
    <label>"From" <input type="time" value={edit @when.from}/></label>
    <label>"Until" <input type="time" value={edit @when.to}/></label>
  </div>
}
