// The days of a week, and the times within a day.
import json { Json }
import time

pub table Day | title: Str  | short: Str {
  monday      | "Monday"    | "Mon"
  tuesday     | "Tuesday"   | "Tue"
  wednesday   | "Wednesday" | "Wed"
  thursday    | "Thursday"  | "Thu"
  friday      | "Friday"    | "Fri"
  saturday    | "Saturday"  | "Sat"
  sunday      | "Sunday"    | "Sun"
}

pub Day is Json

pub const school_days: List<Day> = [:monday, :tuesday, :wednesday, :thursday, :friday]
pub const minutes_in_day = 24 * 60

// A time of day, counted from midnight.
pub type Minute = Int where 0 <= it < minutes_in_day

pub data Span is Json { from: Minute, to: Minute } where from < to

pub const all_day = Span { from: 0, to: minutes_in_day - 1 }

// Spans that only touch count too, since nobody ends one drive and starts another in one minute.
pub fn Span.meets(self, other: Span) -> Bool { @from <= other.to and other.from <= @to }

pub fn Span.text(self) -> Text { "{clock(@from)} – {clock(@to)}" }

pub fn clock(minute: Minute) -> Text {
  hour = minute / 60
  "{(hour + 11) % 12 + 1}:{(minute % 60).zero_pad(2)} {if hour < 12 { "am" } else { "pm" }}"
}

// Counts from the start of Monday, so that times on different days can be compared.
pub fn Day.at(self, minute: Minute) -> Int { Int(self) * minutes_in_day + minute }

pub fn Day.date(self, monday: time.Date) -> time.Date? { monday.plus_days(Int(self)) }

// Three or more days in a row are written as a range, such as "Mon–Fri".
pub fn days_text(days: [Day]) -> Text {
  in_order = Day.all.filter(day => days.has(day))
  first = in_order.first() else return "Never"
  last = in_order[in_order.size - 1]
  if in_order.size >= 3 and Int(last) - Int(first) == in_order.size - 1 {
    return "{first.short}–{last.short}"
  }

  in_order.map(day => "{day.short}").join(", ")
}

pub fn date_text(date: time.Date) -> Text {
  "{time.month_names[date.month - 1].first_bytes(3)} {date.day}"
}
