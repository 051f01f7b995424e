// The page's one car pool, which is saved in the browser. Every change to it comes through here.
import json { Json }
import locale
import storage
import time
import extra/undo
import widgets/toasts
import ./rules/changes { Change }
import ./rules/copying
import ./rules/entries { Entry, Invalid, Record }
import ./rules/flags
import ./rules/next_week
import ./rules/pool { Pool, Refusal }
import ./rules/roster { ActivityId, Roster }
import ./rules/sample
import ./rules/week { Day }
import ./rules/wording

data Saved is Json { pool: Pool, is_sample: Bool = false }

var today = locale.local_date(Clock.now()) else time.date(Clock.now())
pub var history = undo.History<Saved>.new(max_steps: 200)

live fresh_sample = Saved { pool: sample.half_planned(week_to_plan(@today)), is_sample: true }

// Undo would erase what another tab has saved, so its history ends there.
live saved = storage.slot(
  "car-pool",
  @fresh_sample,
  from_text: read_saved,
  area: :unsent,
  on.outside_change: @history.clear(),
)

pub live pool = @saved.value.pool
pub live roster = @pool.roster
pub live flagged = flags.of_week(@pool)
pub live is_sample = @saved.value.is_sample
pub live is_unreadable = @saved.is_unreadable
pub live days_into_week = time.days_between(@pool.monday, @today)
pub live is_week_over = @days_into_week >= 7

// At the weekend, it's the coming week that needs planning.
fn week_to_plan(date: time.Date) -> time.Date { (date.plus_days(2) else date).monday() }

// A plan for something that's missing is dropped, which is better than losing the whole pool.
fn read_saved(text: Str) -> Saved? {
  found = try json.try_decode<Saved>(text)
  if not found.pool.roster.is_whole() { return none }
  tidied = changes.with_roster(found.pool, found.pool.roster) catch _ { return none }
  Saved { ..found, pool: tidied }
}

fn keep(take next: Saved) {
  if next == @saved.value { return }
  @history.record(@saved.value)
  @saved.set(next)
}

// Returns why the change was refused, if it was.
fn try_to(make: fn(Pool) -> Pool fails Refusal | Invalid) -> Text? {
  @saved.read_again()
  next = make(@pool) catch problem {
    return match problem {
      Refusal(refusal) => wording.refusal(@pool, refusal)
      Invalid(invalid) => invalid.reason
    }
  }

  keep(Saved { ..@saved.value, pool: next })
  none
}

// Returns why the change is refused, for a form to show.
pub fn try_change(change: Change) -> Text? { try_to(before => changes.apply(before, change)) }

// Returns false, and tells the person why, if the change is refused.
pub fn apply(change: Change) -> ignorable Bool {
  reason = try_change(change) else return true
  toasts.show(reason, kind: :warning)
  false
}

// The rides are counted in the pool that's copied, which another tab may only just have changed.
pub fn copy_day(from: Day, to: Day) {
  @saved.read_again()
  had = copying.count_rides(@pool, to)
  if not apply(:copy_day(from, to)) { return }
  offered = copying.count_rides(@pool, from).with_noun("ride", "rides")
  toasts.show("Copied {copying.count_rides(@pool, to) - had} of {from.title}'s {offered}.")
}

// Returns what's wrong with the entry, if it can't be saved.
pub fn save(opened: Entry, entry: Entry) -> Text? {
  try_to(before => changes.with_roster(before, entries.save_form(before.roster, opened, entry)))
}

pub fn back_to_usual(day: Day, id: ActivityId) {
  reason = try_to(
    before => changes.with_roster(before, entries.back_to_usual(before.roster, day, id))
  ) else return
  toasts.show(reason, kind: :warning)
}

pub fn remove(record: Record) {
  reason =
    try_to(before => changes.with_roster(before, entries.remove(before.roster, record))) else return
  toasts.show(reason, kind: :warning)
}

pub fn begin_week(choices: next_week.Choices) -> Text? {
  try_to(before => next_week.begin(before, choices))
}

pub fn move_week(monday: time.Date) -> Text? {
  try_to(before => {
    var moved = copy before
    moved.monday = monday
    moved
  })
}

pub fn start_empty() { keep(Saved { pool: Pool(Roster {}, week_to_plan(@today)) }) }

pub fn load_sample() { keep(@fresh_sample) }

pub fn backup() -> Text { json.encode(@saved.value) }

fn read_backup(text: Str) -> Saved? {
  found = try read_saved(text)
  if entries.keeps_the_rules(found.pool.roster) and found.pool.has_room_to_count() {
    found
  } else {
    none
  }
}

// Returns false if the text isn't a backup, or was edited into something that can't be used.
pub fn restore(text: Str) -> Bool {
  keep(read_backup(text) else return false)
  true
}

pub fn step_back() {
  var version = copy @saved.value
  if @history.undo(edit version) { @saved.set(version) }
}

pub fn step_forward() {
  var version = copy @saved.value
  if @history.redo(edit version) { @saved.set(version) }
}
