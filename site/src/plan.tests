import ./rules/fixture
import ./rules/pickup_list
import ./rules/pool { Outage }
import ./rules/roster { Family }
import ./rules/week { Day }

// Does a week's work on a pool, none of which may panic.
fn use_for_a_week(take opened: Pool) {
  for day in Day.all { opened = changes.apply(opened, :fill_day(day)) }
  found = flags.of_week(opened)
  for family, _ in opened.roster.families { _ = pickup_list.sheet(opened, found, family, none) }

  newcomers = Entry.family(none, Family { name: "Dale" })
  larger = entries.save_form(opened.roster, newcomers, newcomers)
  expect larger.families.size == opened.roster.families.size + 1

  monday = time.Date { year: 2030, month: 1, day: 7 }
  choices = next_week.Choices { monday, repeats_rides: true, returns_boosters: true }
  _ = next_week.begin(opened, choices) catch refusal { expect refusal is :stranded | :not_later }
}

test "a backup with any one number at a limit is refused, or else can be used" {
  set_time_limit(2m)
  outage = Outage { day: :tuesday, who: :driver(fixture.bob) }
  planned = fixture.after([:fill_day(:monday), :mark_out(outage, fixture.hours(800, 900))])
  changed = fixture.moved(planned, :tuesday, fixture.school, "Museum", fixture.hours(900, 1200))
  text = json.encode(Saved { pool: changed })
  expect read_backup(text) is not none
  starts = List
    .filled_by(text.size - 1, i => i + 1)
    .filter(i => text[i].is_digit() and not text[i - 1].is_digit())
  start = starts[each(0..starts.size)]
  end = text.bytes.skip(start, ascii_set("0123456789"))
  number = each(Int.min_value(), 0, Int.max_value() - 1, Int.max_value())
  if read_backup("{text[..start]}{number}{text[end..]}") is some(found) {
    use_for_a_week(found.pool)
  }
}

test "a pool that was saved before anyone could be said to be home still opens" {
  current = Saved { pool: fixture.after([:fill_day(:monday)]) }
  older = json.encode(current).replace(`"met_at_home":[],`, "")
  expect not older.contains("met_at_home")
  expect read_saved(older) == current and read_backup(older) == current
}

test "a pool that was saved before one day could be changed still opens" {
  current = Saved { pool: fixture.after([:fill_day(:monday)]) }
  older = json.encode(current).replace(`,"changed_days":[]`, "").replace(`"outages":[],`, "")
  expect not older.contains("changed_days") and not older.contains("outages")
  expect read_saved(older) == current and read_backup(older) == current
}
