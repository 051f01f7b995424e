import test_tabs { BrowserTab }
import ./page_steps {
  edit_activity, flags, mended, show_day, show_lists, start_next_week, verdicts, warnings,
}

with test_tabs

fn start_soccer_at(tab: BrowserTab, time: Str) { edit_activity(tab, "Soccer", "From", time) }

fn tuesday_with_early_soccer() -> BrowserTab {
  tab = mended()
  start_soccer_at(tab, "15:05")
  expect flags(tab).is_empty()
  show_day(tab, "Tue")
  tab.click("Fill in Tuesday")
  tab
}

fn players_leave_at(time: Str) -> List<Text> {
  ["Zuri", "Kofi", "Mateo", "Orla"].map(child => {
    "{child} is at School until 3:00 pm, but leaves for Soccer at {time}."
  })
}

test "each child who's collected before school is over is flagged, to their family and driver" {
  tab = tuesday_with_early_soccer()
  expect flags(tab) == players_leave_at("2:50 pm") and verdicts(tab)[1] == "4 to fix"

  show_lists(tab, "Tuesday")
  listed = players_leave_at("2:50 pm").map(flag => "2:50 pm: {flag}")
  expect warnings(tab, "Murphy") == listed and warnings(tab, "Okafor") == listed[..2]
  expect warnings(tab, "Chen").is_empty()
}

test "leaving a minute before school ends is flagged, and leaving as it ends isn't" {
  tab = tuesday_with_early_soccer()
  start_soccer_at(tab, "15:14")
  expect flags(tab) == players_leave_at("2:59 pm")
  start_soccer_at(tab, "15:15")
  expect flags(tab).is_empty() and verdicts(tab)[1] == "All set"
}

test "a child who leaves early doesn't hold up the next week" {
  tab = tuesday_with_early_soccer()
  expect flags(tab).size == 4
  start_next_week(tab)
  expect tab.is_visible("Week of Mar 8")
}
