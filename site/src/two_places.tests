import test_tabs { BrowserTab, css, open_tab }
import ./page_steps {
  add_activity, add_car, choose, edit_activity, enroll, flags_on, from_school, home_from,
  lists_with, mark_out, mended, show, show_day, start_next_week, to_soccer, verdicts,
}

with test_tabs

fn needed_elsewhere(children: [Str]) -> List<Text> {
  children.map(it => "{it} is down to go with their own parent, who is needed somewhere else then.")
}

fn freja_collects_from_two_schools() -> BrowserTab {
  tab = open_tab("/")
  add_activity(tab, "Preschool", "Acorns", "Pip", "Tue", ("13:00", "15:00"))
  show_day(tab, "Tue")
  choose(tab, from_school, "Nils", "Own parent picks up")
  choose(tab, home_from("Preschool"), "Pip", "Own parent picks up")
  tab
}

test "a family's only driver is warned of two pickups at once, which don't hold up the next week" {
  set_time_limit(2m)
  tab = freja_collects_from_two_schools()
  expect flags_on(tab, "Tue") == needed_elsewhere(["Nils", "Pip"])
  expect verdicts(tab)[1] == "2 to fix"
  for flag in needed_elsewhere(["Nils", "Pip"]) { expect lists_with(tab, flag) == ["Lind"] }

  show_day(tab, "Mon")
  choose(tab, from_school, "Orla", "Ride with Priya")
  start_next_week(tab)
  expect tab.is_visible("Week of Mar 8")
}

test "two pickups are flagged if they share a minute, unless they're at one place" {
  set_time_limit(2m)
  tab = freja_collects_from_two_schools()
  edit_activity(tab, "Preschool", "Until", "14:45")
  expect flags_on(tab, "Tue") == needed_elsewhere(["Pip", "Nils"])
  edit_activity(tab, "Preschool", "Until", "14:44")
  expect flags_on(tab, "Tue").is_empty()
  edit_activity(tab, "Preschool", "Until", "15:00")
  edit_activity(tab, "Preschool", "Place", "Maple Elementary")
  expect flags_on(tab, "Tue").is_empty()
}

test "two parents can make two pickups, until one of them drives for the pool" {
  set_time_limit(2m)
  tab = open_tab("/")
  show(tab, "Activities")
  tab.click("Edit Swimming")
  enroll(tab, "Zuri")
  tab.click("Save")
  add_activity(tab, "Chess", "Library", "Kofi", "Wed", ("17:00", "18:15"))
  show_day(tab, "Wed")
  choose(tab, home_from("Swimming"), "Zuri", "Own parent picks up")
  choose(tab, home_from("Chess"), "Kofi", "Own parent picks up")
  expect flags_on(tab, "Wed").is_empty()
  add_car(tab, home_from("Swimming"), "Ada")
  expect flags_on(tab, "Wed") == needed_elsewhere(["Kofi", "Zuri"])
  choose(tab, home_from("Swimming"), "Zuri", "Ride with Ada")
  expect flags_on(tab, "Wed").is_empty()
}

test "a pickup is flagged when one parent is out for its start, and the other for its end" {
  set_time_limit(2m)
  tab = mended()
  show_day(tab, "Fri")
  choose(tab, from_school, "Kofi", "Own parent picks up")
  mark_out(tab, "Ada", times: ("12:00", "15:05"))
  mark_out(tab, "Emeka", times: ("15:10", "18:00"))
  tab.click("Fill in Friday")
  kofi = needed_elsewhere(["Kofi"])
  expect flags_on(tab, "Fri") == kofi and verdicts(tab)[4] == "1 to fix"
  expect lists_with(tab, kofi[0]) == ["Okafor"]

  mark_out(tab, "Emeka", times: ("15:20", "18:00"))
  expect flags_on(tab, "Fri") == kofi
  mark_out(tab, "Emeka", times: ("15:21", "18:00"))
  expect verdicts(tab)[4] == "All set"
}

test "a pickup is flagged when one parent is out for its start, and the other leaves on a ride" {
  set_time_limit(2m)
  tab = mended()
  show_day(tab, "Tue")
  choose(tab, from_school, "Sofia", "Own parent picks up")
  mark_out(tab, "Marco", times: ("12:00", "15:02"))
  expect flags_on(tab, "Tue").is_empty()
  add_car(tab, to_soccer, "Lucia")
  mateo = "Mateo is left at Riverside Park with no way home."
  expect flags_on(tab, "Tue") == [mateo] + needed_elsewhere(["Sofia"])
}
