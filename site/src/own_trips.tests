import test_tabs { BrowserTab, css, open_tab }
import ./page_steps {
  add_activity, add_car, car_of, change_ride, choose, drivers, edit_activity, enroll, flags,
  flags_on, from_school, home_from, lists_with, mark_out, mended, show, show_day, show_lists,
  start_next_week, to_school, to_soccer, verdicts, warnings,
}

with test_tabs

const orla = "Orla is left at Maple Elementary with no way home."
const lily = "Lily has no booster in Priya's car. Purple booster was left in the Okafor minivan."
const nils = "Nils is down to go with their own parent, who is driving for the pool then."

fn needed_elsewhere(children: [Str]) -> List<Text> {
  children.map(it => "{it} is down to go with their own parent, who is needed somewhere else then.")
}

test "a child whose only parent is driving for the pool is flagged until he has a seat" {
  tab = open_tab("/")
  choose(tab, from_school, "Nils", "Own parent picks up")
  choose(tab, from_school, "Orla", "Ride with Freja")
  expect flags(tab) == [lily, nils] and verdicts(tab)[0] == "2 to fix"

  show_lists(tab, "Monday")
  expect warnings(tab, "Lind") == ["3:00 pm: {nils}"] and warnings(tab, "Murphy").is_empty()

  show(tab, "Board")
  tab.click(css(".flag", showing: "Nils"))
  tab.click("Ride with Priya")
  expect tab.texts(css("{car_of(from_school, "Priya")} .seat-count")) == ["5 of 5 seats"]
  expect flags(tab) == [lily]
}

test "a parent's own pickup is flagged while she has a ride to somewhere else at that time" {
  tab = open_tab("/")
  show_day(tab, "Tue")
  choose(tab, from_school, "Nils", "Own parent picks up")
  expect flags(tab) == [orla, lily]
  add_car(tab, to_soccer, "Freja")
  expect flags(tab) == [orla, lily, nils]
  change_ride(tab, to_soccer, "Freja", "Remove this ride")
  expect flags(tab) == [orla, lily]
}

test "a child can go with one parent while the other drives for the pool" {
  tab = open_tab("/")
  choose(tab, to_school, "Mateo", "Own parent takes them")
  expect tab.texts(css(".own_parent .kid")) == ["Mateo"] and drivers(tab, to_school).has("Marco")
  expect flags(tab) == [orla, lily]
}

test "a parent who's driving for the pool doesn't hold up the next week" {
  tab = open_tab("/")
  choose(tab, from_school, "Nils", "Own parent picks up")
  choose(tab, from_school, "Orla", "Ride with Freja")
  expect flags(tab).has(nils)
  start_next_week(tab)
  expect tab.is_visible("Week of Mar 8")
}

fn freja_collects_from_two_schools() -> BrowserTab {
  tab = open_tab("/")
  add_activity(tab, "Preschool", "Acorns", "Pip", "Tue", ("13:00", "15:00"))
  show_day(tab, "Tue")
  choose(tab, from_school, "Nils", "Own parent picks up")
  choose(tab, home_from("Preschool"), "Pip", "Own parent picks up")
  tab
}

test "a family's only driver is warned of two pickups at once, which don't hold up the next week" {
  set_time_limit(2m)
  tab = freja_collects_from_two_schools()
  expect flags_on(tab, "Tue") == needed_elsewhere(["Nils", "Pip"])
  expect verdicts(tab)[1] == "2 to fix"
  for flag in needed_elsewhere(["Nils", "Pip"]) { expect lists_with(tab, flag) == ["Lind"] }

  show_day(tab, "Mon")
  choose(tab, from_school, "Orla", "Ride with Priya")
  start_next_week(tab)
  expect tab.is_visible("Week of Mar 8")
}

test "two pickups are flagged if they share a minute, unless they're at one place" {
  set_time_limit(2m)
  tab = freja_collects_from_two_schools()
  edit_activity(tab, "Preschool", "Until", "14:45")
  expect flags_on(tab, "Tue") == needed_elsewhere(["Pip", "Nils"])
  edit_activity(tab, "Preschool", "Until", "14:44")
  expect flags_on(tab, "Tue").is_empty()
  edit_activity(tab, "Preschool", "Until", "15:00")
  edit_activity(tab, "Preschool", "Place", "Maple Elementary")
  expect flags_on(tab, "Tue").is_empty()
}

test "two parents can make two pickups, until one of them drives for the pool" {
  set_time_limit(2m)
  tab = open_tab("/")
  show(tab, "Activities")
  tab.click("Edit Swimming")
  enroll(tab, "Zuri")
  tab.click("Save")
  add_activity(tab, "Chess", "Library", "Kofi", "Wed", ("17:00", "18:15"))
  show_day(tab, "Wed")
  choose(tab, home_from("Swimming"), "Zuri", "Own parent picks up")
  choose(tab, home_from("Chess"), "Kofi", "Own parent picks up")
  expect flags_on(tab, "Wed").is_empty()
  add_car(tab, home_from("Swimming"), "Ada")
  expect flags_on(tab, "Wed") == needed_elsewhere(["Kofi", "Zuri"])
  choose(tab, home_from("Swimming"), "Zuri", "Ride with Ada")
  expect flags_on(tab, "Wed").is_empty()
}

test "a pickup is flagged when one parent is out for its start, and the other for its end" {
  set_time_limit(2m)
  tab = mended()
  show_day(tab, "Fri")
  choose(tab, from_school, "Kofi", "Own parent picks up")
  mark_out(tab, "Ada", times: ("12:00", "15:05"))
  mark_out(tab, "Emeka", times: ("15:10", "18:00"))
  tab.click("Fill in Friday")
  kofi = needed_elsewhere(["Kofi"])
  expect flags_on(tab, "Fri") == kofi and verdicts(tab)[4] == "1 to fix"
  expect lists_with(tab, kofi[0]) == ["Okafor"]

  mark_out(tab, "Emeka", times: ("15:20", "18:00"))
  expect flags_on(tab, "Fri") == kofi
  mark_out(tab, "Emeka", times: ("15:21", "18:00"))
  expect verdicts(tab)[4] == "All set"
}

test "a pickup is flagged when one parent is out for its start, and the other leaves on a ride" {
  set_time_limit(2m)
  tab = mended()
  show_day(tab, "Tue")
  choose(tab, from_school, "Sofia", "Own parent picks up")
  mark_out(tab, "Marco", times: ("12:00", "15:02"))
  expect flags_on(tab, "Tue").is_empty()
  add_car(tab, to_soccer, "Lucia")
  mateo = "Mateo is left at Riverside Park with no way home."
  expect flags_on(tab, "Tue") == [mateo] + needed_elsewhere(["Sofia"])
}
