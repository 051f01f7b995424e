import test_tabs { BrowserTab, css }
import ./page_steps {
  change_ride, choose, drives, ending_up, flags, from_school, lists_with, mark_out, mended, riders,
  show_day, start_next_week, to_school, verdicts,
}

with test_tabs

const marco = "Marco has nobody to take."

fn off_school(children: [Str]) -> BrowserTab {
  tab = mended()
  for child in children { choose(tab, to_school, child, "Not going today") }
  tab
}

test "a driver who's left with only a child who comes along is flagged, until the ride is removed" {
  set_time_limit(2m)
  freja = "Freja has nobody to take."
  tab = off_school(["Nils", "Zuri", "Kofi"])
  expect riders(tab, from_school, "Freja") == ["Pip"]
  expect flags(tab) == [freja] and verdicts(tab)[0] == "1 to fix"
  expect lists_with(tab, freja) == ["Lind"] and ending_up(tab, "Home").has("Pip")
  expect drives(tab, ["Freja"]) == ["6"] and not tab.is_visible("Find cover")

  change_ride(tab, from_school, "Freja", "Remove this ride")
  expect verdicts(tab)[0] == "All set" and drives(tab, ["Freja"]) == ["5"]
}

test "an empty car isn't flagged while a child is waiting on its way" {
  set_time_limit(2m)
  tab = off_school(["Sofia", "Mateo"])
  expect flags(tab) == [marco]
  choose(tab, to_school, "Orla", "Back to waiting")
  expect flags(tab).is_empty() and verdicts(tab)[0] == "1 to plan"
  choose(tab, to_school, "Orla", "Ride with Marco")
  expect verdicts(tab)[0] == "All set"
}

test "a child who'd only come along doesn't count as waiting for an empty car" {
  set_time_limit(2m)
  tab = off_school(["Nils", "Zuri", "Kofi"])
  choose(tab, from_school, "Pip", "Back to waiting")
  expect flags(tab)
    == ["Pip has to come along with Freja, and has no seat.", "Freja has nobody to take."]
}

test "an empty car that's out is flagged just for that" {
  set_time_limit(2m)
  tab = off_school(["Sofia", "Mateo"])
  mark_out(tab, "The Reyes SUV")
  expect flags(tab) == ["The Reyes SUV is out then."]
}

test "an empty car's flag leads to its ride, and doesn't hold up the next week" {
  set_time_limit(2m)
  tab = off_school(["Sofia", "Mateo"])
  show_day(tab, "Fri")
  tab.click(css(".flag", showing: marco))
  expect tab.is_focused(css(to_school)) and tab.is_visible("Fill in Monday")
  start_next_week(tab)
  expect tab.is_visible("Week of Mar 8")
}
