import test_tabs { css, open_tab }
import ./page_steps {
  change_day, drivers, drives, end_tuesday_at_noon, flags, form_problems, from_school, mark_out,
  mended, riders, show_day, start_next_week, timetable, to_school, to_swimming, verdicts, waiting,
}

with test_tabs

test "cover is found for a driver who isn't free at the changed time, in one Undo" {
  set_time_limit(2m)
  tab = mended()
  expect not tab.is_visible("Find cover")
  end_tuesday_at_noon(tab)
  before = flags(tab)
  tab.click("Find cover")
  expect tab.is_visible(
    "Freja and Priya are now driving home from School. No seats are still to find."
  )
  expect riders(tab, from_school, "Freja") == ["Pip", "Nils", "Zuri", "Kofi"]
  expect riders(tab, from_school, "Priya") == ["Arjun", "Sofia", "Mateo", "Lily", "Orla"]
  expect verdicts(tab)[1] == "All set" and not tab.is_visible("Find cover")
  expect drives(tab, ["Sean", "Freja", "Priya"]) == ["6", "9", "9"]

  tab.click("Undo")
  expect drivers(tab, from_school) == ["Sean"] and flags(tab) == before and before.size == 4
  expect timetable(tab)[1] == "8:15 am – 12:00 pm"
}

test "cover is found for a driver who's out, until the drivers run out" {
  set_time_limit(2m)
  tab = mended()
  mark_out(tab, "Freja")
  show_day(tab, "Tue")
  expect not tab.is_visible("Find cover")
  show_day(tab, "Mon")
  tab.click("Find cover")
  expect riders(tab, from_school, "Sean") == ["Zuri", "Kofi", "Nils"]
  expect tab.count(css(".lane .kid", text: "Pip")) == 0 and verdicts(tab)[0] == "All set"
  expect drives(tab, ["Freja", "Sean"]) == ["5", "7"]

  tab.click("Undo")
  for driver in ["Sean", "Emeka", "Lucia"] { mark_out(tab, driver) }
  tab.click("Find cover")
  expect tab.is_visible("Priya is now driving home from School. 3 seats are still to find.")
  expect verdicts(tab)[0] == "3 stranded" and waiting(tab, from_school) == ["Zuri", "Kofi", "Nils"]
  start_next_week(tab)
  expect form_problems(tab)
    == ["A child still has no way home this week. Give them a ride or a pickup first."]
}

test "a way is left with no car if nobody can cover it" {
  set_time_limit(2m)
  tab = mended()
  for driver in ["Freja", "Priya", "Sean", "Emeka", "Lucia"] { mark_out(tab, driver) }
  tab.click("Find cover")
  expect tab.is_visible("Nobody is now driving home from School. 8 seats are still to find.")
  expect drivers(tab, from_school).is_empty() and verdicts(tab)[0] == "8 stranded"
}

test "cover is found for a car that's out, and its other ride is left as it was" {
  set_time_limit(2m)
  tab = mended()
  morning = tab.texts(css("{to_school} .ride"))
  mark_out(tab, "The Okafor minivan", times: ("08:16", "20:00"))
  tab.click("Find cover")
  expect tab.is_visible("Sean is now driving to Swimming. No seats are still to find.")
  expect riders(tab, to_swimming, "Sean") == ["Nils", "Sofia", "Arjun"]
  expect tab.texts(css("{to_school} .ride")) == morning and verdicts(tab)[0] == "All set"
}

test "a day's changes, and their forms, fit a phone" {
  set_time_limit(2m)
  tab = open_tab("/")
  tab.resize(360, 740)
  change_day(tab, "School", [("Place", "W".repeat(60))])
  mark_out(tab, "The Okafor minivan", times: ("08:16", "20:00"))
  expect tab.is_visible("Find cover") and not tab.overflows_horizontally(css("html"))
  for button in ["Change this day for School", "Change: The Okafor minivan"] {
    tab.click(button)
    expect not tab.overflows_horizontally(css("dialog"))
    tab.click("Cancel")
  }
}
