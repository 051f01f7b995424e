import test_tabs { css, open_tab }
import ./page_steps {
  add_car, choose, download_backup, drivers, flags, flags_on, form_problems, from_pool_menu,
  from_school, lists_with, mark_out, mended, menu_item, open_backup, show_day, start_next_week,
  swim_at_eastgate, timetable, to_swimming, verdicts, whos_out,
}

with test_tabs

const freja_is_out = "Freja is out then, and can't drive."

test "a driver who's out keeps their ride with a flag, and can be chosen on another day" {
  set_time_limit(2m)
  tab = mended()
  mark_out(tab, "Freja")
  expect whos_out(tab) == ["Freja is out all day."] and verdicts(tab)[0] == "1 to fix"
  expect flags(tab) == [freja_is_out] and lists_with(tab, freja_is_out) == ["Okafor", "Lind"]
  tab.click(css("{to_swimming} .add-car [aria-haspopup]"))
  expect tab.texts(css("[role=menuitem]")).filter(it => it.contains("out")) == ["Freja out then"]
  expect tab.is_disabled(menu_item("Freja"))
  tab.press("escape")

  show_day(tab, "Tue")
  add_car(tab, from_school, "Freja")
  expect whos_out(tab).is_empty() and drivers(tab, from_school) == ["Freja"]
  show_day(tab, "Mon")
  tab.click("Take back: Freja")
  expect whos_out(tab).is_empty() and verdicts(tab)[0] == "All set"
}

test "a car's first minute out counts, and its times can be changed" {
  set_time_limit(2m)
  tab = mended()
  mark_out(tab, "The Okafor minivan", times: ("08:15", "20:00"))
  expect flags(tab) == List<Text>.filled(2, "The Okafor minivan is out then.")
  tab.click("Change: The Okafor minivan")
  tab.type("From", "08:16")
  tab.click("Save")
  expect whos_out(tab) == ["The Okafor minivan is out 8:16 am – 8:00 pm."]
  expect tab.texts(css(".flag small")) == ["Mon 5:15 pm, to Swimming"]
  tab.click("Undo")
  expect flags(tab).size == 2
}

test "a family has one driver fewer for its own trips while one is out" {
  set_time_limit(2m)
  tab = mended()
  show_day(tab, "Fri")
  for child in ["Nils", "Kofi"] { choose(tab, from_school, child, "Own parent picks up") }
  for driver in ["Freja", "Ada"] { mark_out(tab, driver, times: ("15:20", "17:00")) }
  expect flags_on(tab, "Fri")
    == ["Nils is down to go with their own parent, who is needed somewhere else then."]
  mark_out(tab, "Freja", times: ("15:21", "17:00"))
  expect flags_on(tab, "Fri").is_empty()
  mark_out(tab, "Freja", times: ("17:00", each("15:21", "17:00")))
  expect form_problems(tab) == ["It has to end after it starts."]
  tab.click("Cancel")
  expect whos_out(tab) == ["Freja is out 3:21 pm – 5:00 pm.", "Ada is out 3:20 pm – 5:00 pm."]
}

test "marking a driver as out again says that it replaces her times, and is one Undo" {
  set_time_limit(2m)
  tab = mended()
  mark_out(tab, "Freja", times: ("12:00", "15:00"))
  tab.click("Who's out?")
  tab.type("Driver or car", "Freja")
  expect tab.is_visible("Freja is out 12:00 pm – 3:00 pm. Saving replaces that.")
  expect tab.is_checked("All day")
  tab.click("Save")
  expect whos_out(tab) == ["Freja is out all day."]
  tab.click("Undo")
  expect whos_out(tab) == ["Freja is out 12:00 pm – 3:00 pm."]
}

test "the form asks who's out, if nobody is chosen" {
  tab = open_tab("/")
  for button in ["Who's out?", "Save"] { tab.click(button) }
  expect form_problems(tab) == ["Choose a driver or a car."]
}

test "one day's changes outlast a reload and other dates for the week" {
  set_time_limit(2m)
  tab = mended()
  swim_at_eastgate(tab)
  mark_out(tab, "Freja")
  from_pool_menu(tab, "Change this week's dates")
  tab.type("Week of", "2027-04-05")
  tab.click("Save")
  tab.reload()
  expect tab.is_visible("Week of Apr 5")
  expect whos_out(tab) == ["Freja is out all day."] and timetable(tab)[2] == "Eastgate Pool"
}

test "a new week has none of one day's changes, and a backup has them all" {
  set_time_limit(2m)
  tab = mended()
  swim_at_eastgate(tab)
  mark_out(tab, "Freja")
  backup = download_backup(tab)
  start_next_week(tab, repeats_rides: true)
  expect verdicts(tab)[0] == "All set" and whos_out(tab).is_empty()
  expect drivers(tab, from_school) == ["Freja", "Priya"] and drivers(tab, to_swimming) == ["Ada"]
  expect timetable(tab)[2] == "Northside Pool" and lists_with(tab, "Changed").is_empty()
  expect lists_with(tab, "5:15 pm: Ada drives to Swimming") == ["Okafor"]

  open_backup(tab, backup)
  expect whos_out(tab) == ["Freja is out all day."] and timetable(tab)[2] == "Eastgate Pool"
  expect lists_with(tab, "Changed").size == 5
}
