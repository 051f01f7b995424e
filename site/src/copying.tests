import test_tabs { BrowserTab, css, open_tab }
import ./page_steps {
  add_car, car_of, card, change_day, change_ride, choose, drivers, drives, flags_on, from_school,
  from_swimming, mark_out, mended, menu_item, riders, show, show_day, show_lists, timetable,
  to_school, to_soccer, to_swimming, verdicts, waiting,
}

with test_tabs

fn copy_from(tab: BrowserTab, day: Str) {
  tab.click("Copy from…")
  tab.click(menu_item(day))
}

fn offered(tab: BrowserTab) -> List<Text> {
  tab.click("Copy from…")
  days = tab.texts(css("[role=menuitem]"))
  tab.press("escape")
  days
}

// Each car's driver, name and riders, on the day that's showing.
fn cars(tab: BrowserTab) -> List<Text> { tab.texts(css(".ride")) }

fn with_own_parent(tab: BrowserTab, lane: Str) -> List<Text> {
  tab.texts(css("{lane} .own_parent .kid"))
}

test "a day is copied whole, and copying it again changes nothing" {
  tab = mended()
  monday = cars(tab)
  expect tab.is_disabled("Copy from…")
  show_day(tab, "Wed")
  expect offered(tab) == ["Monday"]
  copy_from(tab, "Monday")
  expect tab.is_visible("Copied 6 of Monday's 6 rides.") and verdicts(tab)[2] == "All set"
  expect cars(tab) == monday and monday.size == 6 and tab.count(css(".ride .kid")) == 23
  expect drives(tab, ["Ada", "Wei", "Freja"]) == ["8", "8", "7"]

  saved = tab.stored(:unsent, "car-pool")
  copy_from(tab, "Monday")
  expect tab.is_visible("Copied 0 of Monday's 6 rides.")
  expect saved is not none and tab.stored(:unsent, "car-pool") == saved
  show_day(tab, "Mon")
  expect offered(tab) == ["Wednesday"]

  // The second copy took no Undo of its own.
  tab.click("Undo")
  expect tab.is_disabled("Copy from…")
}

test "a copy leaves out the trips that aren't made that day, and is one Undo" {
  tab = mended()
  show_day(tab, "Tue")
  copy_from(tab, "Monday")
  expect tab.is_visible("Copied 4 of Monday's 6 rides.")
  expect riders(tab, from_school, "Freja") == ["Pip", "Nils"]
  expect riders(tab, from_school, "Priya") == ["Arjun", "Sofia", "Lily"]
  expect verdicts(tab)[1] == "4 stranded"
  expect waiting(tab, to_soccer) == ["Zuri", "Kofi", "Mateo", "Orla"]
  tab.click("Undo")
  expect verdicts(tab)[..2] == ["All set", "20 to plan"]
}

test "a ride that would have nobody to take is left out" {
  tab = mended()
  show_day(tab, "Wed")
  for child in ["Sofia", "Mateo"] { choose(tab, to_school, child, "Not going today") }
  copy_from(tab, "Monday")
  expect tab.is_visible("Copied 5 of Monday's 6 rides.")
  expect drivers(tab, ".lane") == ["Ada", "Freja", "Priya", "Ada", "Wei"]
  expect drives(tab, ["Marco"]) == ["5"]
  expect riders(tab, from_school, "Priya") == ["Arjun", "Lily", "Orla"]
  expect riders(tab, to_swimming, "Ada").has("Sofia") and verdicts(tab)[2] == "All set"
}

test "a way that already has a car is left as it is" {
  tab = mended()
  show_day(tab, "Wed")
  add_car(tab, to_swimming, "Sean")
  for child in ["Nils", "Sofia", "Arjun"] { choose(tab, to_swimming, child, "Ride with Sean") }
  copy_from(tab, "Monday")
  expect tab.is_visible("Copied 5 of Monday's 6 rides.")
  expect drivers(tab, to_swimming) == ["Sean"]
  expect riders(tab, to_swimming, "Sean") == ["Nils", "Sofia", "Arjun"]
  expect riders(tab, from_swimming, "Wei") == ["Nils", "Sofia", "Arjun"]
  expect verdicts(tab)[2] == "All set"
  expect tab.texts(css(".tonight li"))[1] == "Orange booster at the Reyes home"
}

test "a child who's down for their own parent stays so" {
  tab = mended()
  show_day(tab, "Wed")
  choose(tab, from_school, "Kofi", "Own parent picks up")
  copy_from(tab, "Monday")
  expect tab.is_visible("Copied 6 of Monday's 6 rides.")
  expect with_own_parent(tab, from_school) == ["Kofi"]
  expect riders(tab, from_school, "Freja") == ["Pip", "Nils", "Zuri"]
  expect verdicts(tab)[2] == "All set"
}

test "a parent's own trip is copied, but staying home and a day's change aren't" {
  set_time_limit(2m)
  tab = mended()
  choose(tab, from_school, "Kofi", "Own parent picks up")
  choose(tab, from_school, "Pip", "Stays home this time")
  change_day(tab, "Swimming", [("Place", "Eastgate Pool")])
  show_day(tab, "Wed")
  copy_from(tab, "Monday")
  expect with_own_parent(tab, from_school) == ["Kofi"] and timetable(tab)[2] == "Northside Pool"
  expect flags_on(tab, "Wed") == ["Pip has to come along with Freja, and has no seat."]
}

test "a copy has the same car, and is saved and on the lists" {
  tab = mended()
  change_ride(tab, to_school, "Marco", "Take the hatchback")
  show_day(tab, "Fri")
  copy_from(tab, "Monday")
  tab.reload()
  show_day(tab, "Fri")
  expect verdicts(tab)[4] == "All set" and riders(tab, to_school, "Marco") == ["Sofia", "Mateo"]
  expect tab.texts(css("{car_of(to_school, "Marco")} .caption .muted")) == ["Reyes hatchback"]
  show_lists(tab, "Friday")
  expect tab.has_text(
    css(card("Reyes")),
    "Marco drives to School for 8:15 am (hatchback, 2 of 3 seats)",
  )
}

test "a driver who's out isn't given a copied ride, and their riders are stranded" {
  set_time_limit(2m)
  tab = mended()
  show_day(tab, "Wed")
  mark_out(tab, "Freja")
  copy_from(tab, "Monday")
  expect tab.is_visible("Copied 5 of Monday's 6 rides.") and drivers(tab, from_school) == ["Priya"]
  expect verdicts(tab)[2] == "3 stranded" and waiting(tab, from_school) == ["Zuri", "Kofi", "Nils"]
}

test "a later day can be copied, with one ride or with only a parent's own trip" {
  tab = mended()
  show_day(tab, "Thu")
  choose(tab, to_school, "Kofi", "Own parent takes them")
  show_day(tab, "Fri")
  add_car(tab, to_school, "Marco")
  show_day(tab, "Tue")
  expect offered(tab) == ["Monday", "Thursday", "Friday"]
  copy_from(tab, "Thursday")
  expect tab.is_visible("Copied 0 of Thursday's 0 rides.")
  copy_from(tab, "Friday")
  expect tab.is_visible("Copied 1 of Friday's 1 ride.")
  expect with_own_parent(tab, to_school) == ["Kofi"] and drivers(tab, to_school) == ["Marco"]
}

test "a day with nothing on doesn't offer a copy" {
  tab = mended()
  show(tab, "Activities")
  tab.click("Edit School")
  tab.click("Fri")
  tab.click("Save")
  show(tab, "Board")
  expect tab.is_visible("Copy from…")
  show_day(tab, "Fri")
  expect verdicts(tab)[4] == "Nothing on" and not tab.is_visible("Copy from…")
}

test "two tabs that copy the same day make one copy" {
  (first, second) = (mended(), open_tab("/"))
  for tab in [first, second] {
    show_day(tab, "Wed")
    tab.click("Copy from…")
  }

  for tab in [first, second] { tab.click(menu_item("Monday")) }
  expect first.is_visible("Copied 6 of Monday's 6 rides.") and cars(first).size == 6
  expect second.is_visible("Copied 0 of Monday's 6 rides.") and cars(second) == cars(first)
}

test "a copy is two taps on a phone" {
  set_time_limit(2m)
  tab = mended()
  tab.resize(360, 740)
  show_day(tab, "Wed")
  tab.click("Copy from…")
  menu = tab.bounding_box(css("[role=menu]"))
  expect menu.x >= 0 and menu.x + menu.width <= 360
  tab.click(menu_item("Monday"))
  expect verdicts(tab)[2] == "All set" and not tab.overflows_horizontally(css("html"))
}
