import test_tabs { css, open_tab }
import ./page_steps {
  car_of, choose, edit_member, from_school, pick, riders, show_day, to_school, to_soccer, waiting,
}

with test_tabs

test "a child is tapped into the last seat, and is still there after a reload" {
  tab = open_tab("/")
  pick(tab, from_school, "Orla")
  expect tab.texts(css(".child-bar header p")) == ["Orla from Maple Elementary to the Murphy home"]
  expect tab.texts(css(".choices button")) == ["Ride with Priya", "Own parent picks up"]
  tab.click(css(".free-seat", text: "Sit here"))
  expect tab.count(css(".child-bar")) == 0
  tab.reload()
  expect riders(tab, from_school, "Priya") == ["Arjun", "Sofia", "Mateo", "Lily", "Orla"]
  expect waiting(tab, from_school).is_empty() and tab.count(css("{from_school} .free-seat")) == 0
}

test "a free seat takes the first in line when nobody is picked on its leg" {
  tab = open_tab("/")
  pick(tab, to_school, "Kofi")
  tab.click("Free seat for Orla")
  expect riders(tab, from_school, "Priya").has("Orla") and riders(tab, to_school, "Ada").has("Kofi")
}

test "a child moves between cars" {
  tab = open_tab("/")
  choose(tab, to_school, "Kofi", "Ride with Marco")
  expect tab.texts(css("{to_school} .seat-count")) == ["5 of 6 seats", "3 of 4 seats"]
}

test "a toddler can stay home to free a seat, but can't ride with another family" {
  tab = open_tab("/")
  pick(tab, from_school, "Pip")
  expect tab.texts(css(".choices button")) == ["Stays home this time", "Back to waiting"]
  expect tab.count(css("{car_of(from_school, "Priya")} button.free-seat")) == 0
  tab.click("Stays home this time")
  expect riders(tab, from_school, "Freja") == ["Nils", "Zuri", "Kofi"]
}

test "a child who skips soccer needs a ride home from school" {
  tab = open_tab("/")
  show_day(tab, "Tue")
  choose(tab, to_soccer, "Kofi", "Not going today")
  expect waiting(tab, from_school).has("Kofi")
  expect tab.texts(css(".goes_on")) == ["Going on to their next activity: Zuri, Mateo and Orla"]
  expect tab.texts(css(".picked-up")) == ["Straight from Maple Elementary: Zuri, Mateo and Orla"]
  choose(tab, to_soccer, "Kofi", "Going after all")
  expect not waiting(tab, from_school).has("Kofi")
}

test "a second tap, Escape or another day lets go of a child" {
  tab = open_tab("/")
  pick(tab, from_school, "Orla")
  match each(0..3) {
    0 => pick(tab, from_school, "Orla")
    1 => tab.press("escape")
    else => for day in ["Tue", "Mon"] { show_day(tab, day) }
  }

  expect tab.count(css(".child-bar")) == 0
}

test "a change can be undone and redone" {
  tab = open_tab("/")
  choose(tab, from_school, "Orla", "Own parent picks up")
  tab.press("ctrl+z")
  expect waiting(tab, from_school) == ["Orla"] and tab.is_disabled("Undo")
  tab.click("Redo")
  expect tab.texts(css(".own_parent .kid")) == ["Orla"]
}

test "two tabs share one board, and neither can undo the other's work" {
  (first, second) = (open_tab("/"), open_tab("/"))
  choose(first, to_school, "Kofi", "Ride with Marco")
  pick(first, from_school, "Kofi")
  expect first.is_visible("Ride with Priya")
  choose(second, from_school, "Orla", "Ride with Priya")
  expect not first.is_visible("Ride with Priya") and first.is_disabled("Undo")
  expect riders(second, to_school, "Marco").has("Kofi")
}

test "a picked child can vanish in another tab" {
  set_time_limit(3m)
  (first, second) = (open_tab("/"), open_tab("/"))
  pick(first, from_school, "Lily")
  edit_member(second, each("Lily", "Priya", "Purple booster", "minivan"))
  second.click("Remove…")
  second.click("Remove")
  expect riders(first, to_school, "Marco") == ["Sofia", "Mateo"]
  second.click("Start your own")
  second.click("Replace")
  expect first.is_visible("Set up your car pool")
}

test "a child who's off school but has to come along keeps a seat, and can go after all" {
  tab = open_tab("/")
  edit_member(tab, "Kofi")
  tab.type("Comes along with", "Ada")
  tab.click("Save")
  tab.click("Board")
  choose(tab, to_school, "Kofi", "Not going today")
  expect riders(tab, to_school, "Ada").has("Kofi") and waiting(tab, from_school) == ["Orla"]
  choose(tab, to_school, "Kofi", "Going after all")
  expect waiting(tab, from_school) == ["Kofi", "Orla"]
}
