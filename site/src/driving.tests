import test_tabs { css, open_tab }
import ./page_steps {
  card, change_ride, choose, drivers, edit_member, from_school, mark_out, mended, menu_item, riders,
  seats_needed, show, show_day, to_school, verdicts, waiting,
}

with test_tabs

// After Monday, Marco has done 5 drives, Ada, Freja, Priya and Sean 6, and the others 7.
test "the driver who has done the least is proposed, until there are enough seats" {
  tab = open_tab("/")
  show_day(tab, "Fri")
  expect seats_needed(tab, to_school)
    == ["8 more seats needed. Marco has done 5 drives, and nobody free has done fewer."]
  tab.click(css("{to_school} .proposal"))
  expect riders(tab, to_school, "Marco") == ["Sofia", "Mateo"]
  tab.click("Fill Marco's car")
  expect waiting(tab, to_school) == ["Nils", "Lily", "Arjun", "Orla"]

  // Freja's four seats would be enough, but Pip has to come too.
  tab.click(css("{to_school} .proposal", text: "Add Freja"))
  expect riders(tab, to_school, "Freja") == ["Pip", "Nils"]
  expect tab.has_text(css("{to_school} .add-car p"), "1 more seat needed.")
  tab.click(css("{to_school} .proposal", text: "Add Priya"))
  expect tab.count(css("{to_school} .proposal")) == 0
}

test "the list of drivers says why each one can't" {
  tab = open_tab("/")
  tab.click(css("{from_school} .add-car [aria-haspopup]"))
  expect tab.texts(css("[role=menuitem]")) == [
    "Marco not free then",
    "Freja already driving",
    "Priya already driving",
    "Sean 6 drives · 4 seats",
    "Ada not free then",
    "Wei not free then",
    "Lucia 7 drives · 4 seats",
    "Emeka 7 drives · 6 seats",
  ]
  expect tab.is_disabled(menu_item("Marco"))
  tab.click(menu_item("Sean"))
  expect riders(tab, from_school, "Sean") == ["Orla"]
}

test "another driver takes over a ride only if its riders fit" {
  tab = open_tab("/")
  change_ride(tab, to_school, "Ada", "Another driver")
  tab.click(menu_item("Wei"))
  expect tab.is_visible("That's too few seats. Monday's ride to School has 6 riders.")
  change_ride(tab, to_school, "Marco", "Another driver")
  tab.click(menu_item("Wei"))
  expect drivers(tab, to_school) == ["Ada", "Wei"]
  expect riders(tab, to_school, "Wei") == ["Sofia", "Mateo"]
}

test "a driver can take the family's other car" {
  tab = open_tab("/")
  change_ride(tab, to_school, "Marco", "Take the hatchback")
  expect tab.texts(css("{to_school} .seat-count")) == ["6 of 6 seats", "2 of 3 seats"]
}

test "a removed ride's children wait again, except the one who was only coming along" {
  tab = open_tab("/")
  change_ride(tab, from_school, "Freja", "Remove this ride")
  expect waiting(tab, from_school) == ["Zuri", "Kofi", "Nils", "Orla"]
}

test "a whole day is filled in with one press" {
  tab = open_tab("/")
  show_day(tab, "Tue")
  tab.click("Fill in Tuesday")
  expect tab.count(css(".curb .kid")) == 0 and tab.is_disabled("Fill in Tuesday")
}

test "a whole week can be filled in any order, with nothing left to fix" {
  set_time_limit(2m)
  tab = open_tab("/")
  choose(tab, from_school, "Lily", "Take it out at the drop-off")
  for day in ["Fri", "Tue", "Thu", "Mon", "Wed"] {
    show_day(tab, day)
    tab.click(css("button.primary", showing: "Fill in"))
  }

  expect tab.texts(css(".verdict")) == List<Text>.filled(5, "All set")
}

test "filling in a day says how many seats are still to find, once the free drivers run out" {
  set_time_limit(2m)
  tab = mended()
  show_day(tab, "Fri")
  for driver in ["Freja", "Sean", "Emeka", "Lucia"] { mark_out(tab, driver) }
  tab.click("Fill in Friday")
  expect tab.is_visible("The free drivers ran out, with 3 seats still to find.")
  expect riders(tab, from_school, "Priya") == ["Arjun", "Zuri", "Kofi", "Nils", "Sofia"]
  expect verdicts(tab)[4] == "3 stranded" and waiting(tab, from_school) == ["Mateo", "Lily", "Orla"]
  expect seats_needed(tab, from_school)
    == ["3 more seats needed. No other driver is free with a car."]
}

test "a driver is proposed for a way that a new free time covers" {
  set_time_limit(2m)
  tab = mended()
  show_day(tab, "Fri")
  expect tab.texts(css("{from_school} .proposal")) == ["Add Freja"]
  edit_member(tab, "Marco")
  for button in ["Add a free time", "Save"] { tab.click(button) }
  expect tab.texts(css("{card("Reyes")} .member"))[0]
    == "Marco Mon–Fri 7:00 am – 9:00 am Mon–Fri 7:00 am – 7:00 pm"
  show(tab, "Board")
  expect seats_needed(tab, from_school)
    == ["8 more seats needed. Marco has done 5 drives, and nobody free has done fewer."]
}

test "the drives that were entered for earlier weeks count toward whose turn it is" {
  set_time_limit(2m)
  tab = mended()
  edit_member(tab, "Marco")
  tab.type("Drives before this week", "20")
  for button in ["Save", "Board"] { tab.click(button) }
  show_day(tab, "Fri")
  expect seats_needed(tab, to_school)
    == ["8 more seats needed. Freja has done 6 drives, and nobody free has done fewer."]
  show(tab, "Turns")
  expect tab.texts(css("tbody tr:last-child > *")) == ["Marco", "Reyes", "20", "1", "21"]
}
