import test_tabs { css, open_tab }
import ./page_steps { card, choose, from_school, show, trail }

with test_tabs

test "a family's list is copied as it shows, for the chosen day" {
  tab = open_tab("/")
  show(tab, "Lists")
  expect tab.count(css("{card("Murphy")} h4")) == 5
  tab.type("Days to list", "Monday")
  taken = "7:55 am: Ada (555-0101) takes Orla to School."
  left = "3:00 pm: Orla is left at Maple Elementary with no way home."
  expect tab.texts(css("{card("Murphy")} .entry")) == [taken, left]
  tab.click("Copy the Murphy list")
  expect tab.copied() == "Car pool: Murphy family\n\nMonday, Mar 1\n• {taken}\n⚠ {left}\n"
  expect tab.is_visible("Copied the Murphy family's list.")
}

test "the lists follow the board" {
  tab = open_tab("/")
  choose(tab, from_school, "Orla", "Ride with Priya")
  show(tab, "Lists")
  expect tab.has_text(
    css(card("Murphy")),
    "3:00 pm: Priya (555-0105) brings Orla home from School.",
  )
  expect tab.has_text(css(card("Patel")), "Drop off Orla at the Murphy home (40 Ferry Way).")
}

test "a booster's trail shows where it breaks, and leads back to that seat" {
  tab = open_tab("/")
  expect trail(tab, "Purple booster") == [
    "Starts the week at the Chen home",
    "Mon 7:55 am, Lily with Ada Left in the Okafor minivan",
    "Mon 3:00 pm, Lily with Priya Misses the ride, as it's in the Okafor minivan",
    "Ends the week in the Okafor minivan Not with its owner",
  ]
  expect tab.count(css(".trails .badge")) == 1
  tab.click(css(".broken button"))
  expect tab.is_visible("Take it out at the drop-off")
}

test "the tally counts each direction, and starts with whoever has done the least" {
  tab = open_tab("/")
  show(tab, "Turns")
  expect tab.texts(css("tbody tr > :nth-child(1)"))
    == ["Marco", "Freja", "Priya", "Sean", "Ada", "Wei", "Lucia", "Emeka"]
  expect tab.texts(css("tbody tr > :nth-child(3)")) == ["4", "5", "5", "6", "4", "6", "7", "7"]
  expect tab.texts(css("tbody tr > :nth-child(4)")) == ["1", "1", "1", "0", "2", "1", "0", "0"]
  expect tab.texts(css(".total")) == ["5", "6", "6", "6", "6", "7", "7", "7"]
}
