import test_tabs { css, open_tab }
import ./page_steps { drivers, from_school, riders, show, show_day, to_school, waiting }

with test_tabs

test "the first screen has the sample's Monday, with each car's riders counted against its seats" {
  tab = open_tab("/")
  expect tab.texts(css(".outing h2")) == ["School", "Swimming"]
  expect drivers(tab, to_school) == ["Ada", "Marco"]
  expect riders(tab, to_school, "Marco") == ["Sofia", "Mateo"]
  expect tab.texts(css("{to_school} .seat-count")) == ["6 of 6 seats", "2 of 4 seats"]
  expect riders(tab, from_school, "Freja") == ["Pip", "Nils", "Zuri", "Kofi"]
  expect tab.texts(css("{from_school} .seat-count")) == ["4 of 4 seats", "4 of 5 seats"]
  expect tab.count(css("{from_school} .free-seat")) == 1
  expect waiting(tab, from_school) == ["Orla"]
}

test "on Tuesday, the soccer players aren't waiting for a ride home from school" {
  tab = open_tab("/")
  show_day(tab, "Tue")
  expect tab.texts(css(".outing h2")) == ["School", "Soccer"]
  expect waiting(tab, from_school) == ["Nils", "Sofia", "Lily", "Arjun"]
}

test "every screen fits a phone, where the flags are summed up at the top" {
  set_time_limit(2m)
  tab = open_tab("/")
  tab.resize(360, 740)
  expect tab.texts(css(".summary"))
    == ["2 flags: Orla is left at Maple Elementary with no way home."]
  for screen in ["Board", "Lists", "Boosters", "Turns", "Families", "Activities"] {
    show(tab, screen)
    expect not tab.overflows_horizontally(css("html"))
  }
}

test "clicking and typing at random never breaks the page" {
  set_time_limit(5m)
  tab = open_tab("/")
  show(tab, each("Board", "Families"))
  tab.run_random_steps(60)
}
