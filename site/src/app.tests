import test_tabs { css, open_tab }
import ./page_steps {
  drivers, from_school, riders, show, show_day, show_lists, to_school, verdicts, waiting,
}

with test_tabs

test "the first screen has the sample's Monday, with each car's riders counted against its seats" {
  tab = open_tab("/")
  expect tab.texts(css(".outing h2")) == ["School", "Swimming"]
  expect drivers(tab, to_school) == ["Ada", "Marco"]
  expect riders(tab, to_school, "Marco") == ["Sofia", "Mateo"]
  expect tab.texts(css("{to_school} .seat-count")) == ["6 of 6 seats", "2 of 4 seats"]
  expect riders(tab, from_school, "Freja") == ["Pip", "Nils", "Zuri", "Kofi"]
  expect tab.texts(css("{from_school} .seat-count")) == ["4 of 4 seats", "4 of 5 seats"]
  expect tab.count(css("{from_school} .free-seat")) == 1
  expect waiting(tab, from_school) == ["Orla"]
}

test "README.md's example runs as it's shown" {
  set_time_limit(2m)
  tab = open_tab("/")
  tab.click(css(".flag", showing: "Orla is left at Maple Elementary with no way home."))
  tab.click("Ride with Priya")
  tab.click(css(".flag", showing: "Lily has no booster in Priya's car."))
  tab.click("Take it out at the drop-off")
  expect verdicts(tab)[0] == "All set"
  show_day(tab, "Tue")
  tab.click("Fill in Tuesday")
  expect verdicts(tab)[1] == "All set"
  show_lists(tab, "Tuesday")
  tab.click("Copy the Chen list")
  expect tab.copied() == """
    Car pool: Chen family

    Tuesday, Mar 2
    • 7:55 am: Freja (555-0102) takes Lily to School.
    • 7:55 am: Freja needs Purple booster, which is at the Chen home.
    • 3:00 pm: Sean (555-0106) brings Lily home from School.

    """
}

test "on Tuesday, the soccer players aren't waiting for a ride home from school" {
  tab = open_tab("/")
  show_day(tab, "Tue")
  expect tab.texts(css(".outing h2")) == ["School", "Soccer"]
  expect waiting(tab, from_school) == ["Nils", "Sofia", "Lily", "Arjun"]
}

test "every screen fits a phone, where the flags are summed up at the top" {
  set_time_limit(2m)
  tab = open_tab("/")
  tab.resize(360, 740)
  expect tab.texts(css(".summary"))
    == ["2 flags: Orla is left at Maple Elementary with no way home."]
  for screen in ["Board", "Lists", "Boosters", "Turns", "Families", "Activities"] {
    show(tab, screen)
    expect not tab.overflows_horizontally(css("html"))
  }
}

test "clicking and typing at random never breaks the page" {
  set_time_limit(5m)
  tab = open_tab("/")
  show(tab, each("Board", "Families"))
  tab.run_random_steps(60)
}
