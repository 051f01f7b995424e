import test_tabs { css, open_tab }
import ./page_steps {
  car_of, change_ride, choose, drivers, flags, from_school, menu_item, show, show_day, show_lists,
  start_next_week, to_school, to_soccer, verdicts, warnings,
}

with test_tabs

const orla = "Orla is left at Maple Elementary with no way home."
const lily = "Lily has no booster in Priya's car. Purple booster was left in the Okafor minivan."
const nils = "Nils is down to go with their own parent, who is driving for the pool then."

test "a child whose only parent is driving for the pool is flagged until he has a seat" {
  tab = open_tab("/")
  choose(tab, from_school, "Nils", "Own parent picks up")
  choose(tab, from_school, "Orla", "Ride with Freja")
  expect flags(tab) == [lily, nils] and verdicts(tab)[0] == "2 to fix"

  show_lists(tab, "Monday")
  expect warnings(tab, "Lind") == ["3:00 pm: {nils}"] and warnings(tab, "Murphy").is_empty()

  show(tab, "Board")
  tab.click(css(".flag", showing: "Nils"))
  tab.click("Ride with Priya")
  expect tab.texts(css("{car_of(from_school, "Priya")} .seat-count")) == ["5 of 5 seats"]
  expect flags(tab) == [lily]
}

test "a parent's own pickup is flagged while she has a ride to somewhere else at that time" {
  tab = open_tab("/")
  show_day(tab, "Tue")
  choose(tab, from_school, "Nils", "Own parent picks up")
  expect flags(tab) == [orla, lily]
  tab.click(css("{to_soccer} .add-car [aria-haspopup]"))
  tab.click(menu_item("Freja"))
  expect flags(tab) == [orla, lily, nils]
  change_ride(tab, to_soccer, "Freja", "Remove this ride")
  expect flags(tab) == [orla, lily]
}

test "a child can go with one parent while the other drives for the pool" {
  tab = open_tab("/")
  choose(tab, to_school, "Mateo", "Own parent takes them")
  expect tab.texts(css(".own_parent .kid")) == ["Mateo"] and drivers(tab, to_school).has("Marco")
  expect flags(tab) == [orla, lily]
}

test "a parent who's needed in two places doesn't hold up the next week" {
  tab = open_tab("/")
  choose(tab, from_school, "Nils", "Own parent picks up")
  choose(tab, from_school, "Orla", "Ride with Freja")
  expect flags(tab).has(nils)
  start_next_week(tab)
  expect tab.is_visible("Week of Mar 8")
}
