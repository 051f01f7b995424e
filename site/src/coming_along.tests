import test_tabs { css, open_tab }
import ./page_steps {
  add_member, choose, drivers, flags, from_school, from_swimming, show, show_lists, start_next_week,
  verdicts, warnings,
}

with test_tabs

test "a toddler whose ride to playgroup leaves while he's out in his parent's car is flagged" {
  set_time_limit(2m)
  tab = open_tab("/")
  choose(tab, from_school, "Lily", "Take it out at the drop-off")
  show(tab, "Activities")
  tab.click("Add an activity")
  tab.type("Name", "Playgroup")
  tab.type("Place", "Town Hall")
  tab.type("Who goes", "pi")
  tab.click(css("[role=option]", text: "Pip"))
  tab.type("From", "15:25")
  for button in ["Mon", "Save", "Board", "Fill in Monday"] { tab.click(button) }
  pip = "Pip is in Freja's car until 3:20 pm, but has a trip to Playgroup at 3:10 pm."
  expect verdicts(tab)[0] == "1 to fix" and flags(tab) == [pip]

  // Sean Murphy is the one who comes for him.
  show_lists(tab, "Monday")
  for family in ["Lind", "Murphy"] { expect warnings(tab, family) == ["3:00 pm: {pip}"] }
  expect warnings(tab, "Okafor").is_empty()

  show(tab, "Board")
  tab.click(css(".flag", showing: "Pip"))
  tab.click("Stays home this time")
  expect verdicts(tab)[0] == "All set"
}

test "a toddler who stays home this time isn't left there when the week's rides repeat" {
  tab = open_tab("/")
  choose(tab, from_school, "Pip", "Stays home this time")
  choose(tab, from_school, "Orla", "Ride with Freja")
  start_next_week(tab, repeats_rides: true)
  expect flags(tab)[0] == "Pip has to come along with Freja, and has no seat."
}

test "filling in a day adds no car for a baby who can only ride with her own parent" {
  tab = open_tab("/")
  add_member(tab, "Chen", "Child", "Mei")
  tab.type("Comes along with", "Wei")
  for button in ["Save", "Board", "Fill in Monday"] { tab.click(button) }
  expect drivers(tab, from_swimming) == ["Wei"]
  expect tab.is_visible("A child has to come along in a car that's full.")
}
