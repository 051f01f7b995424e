import test_tabs { css, open_tab }
import ./page_steps {
  change_ride, choose, ending_up, flags, from_school, mark_out, mended, pick, show_day, to_school,
  verdicts,
}

with test_tabs

const orla = "Orla is left at Maple Elementary with no way home."
const lily = "Lily has no booster in Priya's car. Purple booster was left in the Okafor minivan."

test "the sample opens with its two mistakes flagged, and each day summed up" {
  tab = open_tab("/")
  expect flags(tab) == [orla, lily]
  expect tab.texts(css(".stuck")) == ["Orla"] and tab.texts(css(".lacks-booster")) == ["Lily"]

  // Tuesday is 8 to school, 4 home from it, and 4 each way for soccer.
  expect tab.texts(css(".verdict"))
    == ["1 stranded", "20 to plan", "22 to plan", "20 to plan", "16 to plan"]
}

test "a flag shows from another day, leads to its child, and goes once they have a way home" {
  tab = open_tab("/")
  show_day(tab, "Fri")
  tab.click(css(".flag", showing: "Orla"))
  tab.click(each("Ride with Priya", "Own parent picks up"))
  expect flags(tab) == [lily] and tab.texts(css(".verdict"))[0] == "1 to fix"
  choose(tab, from_school, "Orla", "Back to waiting")
  expect flags(tab) == [orla, lily]
}

test "a child can drop out on the way there, but not on the way back" {
  tab = open_tab("/")
  pick(tab, from_school, "Orla")
  expect not tab.is_visible("Not going today")
  choose(tab, to_school, "Orla", "Not going today")
  expect flags(tab) == [lily] and tab.texts(css("{to_school} .seat-count"))[0] == "5 of 6 seats"
}

test "removing a ride home strands everyone who was in it" {
  tab = open_tab("/")
  change_ride(tab, from_school, "Priya", "Remove this ride")
  expect flags(tab) == [
    "Sofia, Mateo, Lily, Arjun and Orla are left at Maple Elementary with no way home.",
    "Sofia has no booster in Ada's car. Orange booster was left at Maple Elementary.",
    "Sofia has no booster in Wei's car. Orange booster was left at Maple Elementary.",
  ]
  expect tab.texts(css(".verdict"))[0] == "5 stranded"
}

test "the side panels say where each child and booster ends up" {
  tab = open_tab("/")
  expect tab.texts(css(".ending"))
    == List<Text>.filled(6, "Home") + ["To fix", "Home", "Maple Elementary"]
  expect ending_up(tab, "To fix") == ["Lily"]
  expect tab.texts(css(".tonight li")) == [
    "Blue booster at the Okafor home", "Orange booster at the Reyes home",
    "Purple booster in the Okafor minivan", "Spare booster at the Murphy home",
  ]
  expect tab.texts(css(".tonight .warning")) == ["in the Okafor minivan"]

  // Orla's red stretch runs from 3 pm to the end of the axis.
  expect tab.texts(css(".axis span")) == ["7:00 am", "7:00 pm"]
  expect tab.attribute(css("rect.stranded"), "x") == "900"
  expect tab.attribute(css("rect.stranded"), "width") == "240"
  expect tab.count(css("rect.riding")) == 8 + 7 + 3 + 3

  show_day(tab, "Fri")
  expect tab.texts(css(".ending")).count(ending => ending == "To plan") == 8
  expect tab.count(css("rect.riding")) == 0
}

test "the children whose driver is out end up to fix, until cover is found" {
  set_time_limit(2m)
  tab = mended()
  mark_out(tab, "Priya")
  expect verdicts(tab)[0] == "1 to fix"
  expect ending_up(tab, "To fix") == ["Sofia", "Mateo", "Lily", "Arjun", "Orla"]
  expect tab.count(css(".ending.warning")) == 5
  expect ending_up(tab, "Home") == ["Zuri", "Kofi", "Nils", "Pip"]
  tab.click("Find cover")
  expect ending_up(tab, "Home").size == 9
}

test "a child who only comes along ends up to fix too, on the flag's day alone" {
  set_time_limit(2m)
  tab = mended()
  mark_out(tab, "Freja")
  expect ending_up(tab, "To fix") == ["Zuri", "Kofi", "Nils", "Pip"]
  show_day(tab, "Tue")
  expect ending_up(tab, "Home") == ["Pip"]
}

test "calling off soccer strands its players at school, and removes its rides" {
  tab = open_tab("/")
  show_day(tab, "Tue")
  tab.click("Fill in Tuesday")
  tab.click("Call off Soccer")
  tab.click("Call it off")
  expect tab.is_visible("Nobody is going this Tuesday.")
  stuck = "Zuri, Kofi, Mateo and Orla are left at Maple Elementary"
  expect flags(tab)[1] == "{stuck} with no way home."
  tab.click("Put it back on")
  expect flags(tab)[1] == "{stuck} with no ride on to Soccer."
}
