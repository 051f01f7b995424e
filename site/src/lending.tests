import test_tabs { BrowserTab, css, open_tab }
import ./page_steps {
  card, choose, edit_member, ending_up, flags, flags_on, from_school, lists_with, mended, pick,
  show, show_day, to_school, trail, verdicts,
}

with test_tabs

const outcome = css(".booster-choices p")

test "a booster that was left in the wrong car is taken out in time" {
  tab = open_tab("/")
  choose(tab, from_school, "Orla", "Ride with Priya")
  tab.click(css(".flag", showing: "Lily"))
  expect tab.texts(outcome) == ["It was left in the Okafor minivan, so it isn't on this ride."]
  tab.click("Take it out at the drop-off")
  expect tab.texts(outcome) == ["It starts at Maple Elementary, and ends up at the Chen home."]
  expect flags(tab).is_empty() and tab.texts(css(".verdict"))[0] == "All set"
}

test "a plan to fetch a booster fails if it's then left somewhere else" {
  tab = open_tab("/")
  choose(tab, from_school, "Lily", "Priya fetches it first")
  expect flags(tab).size == 1
  choose(tab, to_school, "Lily", "Ride with Marco")
  choose(tab, to_school, "Lily", "Stays in the car")
  expect flags(tab)[1]
    == "Lily has no booster in Priya's car. Purple booster was left in the Reyes SUV."
}

test "the list of boosters says where each one is, and one that's elsewhere doesn't count" {
  tab = open_tab("/")
  pick(tab, from_school, "Lily")
  tab.click(css(".booster-select"))
  expect tab.texts(css("[role=option]")) == [
    "Blue booster in use then",
    "Orange booster in use then",
    "Purple booster in the Okafor minivan",
    "Spare booster at the Murphy home",
    "None yet",
  ]
  tab.click(css("[role=option]", showing: "Spare"))
  expect tab.texts(css(".lacks-booster")) == ["Lily"]
    and not tab.is_visible("Take it out at the drop-off")
  tab.click("Priya fetches it first")
  tab.click("Stays in the car")
  expect tab.texts(outcome)
    == ["It's at the Murphy home, and Priya fetches it first. It ends up in the Patel van."]
}

test "a parent's own pickup brings the booster home too, unless they leave it" {
  tab = open_tab("/")
  choose(tab, from_school, "Zuri", "Own parent picks up")
  expect tab.texts(css(".tonight li"))[0] == "Blue booster at the Okafor home"
  show(tab, "Lists")
  note = "Blue booster for Zuri: it's at Maple Elementary. Leave it at the Okafor home."
  expect tab.has_text(css(card("Okafor")), note)

  show(tab, "Board")
  pick(tab, from_school, "Zuri")
  tab.click(css(".booster-select"))
  tab.click("None yet")
  expect tab.texts(css(".tonight li"))[0] == "Blue booster at Maple Elementary"
}

test "a booster that a parent's own pickup counts on is flagged if it's left in another car" {
  tab = mended()
  tab.click("Own parent picks up")
  choose(tab, to_school, "Lily", "Stays in the car")
  expect tab.texts(css(".verdict"))[0] == "1 to fix"
  expect flags(tab)
    == ["Lily has no booster with their own parent. Purple booster was left in the Okafor minivan."]

  tab.click(css(".flag"))
  if each(true, false) {
    tab.click("Lily's parent fetches it first")
    expect flags(tab).is_empty()
  } else {
    choose_booster(tab, "None yet")
    expect flags(tab) == ["Lily has no booster with their own parent."]
  }
}

fn choose_booster(tab: BrowserTab, name: Str) {
  tab.click(css(".booster-select"))
  tab.click(css("[role=option]", showing: name))
}

test "choosing a parent's own pickup doesn't hide that the family's booster is in another car" {
  tab = open_tab("/")
  choose(tab, from_school, "Orla", "Ride with Priya")
  choose(tab, from_school, "Lily", "Own parent picks up")
  lily = "Lily has no booster with their own parent."
  expect flags(tab) == [lily] and verdicts(tab)[0] == "1 to fix"
  expect lists_with(tab, lily) == ["Chen"]

  tab.click(css(".flag"))
  choose_booster(tab, "Purple booster")
  expect flags(tab) == ["{lily} Purple booster was left in the Okafor minivan."]
  tab.click("Take it out at the drop-off")
  expect verdicts(tab)[0] == "All set"
}

test "only a family that has entered no booster is taken to have its own" {
  tab = open_tab("/")
  edit_member(tab, "Nils")
  for control in ["Needs a booster", "Save", "Board"] { tab.click(control) }
  show_day(tab, "Fri")
  for child in ["Nils", "Zuri"] { choose(tab, from_school, child, "Own parent picks up") }
  pick(tab, from_school, "Zuri")
  expect flags_on(tab, "Fri").is_empty() and tab.has_text(css(".booster-select"), "Blue booster")
  choose_booster(tab, "None yet")
  expect flags_on(tab, "Fri") == ["Zuri has no booster with their own parent."]
}

test "a booster that's under another child misses the ride, and her own is left at school" {
  set_time_limit(2m)
  tab = mended()
  choose_booster(tab, "Blue booster")
  expect tab.texts(outcome) == ["Another child is on it then."]
  expect flags(tab)
    == ["Lily has no booster in Priya's car. Blue booster is under another child then."]
  expect trail(tab, "Blue booster")
    .has("Mon 3:00 pm, Lily with Priya Misses the ride, as another child is on it")
  expect trail(tab, "Purple booster").last()
    == "Ends the week at Maple Elementary Not with its owner"
}

test "a booster that's fetched first goes home with the child, and its trail says so" {
  tab = open_tab("/")
  choose(tab, from_school, "Lily", "Priya fetches it first")
  expect ending_up(tab, "Home").has("Lily")
  expect trail(tab, "Purple booster")[2..] == [
    "Mon 3:00 pm, Lily with Priya Fetched first, and left at the Chen home",
    "Ends the week at the Chen home",
  ]
}
