import test_tabs { css, open_tab }
import ./page_steps {
  add_member, card, choose, drivers, edit_member, flags, form_problems, from_school, home_from,
  mended, show, to_school, waiting,
}

with test_tabs

test "a car's seats can't go below its riders, and the form stays open to say so" {
  tab = open_tab("/")
  edit_member(tab, "minivan")
  tab.type("Seats for children", "5")
  tab.click("Save")
  expect form_problems(tab) == ["That's too few seats. Monday's ride to School has 6 riders."]
  tab.type("Seats for children", "")
  tab.click("Save")
  expect form_problems(tab) == ["Enter the number of seats."]
  tab.type("Seats for children", "7")
  tab.click("Save")
  show(tab, "Board")
  expect tab.texts(css("{to_school} .seat-count"))[0] == "6 of 7 seats"
}

test "a new baby is flagged on the rides that her parent already has, and takes a seat" {
  tab = open_tab("/")
  add_member(tab, "Patel", "Child", " Mira ")
  tab.type("Comes along with", "Priya")
  tab.click("Save")
  show(tab, "Board")
  expect flags(tab)[1] == "Mira has to come along with Priya, and has no seat."
  choose(tab, from_school, "Mira", "Ride with Priya")
  expect flags(tab).size == 2 and tab.texts(css("{from_school} .seat-count"))[1] == "5 of 5 seats"
}

test "a form that's canceled changes nothing, and starts afresh" {
  tab = open_tab("/")
  show(tab, "Families")
  tab.click("Add a family")
  tab.click("Save")
  expect form_problems(tab) == ["Enter a name."]
  tab.type("Family name", "Novak")
  tab.press("escape")
  expect tab.count(css("article")) == 6 and tab.is_disabled("Undo")
  tab.click("Add a family")
  expect tab.value("Family name") == "" and form_problems(tab).is_empty()
}

test "removing a family takes its rides, strands their riders, and can be undone" {
  tab = open_tab("/")
  show(tab, "Families")
  tab.click("Edit the Lind family")
  tab.click("Remove…")
  tab.click("Remove")
  show(tab, "Board")
  expect flags(tab)[0] == "Zuri, Kofi and Orla are left at Maple Elementary with no way home."
  tab.click("Undo")
  expect drivers(tab, from_school) == ["Freja", "Priya"]
}

test "a form can't bring back a child that another tab has removed" {
  (first, second) = (open_tab("/"), open_tab("/"))
  edit_member(first, "Kofi")
  edit_member(second, "Kofi")
  second.click("Remove…")
  second.click("Remove")
  first.click("Save")
  expect form_problems(first) == ["Something that this form is about has been removed."]
}

test "shortening a driver's free time flags the ride that falls outside it" {
  tab = open_tab("/")
  edit_member(tab, "Marco")
  expect tab.value("From") == "07:00" and tab.value("Until") == "09:00"
  tab.type("Until", "06:00")
  tab.click("Save")
  expect form_problems(tab) == ["Each free time has to end after it starts."]
  tab.type("Until", "08:14")
  tab.click("Save")
  show(tab, "Board")
  expect flags(tab).last() == "Marco isn't free to drive then."
}

test "deleting the first free time keeps the second" {
  tab = open_tab("/")
  edit_member(tab, "Ada")
  tab.click("Delete free time 1")
  tab.click("Tue")
  tab.click("Save")
  expect tab.texts(css("{card("Okafor")} .member"))[0] == "Ada Mon, Wed, Thu, Fri 4:30 pm – 8:00 pm"
}

test "a free time needs a day, but a driver may have no free time at all" {
  set_time_limit(2m)
  tab = mended()
  edit_member(tab, "Marco")
  for button in ["Mon", "Tue", "Wed", "Thu", "Fri", "Save"] { tab.click(button) }
  expect form_problems(tab) == ["Choose a day for each free time."]
  for button in ["Delete free time 1", "Save"] { tab.click(button) }
  expect tab.texts(css("{card("Reyes")} .member"))[0] == "Marco Never free to drive"
  show(tab, "Board")
  expect flags(tab) == ["Marco isn't free to drive then."]
}

test "a booster that starts the week in the wrong car misses its rides" {
  tab = open_tab("/")
  edit_member(tab, "Blue booster")
  tab.type("Starts this week", "in the Murphy jeep")
  tab.click("Save")
  show(tab, "Board")
  expect flags(tab)[1]
    == "Zuri has no booster in Ada's car. Blue booster was left in the Murphy jeep."
}

test "a club after school takes a child off the ride home, and flags him until he has another" {
  tab = open_tab("/")
  show(tab, "Activities")
  tab.click("Add an activity")
  tab.type("Name", "Chess")
  tab.type("Place", "map")
  tab.click(css("[role=option]", text: "Maple Elementary"))
  tab.type("Who goes", "ko")
  tab.click(css("[role=option]", text: "Kofi"))
  tab.type("From", "14:30")
  tab.click("Save")
  expect form_problems(tab) == ["Choose at least one day."]
  tab.click("Mon")
  tab.click("Save")
  expect form_problems(tab) == ["Kofi is at School then (8:15 am – 3:00 pm)."]
  tab.type("From", "15:00")
  tab.click("Save")
  expect tab.texts(css("{card("Chess")} p"))
    == ["Mon, 3:00 pm – 5:00 pm", "Maple Elementary, 15 min each way"]

  show(tab, "Board")
  expect tab.texts(css(".already_there .kid")) == ["Kofi"]
  expect tab.texts(css("{from_school} .seat-count"))[0] == "3 of 4 seats"
  expect waiting(tab, home_from("Chess")) == ["Kofi"]
  expect flags(tab).has("Kofi is left at Maple Elementary with no way home.")
}

test "an activity whose ride home would pass midnight is refused" {
  tab = open_tab("/")
  show(tab, "Activities")
  tab.click("Edit Swimming")
  tab.type("Until", "23:45")
  tab.click("Save")
  expect form_problems(tab) == ["Neither drive can run past midnight."]
}
