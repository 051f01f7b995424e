import test_tabs { BrowserTab, css, open_tab }
import ./page_steps {
  choose, drivers, edit_member, flags, form_problems, from_pool_menu, from_school,
  open_next_week_form, show, start_next_week, to_school, waiting,
}

with test_tabs

fn ready_for_next_week() -> BrowserTab {
  tab = open_tab("/")
  choose(tab, to_school, "Orla", "Not going today")
  open_next_week_form(tab)
  tab
}

test "the week can't end while a child is stranded" {
  tab = open_tab("/")
  start_next_week(tab)
  expect form_problems(tab)
    == ["A child still has no way home this week. Give them a ride or a pickup first."]
  tab.click("Cancel")
  expect tab.is_visible("Week of Mar 1")
}

test "a new week keeps the tally, and a booster stays in the car where it was left" {
  tab = ready_for_next_week()
  tab.click("Start the week")
  expect tab.is_visible("Week of Mar 8") and waiting(tab, to_school).size == 8
  expect tab.texts(css(".tonight li"))[2] == "Purple booster in the Okafor minivan"
  show(tab, "Turns")
  expect tab.texts(css(".total")) == ["5", "6", "6", "6", "6", "7", "7", "7"]
}

test "boosters can be handed back between weeks" {
  tab = ready_for_next_week()
  tab.click("Borrowed boosters have been handed back")
  tab.click("Start the week")
  expect tab.texts(css(".tonight li"))[2] == "Purple booster at the Chen home"
}

test "rides can repeat, but a day off doesn't" {
  tab = ready_for_next_week()
  tab.click("Repeat this week's rides")
  tab.click("Start the week")
  expect drivers(tab, from_school) == ["Freja", "Priya"] and waiting(tab, to_school) == ["Orla"]
  show(tab, "Turns")
  expect tab.texts(css(".total")) == ["6", "6", "7", "7", "7", "7", "8", "8"]
}

test "any day of a week can date it, and its flags stay" {
  tab = open_tab("/")
  from_pool_menu(tab, "Change this week's dates")
  tab.type("Week of", "2027-04-04")
  tab.click("Save")
  expect tab.texts(css(".day-name")) == ["Mon 29", "Tue 30", "Wed 31", "Thu 1", "Fri 2"]
  expect flags(tab).size == 2
}

test "a week that another tab has started can't be started again" {
  first = ready_for_next_week()
  second = open_tab("/")
  start_next_week(second)
  second.click("Fill in Monday")
  first.click("Start the week")
  expect waiting(second, to_school).is_empty()
  expect form_problems(first) == ["The board is on the week of Mar 8. Choose a later one."]
}

test "a form that was open as another tab started the week doesn't put the old week back" {
  set_time_limit(2m)
  (first, second) = (open_tab("/"), ready_for_next_week())
  edit_member(first, each("Ada", "Purple booster"))
  second.click("Start the week")
  first.click("Save")
  expect second.texts(css(".tonight li"))[2] == "Purple booster in the Okafor minivan"
  show(second, "Turns")
  expect second.texts(css(".total")) == ["5", "6", "6", "6", "6", "7", "7", "7"]
  expect form_problems(first) == ["Another tab has changed this. Cancel, and open it again."]
}
