// What the page's tests share. They start from the sample, which is in rules/sample.stet.
import test_tabs { BrowserTab, css, open_tab }

pub const to_school = `[aria-label="Rides to School"]`
pub const from_school = `[aria-label="Rides home from School"]`
pub const to_swimming = `[aria-label="Rides to Swimming"]`
pub const from_swimming = `[aria-label="Rides home from Swimming"]`
pub const to_soccer = `[aria-label="Rides to Soccer"]`

pub fn home_from(activity: Str) -> Text { "[aria-label=\"Rides home from {activity}\"]" }

pub fn car_of(lane: Str, driver: Str) -> Text { "{lane} [aria-label=\"{driver}'s car\"]" }

pub fn drivers(tab: BrowserTab, lane: Str) -> List<Text> {
  tab.texts(css("{lane} .caption strong"))
}

pub fn waiting(tab: BrowserTab, lane: Str) -> List<Text> { tab.texts(css("{lane} .curb .kid")) }

pub fn riders(tab: BrowserTab, lane: Str, driver: Str) -> List<Text> {
  tab.texts(css("{car_of(lane, driver)} .kid"))
}

pub fn show_day(tab: BrowserTab, day: Str) { tab.click(css(".days [role=tab]", showing: day)) }

pub fn pick(tab: BrowserTab, lane: Str, child: Str) { tab.click(css("{lane} .kid", text: child)) }

pub fn choose(tab: BrowserTab, lane: Str, child: Str, choice: Str) {
  pick(tab, lane, child)
  tab.click(choice)
}

pub fn menu_item(words: Str) -> Text { css("[role=menuitem]", showing: words) }

pub fn add_car(tab: BrowserTab, lane: Str, driver: Str) {
  tab.click(css("{lane} .add-car [aria-haspopup]"))
  tab.click(menu_item(driver))
}

pub fn change_ride(tab: BrowserTab, lane: Str, driver: Str, choice: Str) {
  tab.click(css("{car_of(lane, driver)} [aria-haspopup]"))
  tab.click(menu_item(choice))
}

pub fn flags(tab: BrowserTab) -> List<Text> { tab.texts(css(".flag .what")) }

// Takes the day's short name.
pub fn flags_on(tab: BrowserTab, day: Str) -> List<Text> {
  times = tab.texts(css(".flag small"))
  var found = List<Text>()
  for i, flag in flags(tab) {
    if times[i].starts_with(day) { found.push(flag) }
  }

  found
}

pub fn verdicts(tab: BrowserTab) -> List<Text> { tab.texts(css(".verdict")) }

// The children for whom "Where each child ends up" has these words, on the day that's showing.
pub fn ending_up(tab: BrowserTab, words: Str) -> List<Text> {
  (names, endings) = (tab.texts(css(".timeline .who")), tab.texts(css(".ending")))
  var found = List<Text>()
  for i, name in names {
    if endings[i] == words { found.push(name) }
  }

  found
}

pub fn show(tab: BrowserTab, screen: Str) { tab.click(css(".screens [role=tab]", text: screen)) }

pub fn card(name: Str) -> Text { "article[aria-label=\"{name}\"]" }

// The warnings on a family's pickup list, which has to be showing.
pub fn warnings(tab: BrowserTab, family: Str) -> List<Text> {
  tab.texts(css("{card(family)} .danger .entry"))
}

pub fn show_lists(tab: BrowserTab, day: Str) {
  show(tab, "Lists")
  tab.type("Days to list", day)
}

// The families whose lists for the week have some words. It leaves the board showing.
pub fn lists_with(tab: BrowserTab, words: Str) -> List<Text> {
  show(tab, "Lists")
  found = tab.texts(css("article h3")).filter(family => tab.has_text(css(card(family)), words))
  show(tab, "Board")
  found
}

// It leaves the board showing.
pub fn drives(tab: BrowserTab, names: [Str]) -> List<Text> {
  show(tab, "Turns")
  (listed, totals) = (tab.texts(css("tbody tr > :nth-child(1)")), tab.texts(css(".total")))
  show(tab, "Board")
  names.map(name => totals[listed.find(name) else panic("every driver is in the tally")])
}

pub fn enroll(tab: BrowserTab, child: Str) {
  tab.type("Who goes", child)
  tab.click(css("[role=option]", text: child))
}

// It's 15 minutes away, as the form starts out.
pub fn add_activity(
  tab: BrowserTab,
  name: Str,
  place: Str,
  child: Str,
  day: Str,
  hours: (Str, Str),
) {
  show(tab, "Activities")
  tab.click("Add an activity")
  tab.type("Name", name)
  tab.type("Place", place)
  enroll(tab, child)
  tab.type("From", hours.0)
  tab.type("Until", hours.1)
  for button in [day, "Save", "Board"] { tab.click(button) }
}

pub fn edit_activity(tab: BrowserTab, name: Str, field: Str, value: Str) {
  show(tab, "Activities")
  tab.click("Edit {name}")
  tab.type(field, value)
  tab.click("Save")
  show(tab, "Board")
}

pub fn edit_member(tab: BrowserTab, name: Str) {
  show(tab, "Families")
  tab.click(css(".member strong", text: name))
}

pub fn add_member(tab: BrowserTab, family: Str, noun: Str, name: Str) {
  show(tab, "Families")
  tab.click(css("{card(family)} footer button", text: noun))
  tab.type("Name", name)
}

pub fn form_problems(tab: BrowserTab) -> List<Text> { tab.texts(css("form .alert")) }

pub fn from_pool_menu(tab: BrowserTab, words: Str) {
  tab.click(css("#pool-menu"))
  tab.click(menu_item(words))
}

pub fn open_next_week_form(tab: BrowserTab) { from_pool_menu(tab, "Start the next week") }

pub fn start_next_week(tab: BrowserTab, repeats_rides: Bool = false) {
  open_next_week_form(tab)
  if repeats_rides { tab.click("Repeat this week's rides") }
  tab.click("Start the week")
}

pub fn download_backup(tab: BrowserTab) -> List<u8> {
  from_pool_menu(tab, "Backup")
  for button in ["Download", "Close"] { tab.click(button) }
  tab.downloads()[0].body
}

pub fn open_backup(tab: BrowserTab, contents: [u8]) {
  from_pool_menu(tab, "Backup")
  choose_file(tab, "pool.json", contents)
}

// The Backup dialog has to be open.
pub fn choose_file(tab: BrowserTab, name: Str, contents: [u8]) {
  tab.add_file(name, "application/json", contents)
  tab.type(css("input[type=file]"), name)
}

// The sample, with both of Monday's mistakes put right.
pub fn mended() -> BrowserTab {
  tab = open_tab("/")
  choose(tab, from_school, "Orla", "Ride with Priya")
  choose(tab, from_school, "Lily", "Take it out at the drop-off")
  expect verdicts(tab)[0] == "All set"
  tab
}

// Changes an activity on the day that's showing.
pub fn change_day(tab: BrowserTab, activity: Str, fields: [(Str, Str)]) {
  tab.click("Change this day for {activity}")
  for (field, value) in fields { tab.type(field, value) }
  tab.click("Save")
}

pub fn swim_at_eastgate(tab: BrowserTab) {
  change_day(tab, "Swimming", [
    ("Place", "Eastgate Pool"),
    ("Minutes each way, with pickups", "30"),
  ])
}

pub fn end_tuesday_at_noon(tab: BrowserTab) {
  show_day(tab, "Tue")
  tab.click("Fill in Tuesday")
  change_day(tab, "School", [("Until", "12:00")])
}

// Each card's place and times, on the day that's showing.
pub fn timetable(tab: BrowserTab) -> List<Text> { tab.texts(css(".outing > header > span")) }

// Marks a driver or a car as out on the day that's showing, all day unless there are times.
pub fn mark_out(tab: BrowserTab, who: Str, times: (Str, Str)? = none) {
  tab.click("Who's out?")
  tab.type("Driver or car", who)
  if times is some((from, until)) {
    tab.click("All day")
    tab.type("From", from)
    tab.type("Until", until)
  }

  tab.click("Save")
}

pub fn whos_out(tab: BrowserTab) -> List<Text> { tab.texts(css(".outages .out")) }

// What a way there or back says about the seats that it still needs.
pub fn seats_needed(tab: BrowserTab, lane: Str) -> List<Text> {
  tab.texts(css("{lane} .add-car p"))
}

// A booster's stops, from the start of the week to its end. It leaves the Boosters screen showing.
pub fn trail(tab: BrowserTab, booster: Str) -> List<Text> {
  show(tab, "Boosters")
  tab.texts(css("{card(booster)} li"))
}
