import test_tabs { BrowserTab, css, open_tab }
import ./page_steps { card, from_pool_menu, mended, show, show_lists }

with test_tabs

const adas_drives = [
  "7:55 am: Ada drives to School for 8:15 am (minivan, 6 of 6 seats).",
  "5:15 pm: Ada drives to Swimming for 5:30 pm (minivan, 3 of 6 seats).",
]

fn toggle_swimming_on(tab: BrowserTab, day: Str) {
  show(tab, "Activities")
  for button in ["Edit Swimming", day, "Save"] { tab.click(button) }
}

fn save_backup(tab: BrowserTab) {
  from_pool_menu(tab, "Backup")
  for button in ["Download", "Close"] { tab.click(button) }
  tab.add_file("pool.json", "application/json", tab.downloads()[0].body)
}

fn open_backup(tab: BrowserTab) {
  from_pool_menu(tab, "Backup")
  tab.type(css("input[type=file]"), "pool.json")
}

fn chosen_day(tab: BrowserTab) -> List<Text> { tab.texts(css("select option:checked")) }

fn shown(tab: BrowserTab, family: Str) -> List<Text> {
  tab.texts(css("{card(family)} .sheet :is(p, h4, .entry)"))
}

fn copied(tab: BrowserTab, family: Str) -> Text {
  tab.click("Copy the {family} list")
  tab.copied() else panic("the list was copied")
}

test "the lists go back to the whole week when the chosen day is no longer offered" {
  set_time_limit(2m)
  tab = mended()
  save_backup(tab)
  toggle_swimming_on(tab, "Sat")
  show_lists(tab, "Saturday")
  if each(true, false) { tab.click("Undo") } else { open_backup(tab) }
  expect chosen_day(tab) == ["The whole week"]
  message = copied(tab, "Okafor")
  for drive in adas_drives {
    expect shown(tab, "Okafor").has(drive) and message.contains(drive)
  }
}

test "a family with nothing on the chosen day is told which day that is" {
  set_time_limit(2m)
  tab = mended()
  toggle_swimming_on(tab, "Sat")
  show_lists(tab, "Saturday")
  expect shown(tab, "Okafor") == ["No rides on Saturday."]
  expect copied(tab, "Okafor") == "Car pool: Okafor family\n\nNo rides on Saturday.\n"
}

test "a day with no rides is named above the boosters" {
  set_time_limit(2m)
  tab = open_tab("/")
  toggle_swimming_on(tab, "Sat")
  show_lists(tab, "Saturday")
  (title, booster) =
    ("Boosters at the end of the day", "Purple booster (Chen) is in the Okafor minivan.")
  expect shown(tab, "Okafor") == ["No rides on Saturday.", title, booster]
  expect copied(tab, "Okafor")
    == "Car pool: Okafor family\n\nNo rides on Saturday.\n\n{title}\n• {booster}\n"
}
