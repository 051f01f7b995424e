import test_tabs { BrowserTab, css, open_tab }
import ./page_steps { card, download_backup, from_pool_menu, mended, open_backup, show, show_lists }
import ./rules/week { Day }

with test_tabs

const adas_drives = [
  "7:55 am: Ada drives to School for 8:15 am (minivan, 6 of 6 seats).",
  "5:15 pm: Ada drives to Swimming for 5:30 pm (minivan, 3 of 6 seats).",
]

fn toggle_swimming_on(tab: BrowserTab, day: Str) {
  show(tab, "Activities")
  for button in ["Edit Swimming", day, "Save"] { tab.click(button) }
}

fn chosen_day(tab: BrowserTab) -> List<Text> { tab.texts(css("select option:checked")) }

fn shown(tab: BrowserTab, family: Str) -> List<Text> {
  tab.texts(css("{card(family)} .sheet :is(p, h4, .entry)"))
}

fn copied(tab: BrowserTab, family: Str) -> Text {
  tab.click("Copy the {family} list")
  tab.copied() else panic("the list was copied")
}

test "the lists go back to the whole week when the chosen day is no longer offered" {
  set_time_limit(2m)
  tab = mended()
  backup = download_backup(tab)
  toggle_swimming_on(tab, "Sat")
  show_lists(tab, "Saturday")
  if each(true, false) { tab.click("Undo") } else { open_backup(tab, backup) }
  expect chosen_day(tab) == ["The whole week"]
  message = copied(tab, "Okafor")
  for drive in adas_drives {
    expect shown(tab, "Okafor").has(drive) and message.contains(drive)
  }
}

test "a family with nothing on the chosen day is told which day that is" {
  set_time_limit(2m)
  tab = mended()
  toggle_swimming_on(tab, "Sat")
  show_lists(tab, "Saturday")
  expect shown(tab, "Okafor") == ["No rides on Saturday."]
  expect copied(tab, "Okafor") == "Car pool: Okafor family\n\nNo rides on Saturday.\n"
}

test "a day with no rides is named above the boosters" {
  set_time_limit(2m)
  tab = open_tab("/")
  toggle_swimming_on(tab, "Sat")
  show_lists(tab, "Saturday")
  (title, booster) =
    ("Boosters at the end of the day", "Purple booster (Chen) is in the Okafor minivan.")
  expect shown(tab, "Okafor") == ["No rides on Saturday.", title, booster]
  expect copied(tab, "Okafor")
    == "Car pool: Okafor family\n\nNo rides on Saturday.\n\n{title}\n• {booster}\n"
}

type Loss = undo | redo | backup | sample | other_tab

test "however the chosen day goes, the week's lists come back, and stay when the day returns" {
  set_time_limit(2m)
  (loss, day) = each(
    (Loss.undo, Day.sunday),
    (Loss.redo, Day.saturday),
    (Loss.backup, Day.sunday),
    (Loss.sample, Day.saturday),
    (Loss.other_tab, Day.sunday),
  )
  tab = open_tab("/")
  show(tab, "Lists")
  whole_week = shown(tab, "Okafor")
  backup: List<u8> = if loss == :backup { download_backup(tab) } else { [] }
  toggle_swimming_on(tab, day.short)
  if loss == :redo {
    toggle_swimming_on(tab, day.short)
    tab.click("Undo")
  }

  show_lists(tab, day.title)
  expect chosen_day(tab) == ["{day.title}"]
  other = if loss == :other_tab { open_tab("/") } else { tab }
  match loss {
    :undo => tab.click("Undo")
    :redo => tab.click("Redo")
    :backup => open_backup(tab, backup)
    :sample => {
      from_pool_menu(tab, "Load the sample")
      tab.click("Replace")
    }
    :other_tab => toggle_swimming_on(other, day.short)
  }

  expect chosen_day(tab) == ["The whole week"] and shown(tab, "Okafor") == whole_week
  other.click(if loss == :undo { "Redo" } else { "Undo" })
  expect tab.texts(css("select option")).has(day.title)
  expect chosen_day(tab) == ["The whole week"] and shown(tab, "Okafor") == whole_week
}

test "a chosen day that's still offered outlasts a change to the pool" {
  set_time_limit(2m)
  tab = open_tab("/")
  toggle_swimming_on(tab, "Sat")
  show_lists(tab, "Monday")
  tab.click("Undo")
  expect chosen_day(tab) == ["Monday"] and tab.count(css("{card("Murphy")} h4")) == 1
}
