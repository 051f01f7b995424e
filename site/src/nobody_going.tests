import json
import test_tabs { BrowserTab, css, open_tab }
import time
import ./page_steps {
  choose, drives, from_swimming, lists_with, open_backup, riders, show, show_lists, to_swimming,
  waiting,
}
import ./rules/pool { Absence, Pool }
import ./rules/sample

with test_tabs

// Ada drives to Monday's Swimming, and Wei back.
const swim_drivers: List<Str> = ["Ada", "Wei"]

fn only_arjun_swims() -> BrowserTab {
  tab = open_tab("/")
  for child in ["Nils", "Sofia"] { choose(tab, to_swimming, child, "Not going today") }
  tab
}

fn lists_mention_swimming(tab: BrowserTab) -> Bool {
  show_lists(tab, "Monday")
  tab.has_text(css(".cards"), "Swimming")
}

test "the rides go with the last child who drops out, and one Undo brings back both" {
  tab = only_arjun_swims()
  expect drives(tab, swim_drivers) == ["6", "7"] and lists_mention_swimming(tab)
  show(tab, "Board")
  choose(tab, to_swimming, "Arjun", "Not going today")
  expect tab.is_visible("Nobody is going this Monday.")
  expect drives(tab, swim_drivers) == ["5", "6"] and not lists_mention_swimming(tab)

  show(tab, "Board")
  tab.click("Undo")
  expect riders(tab, to_swimming, "Ada") == ["Arjun"]
  expect riders(tab, from_swimming, "Wei") == ["Arjun"]
  expect drives(tab, swim_drivers) == ["6", "7"]
}

test "the rides go when the last child who's going is taken out of the activity" {
  tab = only_arjun_swims()
  show(tab, "Activities")
  tab.click("Edit Swimming")
  tab.click("Remove: Arjun")
  tab.click("Save")
  expect drives(tab, swim_drivers) == ["5", "6"]

  tab.click("Put it back on")
  for lane in [to_swimming, from_swimming] {
    expect waiting(tab, lane) == ["Nils", "Sofia"] and tab.count(css("{lane} .ride")) == 0
  }
}

fn sample_pool() -> Pool {
  sample.half_planned(time.Date { year: 2027, month: 3, day: 1 })
}

fn open_pool(pool: Pool, is_backup: Bool) -> BrowserTab {
  saved = "\{\"pool\":{json.encode(pool)},\"is_sample\":true}"
  tab = open_tab("/")
  if is_backup {
    open_backup(tab, saved)
  } else {
    tab.store(:unsent, "car-pool", saved)
    tab.reload()
  }

  tab
}

test "a saved pool or a backup with rides for nobody opens without them" {
  var pool = sample_pool()
  swimming = pool.roster.activities.key_at(2)
  pool.absences = pool.roster.activities[swimming].children.map(child => {
    Absence { day: :monday, activity: swimming, child }
  })

  tab = open_pool(pool, each(true, false))
  expect tab.is_visible("Nobody is going this Monday.")
  expect drives(tab, swim_drivers) == ["5", "6"] and not lists_mention_swimming(tab)
}

test "an activity loses its rides with its last child, and one Undo brings back both" {
  tab = open_tab("/")
  show(tab, "Activities")
  tab.click("Edit Swimming")
  for child in ["Nils", "Sofia", "Arjun"] { tab.click("Remove: {child}") }
  tab.click("Save")
  expect drives(tab, swim_drivers) == ["5", "6"] and lists_with(tab, "Swimming").is_empty()
  expect tab.texts(css(".outing h2")) == ["School", "Swimming"]
  for lane in [to_swimming, from_swimming] { expect tab.count(css(lane)) == 0 }
  expect not tab.is_visible("Put it back on") and not tab.is_visible("Call off Swimming")

  tab.click("Undo")
  expect riders(tab, to_swimming, "Ada") == ["Nils", "Sofia", "Arjun"]
  expect riders(tab, from_swimming, "Wei") == ["Nils", "Sofia", "Arjun"]
  expect drives(tab, swim_drivers) == ["6", "7"]
}

test "a saved pool or a backup opens without its rides to an activity that has no children" {
  var pool = sample_pool()
  var emptied = copy pool.roster
  emptied.activities[pool.roster.activities.key_at(2)].children.clear()
  pool.set_roster(emptied)
  tab = open_pool(pool, each(true, false))
  expect drives(tab, swim_drivers) == ["5", "6"] and not lists_mention_swimming(tab)
}
