import test_tabs { BrowserTab, css, open_tab, wait }
import ./page_steps {
  add_member, choose, choose_file, download_backup, flags, from_school, open_backup, show,
  to_school,
}

with test_tabs

fn empty_pool() -> BrowserTab {
  tab = open_tab("/")
  tab.click("Start your own")
  tab.click("Replace")
  tab
}

fn one_family() -> BrowserTab {
  tab = empty_pool()
  tab.click("Add the families and their children")
  tab.click("Add a family")
  tab.type("Family name", "Novak")
  tab.click("Save")
  for (noun, name) in [("Driver", "Eva"), ("Car", "van"), ("Child", "Jan")] {
    add_member(tab, "Novak", noun, name)
    tab.click("Save")
  }

  show(tab, "Activities")
  tab.click("Add an activity")
  tab.type("Name", "School")
  tab.type("Place", "Hill School")
  for button in ["Mon", "Wed", "Everyone", "Save"] { tab.click(button) }
  show(tab, "Board")
  tab
}

test "a pool is set up from nothing, and its first child gets there and back" {
  set_time_limit(2m)
  tab = one_family()
  tab.click(css("{to_school} .proposal"))
  expect flags(tab) == ["Jan is left at Hill School with no way home."]
  tab.click(css("{from_school} .proposal"))
  expect tab.texts(css(".verdict"))
    == ["All set", "Nothing on", "2 to plan", "Nothing on", "Nothing on"]
}

test "every screen of an empty pool says what's missing" {
  tab = empty_pool()
  for screen in ["Lists", "Boosters", "Families", "Activities"] {
    show(tab, screen)
    expect tab.count(css(".empty")) == 1
  }

  show(tab, "Turns")
  expect tab.is_visible("There are no drivers yet.")
}

test "the board opens on today, and says when its week is over" {
  set_time_limit(2m)
  tab = one_family()
  wait(48h)
  tab.reload()
  expect tab.is_visible("Fill in Wednesday") and not tab.is_visible("This week is over.")
  wait(120h)
  tab.reload()
  expect tab.is_visible("This week is over.")
}

test "a backup opens in another browser, and any other file is refused" {
  tab = open_tab("/")
  choose(tab, from_school, "Orla", "Own parent picks up")
  backup = download_backup(tab)

  other = open_tab("/", browser: "phone")
  open_backup(other, "[]")
  expect other.is_visible("That file isn't a backup of a car pool.")
  choose_file(other, "real.json", backup)
  expect other.texts(css(".own_parent .kid")) == ["Orla"]
}

fn with_edited_backup(original: Str, edited: Str) -> BrowserTab {
  tab = open_tab("/")
  backup = download_backup(tab)
  expect backup.contains(original)
  open_backup(tab, backup.replace(original, edited))
  tab
}

test "a backup that was edited to break a rule of the forms is refused" {
  (original, edited) = each(
    (`"Kofi"`, `"zuri"`),
    (`"Emeka"`, `"Marco"`),
    (`"Blue booster"`, `"Spare booster"`),
    (`"from":920`, `"from":899`),  // Soccer starts in the last minute of school.
  )
  tab = with_edited_backup(original, edited)
  expect tab.is_visible("That file isn't a backup of a car pool.")
}

test "a backup with a tally that's too large to add to is refused" {
  tab = with_edited_backup(`"earlier_drives":4`, `"earlier_drives":9223372036854775807`)
  expect tab.is_visible("That file isn't a backup of a car pool.")
}

test "a new family doesn't replace an old one, after a backup whose last id was lowered" {
  tab = with_edited_backup(`"last_id":37`, `"last_id":0`)
  for button in ["Families", "Add a family"] { tab.click(button) }
  tab.type("Family name", "Novak")
  tab.click("Save")
  expect tab.texts(css("article h3"))
    == ["Okafor", "Lind", "Reyes", "Chen", "Patel", "Murphy", "Novak"]
}

test "saved text that can't be read is owned up to" {
  tab = open_tab("/")
  tab.store(:unsent, "car-pool", "nonsense")
  tab.reload()
  expect tab.has_text(css(".alert"), "can't be read")
}
