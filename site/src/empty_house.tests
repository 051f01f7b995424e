import test_tabs { BrowserTab, open_tab }
import ./page_steps {
  add_car, choose, edit_activity, edit_member, flags_on, from_school, lists_with, riders, show,
  show_day, to_soccer, verdicts,
}

with test_tabs

const nils = "Nils gets home at 3:20 pm, while Freja is out driving."

fn nils_comes_along() -> BrowserTab {
  tab = open_tab("/")
  edit_member(tab, "Nils")
  tab.type("Comes along with", "Freja")
  tab.click("Save")
  show(tab, "Board")
  tab
}

fn nils_gets_home_while_freja_drives() -> BrowserTab {
  tab = nils_comes_along()
  show_day(tab, "Tue")
  add_car(tab, from_school, "Priya")
  choose(tab, from_school, "Nils", "Ride with Priya")
  add_car(tab, to_soccer, "Freja")
  tab
}

test "a child who's brought home while his parent is out driving is flagged, to both families" {
  tab = nils_gets_home_while_freja_drives()
  expect flags_on(tab, "Tue") == [nils] and verdicts(tab)[1] == "1 to fix"
  expect lists_with(tab, nils) == ["Lind", "Patel"]
}

test "a child who's home in the minute that his parent leaves comes along instead" {
  tab = nils_gets_home_while_freja_drives()
  edit_activity(tab, "Soccer", "From", "15:34")
  expect flags_on(tab, "Tue") == [nils]
  edit_activity(tab, "Soccer", "From", "15:35")
  expect flags_on(tab, "Tue") == ["Nils has to come along with Freja, and has no seat."]
}

test "a child isn't flagged if his parent is driving back from the same activity" {
  tab = nils_comes_along()
  choose(tab, from_school, "Nils", "Ride with Priya")
  expect riders(tab, from_school, "Priya").has("Nils")
  expect not flags_on(tab, "Mon").any(flag => flag.contains("Nils"))
}
