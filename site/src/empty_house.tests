import test_tabs { BrowserTab, css, open_tab }
import ./page_steps {
  add_activity, add_car, add_member, change_ride, choose, edit_activity, edit_member, ending_up,
  flags_on, from_school, home_from, lists_with, mark_out, mended, pick, riders, show, show_day,
  start_next_week, to_school, to_soccer, verdicts,
}

with test_tabs

const nils = "Nils gets home at 3:20 pm, while Freja is out driving."
const someones_home = "Someone's home this time"
const note = "Someone will be home for Nils."

fn nils_comes_along(take tab: BrowserTab) -> BrowserTab {
  edit_member(tab, "Nils")
  tab.type("Comes along with", "Freja")
  tab.click("Save")
  show(tab, "Board")
  tab
}

fn nils_gets_home_while_freja_drives() -> BrowserTab {
  tab = nils_comes_along(open_tab("/"))
  show_day(tab, "Tue")
  add_car(tab, from_school, "Priya")
  choose(tab, from_school, "Nils", "Ride with Priya")
  add_car(tab, to_soccer, "Freja")
  tab
}

test "a child who's brought home while his parent is out driving is flagged, to both families" {
  tab = nils_gets_home_while_freja_drives()
  expect flags_on(tab, "Tue") == [nils] and verdicts(tab)[1] == "1 to fix"
  expect lists_with(tab, nils) == ["Lind", "Patel"]
}

test "a child who's home in the minute that his parent leaves comes along instead" {
  set_time_limit(2m)
  tab = nils_gets_home_while_freja_drives()
  edit_activity(tab, "Soccer", "From", "15:34")
  expect flags_on(tab, "Tue") == [nils]
  edit_activity(tab, "Soccer", "From", "15:35")
  expect flags_on(tab, "Tue") == ["Nils has to come along with Freja, and has no seat."]
}

test "a child isn't flagged if his parent is driving back from the same activity" {
  tab = nils_comes_along(open_tab("/"))
  choose(tab, from_school, "Nils", "Ride with Priya")
  expect riders(tab, from_school, "Priya").has("Nils")
  expect not flags_on(tab, "Mon").any(flag => flag.contains("Nils"))
}

fn someone_is_home_for_nils() -> BrowserTab {
  tab = nils_gets_home_while_freja_drives()
  tab.click(css(".flag", showing: "Nils"))
  tab.click(someones_home)
  tab
}

test "saying that someone's home clears the flag, is saved, and goes on both lists" {
  tab = someone_is_home_for_nils()
  expect flags_on(tab, "Tue").is_empty()
  tab.reload()
  expect flags_on(tab, "Tue").is_empty() and lists_with(tab, note) == ["Lind", "Patel"]
}

test "saying that someone's home can be taken back" {
  tab = someone_is_home_for_nils()
  choose(tab, from_school, "Nils", "Nobody's home after all")
  expect flags_on(tab, "Tue") == [nils] and lists_with(tab, note).is_empty()
}

test "the next week begins with the flag, whether or not someone was home in this one" {
  set_time_limit(2m)
  tab = nils_gets_home_while_freja_drives()
  if each(true, false) { choose(tab, from_school, "Nils", someones_home) }
  show_day(tab, "Mon")
  choose(tab, from_school, "Orla", "Ride with Priya")
  start_next_week(tab, repeats_rides: true)
  expect tab.is_visible("Week of Mar 8")
  expect flags_on(tab, "Tue") == [nils] and lists_with(tab, note).is_empty()
}

test "someone is still home when the child's ride is removed, and he's given another" {
  tab = someone_is_home_for_nils()
  change_ride(tab, from_school, "Priya", "Remove this ride")
  add_car(tab, from_school, "Sean")
  choose(tab, from_school, "Nils", "Ride with Sean")
  expect flags_on(tab, "Tue").is_empty() and lists_with(tab, note) == ["Lind", "Murphy"]
}

test "nobody is taken to be home for a trip that was canceled, and then planned again" {
  tab = someone_is_home_for_nils()
  for choice in ["Not going today", "Going after all"] { choose(tab, to_school, "Nils", choice) }
  choose(tab, from_school, "Nils", "Ride with Priya")
  expect flags_on(tab, "Tue") == [nils]
}

test "the choice isn't offered for a child whose parent will be in" {
  tab = nils_gets_home_while_freja_drives()
  change_ride(tab, to_soccer, "Freja", "Remove this ride")
  pick(tab, from_school, "Nils")
  expect tab.is_visible("Back to waiting") and not tab.is_visible(someones_home)
}

test "a child who's brought home while his parent is marked as out is flagged, to both families" {
  set_time_limit(2m)
  flag = "Nils gets home at 3:20 pm, while Freja is out."
  tab = nils_comes_along(mended())
  show_day(tab, "Fri")
  mark_out(tab, "Freja")
  tab.click("Fill in Friday")
  expect flags_on(tab, "Fri") == [flag] and verdicts(tab)[4] == "1 to fix"
  expect lists_with(tab, flag) == ["Lind", "Murphy"] and ending_up(tab, "To fix") == ["Nils"]

  mark_out(tab, "Freja", times: ("07:00", "15:20"))
  expect flags_on(tab, "Fri") == [flag]
  mark_out(tab, "Freja", times: ("07:00", "15:19"))
  expect flags_on(tab, "Fri").is_empty()

  mark_out(tab, "Freja")
  choose(tab, from_school, "Nils", someones_home)
  expect verdicts(tab)[4] == "All set" and lists_with(tab, note) == ["Lind", "Murphy"]
  expect ending_up(tab, "Home").has("Nils")
}

fn nils_gets_home_while_freja_collects_pip() -> BrowserTab {
  tab = nils_comes_along(mended())
  add_activity(tab, "Preschool", "Acorns", "Pip", "Fri", ("13:00", "15:10"))
  edit_activity(tab, "Preschool", "Minutes each way, with pickups", "30")
  show_day(tab, "Fri")
  choose(tab, `[aria-label="Rides to Preschool"]`, "Pip", "Own parent takes them")
  choose(tab, home_from("Preschool"), "Pip", "Own parent picks up")
  add_car(tab, from_school, "Priya")
  choose(tab, from_school, "Nils", "Ride with Priya")
  tab
}

test "an only driver's own trip leaves the house empty in its last minute, but not its first" {
  set_time_limit(2m)
  tab = nils_gets_home_while_freja_collects_pip()
  expect flags_on(tab, "Fri") == [nils]
  for (ends, is_flagged) in [("14:50", true), ("15:19", true), ("14:49", false), ("15:20", false)] {
    edit_activity(tab, "Preschool", "Until", ends)
    expect flags_on(tab, "Fri") == List<Text>.filled(if is_flagged { 1 } else { 0 }, nils)
  }
}

test "an own trip leaves no house empty in a family with two drivers" {
  set_time_limit(2m)
  tab = nils_gets_home_while_freja_collects_pip()
  add_member(tab, "Lind", "Driver", "Olof")
  for button in ["Save", "Board"] { tab.click(button) }
  expect flags_on(tab, "Fri").is_empty()
}

test "a parent who's both out and driving gets one flag, which says that she's driving" {
  set_time_limit(2m)
  tab = nils_gets_home_while_freja_collects_pip()
  mark_out(tab, "Freja")
  expect flags_on(tab, "Fri").filter(flag => flag.starts_with("Nils")) == [nils]
}
