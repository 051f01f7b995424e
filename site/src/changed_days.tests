import test_tabs { css, open_tab }
import ./page_steps {
  card, change_day, edit_activity, end_tuesday_at_noon, flags, form_problems, lists_with, mended,
  show_lists, show, show_day, swim_at_eastgate, timetable, to_swimming, verdicts,
}

with test_tabs

test "school ends at noon one Tuesday, and on no other day" {
  set_time_limit(2m)
  tab = mended()
  end_tuesday_at_noon(tab)
  expect verdicts(tab)[..2] == ["All set", "4 stranded"] and verdicts(tab)[3] == "20 to plan"
  expect flags(tab) == [
    "Zuri, Kofi, Mateo and Orla are left at Maple Elementary with no way home.",
    "Zuri has no booster in Freja's car. Blue booster was left at Maple Elementary.",
    "Zuri has no booster in Ada's car. Blue booster was left at Maple Elementary.",
    "Sean isn't free to drive then.",
  ]
  expect tab.texts(css(".changed p"))
    == ["Changed this Tuesday. Usually 8:15 am – 3:00 pm at Maple Elementary, 20 min each way."]
  show(tab, "Activities")
  expect tab.has_text(css(card("School")), "Mon–Fri, 8:15 am – 3:00 pm")
  show(tab, "Board")
  tab.click("Back to usual for School")
  expect verdicts(tab)[1] == "All set" and tab.count(css(".changed")) == 0
}

test "one day's move is saved, and outlasts an edit to the usual times" {
  set_time_limit(2m)
  tab = mended()
  swim_at_eastgate(tab)
  tab.reload()
  expect verdicts(tab)[0] == "All set"
  expect tab.texts(css("{to_swimming} > header .muted")) == ["5:00 pm – 5:30 pm"]
  edit_activity(tab, "Swimming", "Until", "18:30")
  expect timetable(tab)[2..] == ["Eastgate Pool", "5:30 pm – 6:15 pm"]
  show_day(tab, "Wed")
  expect timetable(tab)[2..] == ["Northside Pool", "5:30 pm – 6:30 pm"]
}

test "no change, and no way back from one, puts a child at two activities at once" {
  set_time_limit(2m)
  tab = mended()
  show_day(tab, "Tue")
  change_day(tab, "Soccer", [("From", "13:00")])
  expect form_problems(tab) == ["Zuri is at School then (8:15 am – 3:00 pm this Tuesday)."]
  tab.click("Cancel")
  change_day(tab, "School", [("Until", "12:00")])
  change_day(tab, "Soccer", [("From", "13:00"), ("Until", "14:00")])
  tab.click("Back to usual for School")
  expect tab.is_visible("Zuri is at Soccer then (1:00 pm – 2:00 pm this Tuesday).")
  expect timetable(tab)
    == ["Maple Elementary", "8:15 am – 12:00 pm", "Riverside Park", "1:00 pm – 2:00 pm"]

  show(tab, "Activities")
  tab.click("Edit Soccer")
  tab.type("From", "13:00")
  for button in ["Save", "Thu", "Save"] {
    tab.click(button)
    expect form_problems(tab) == ["Zuri is at School then (8:15 am – 3:00 pm)."]
  }

  for button in ["Cancel", "Board", "Back to usual for Soccer", "Back to usual for School"] {
    tab.click(button)
  }

  expect timetable(tab)
    == ["Maple Elementary", "8:15 am – 3:00 pm", "Riverside Park", "3:20 pm – 5:00 pm"]
}

test "a day's form refuses what the activity form does" {
  set_time_limit(2m)
  (field, value, problem) = each(
    ("Until", "17:30", "It has to end after it starts."),
    ("Until", "23:45", "Neither drive can run past midnight."),
    ("Place", " ", "Enter a place."),
    ("Minutes each way, with pickups", "", "Enter how long the drive takes."),
  )
  tab = open_tab("/")
  change_day(tab, "Swimming", [(field, value)])
  expect form_problems(tab) == [problem]
}

test "a change is one Undo, and so is going back to usual" {
  set_time_limit(2m)
  tab = open_tab("/")
  swim_at_eastgate(tab)
  tab.click("Back to usual for Swimming")
  tab.click("Undo")
  expect timetable(tab)[2] == "Eastgate Pool"
  tab.click("Undo")
  expect timetable(tab)[2] == "Northside Pool" and tab.is_disabled("Undo")
}

test "a day's form isn't saved once another tab has removed its activity" {
  set_time_limit(2m)
  (first, second) = (open_tab("/"), open_tab("/"))
  first.click("Change this day for Swimming")
  for button in ["Activities", "Edit Swimming", "Remove…", "Remove"] { second.click(button) }
  first.click("Save")
  expect form_problems(first) == ["Something that this form is about has been removed."]
}

test "the families who go or drive are told of a change first, and their lists go by it" {
  set_time_limit(2m)
  tab = mended()
  swim_at_eastgate(tab)
  line = "Changed: Swimming is 5:30 pm – 6:15 pm at Eastgate Pool."
  expect lists_with(tab, line) == ["Okafor", "Lind", "Reyes", "Chen", "Patel"]
  show_lists(tab, "Monday")
  expect tab.texts(css("{card("Chen")} .entry"))[0] == line
  expect tab.has_text(css(card("Okafor")), "5:00 pm: Ada drives to Swimming for 5:30 pm")
  expect tab.has_text(css(card("Chen")), "6:15 pm: Wei drives home from Swimming")
  expect tab.has_text(css(card("Chen")), "Pick up Nils, Sofia and Arjun at Eastgate Pool.")
  expect tab.has_text(css(card("Chen")), "Orange booster for Sofia: it's at Eastgate Pool.")
  tab.type("Days to list", "Wednesday")
  expect not tab.has_text(css("main"), "Changed")
}
