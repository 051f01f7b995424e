import ./fixture {
  amy, ann, ash, ben, birch, bob, hours, red, school, small_roster, soccer, swim, van,
}

fn refusal(entry: Entry) -> Text? {
  _ = save(small_roster(), entry) catch invalid { return invalid.reason }
  none
}

fn choir(from: Int, place: Str = "Town Hall") -> Entry {
  :activity(none, Activity {
    name: "Choir",
    place,
    days: [:monday],
    span: hours(from, 1600),
    drive: 10,
    children: [ben],
  })
}

test "two children can't share a name, but a child can keep their own" {
  child = Child { name: "AMY", family: ash }
  expect refusal(:child(none, child))
    == "“AMY” is taken. Add an initial or a word to tell them apart."
  expect refusal(:child(amy, child)) is none
  expect refusal(:child(amy, Child { ..child, name: " " })) == "Enter a name."
}

test "two drivers can't share a name, even in different families, and nor can two boosters" {
  driver = Driver { name: "ann ", family: birch, free_times: [] }
  expect refusal(:driver(none, driver)) is not none and refusal(:driver(bob, driver)) is not none
  expect refusal(:driver(ann, driver)) is none
  expect refusal(:driver(none, Driver { ..driver, name: "Ann B" })) is none

  booster = Booster { name: "Red Booster", family: birch, starts_at: :home(birch) }
  expect refusal(:booster(none, booster)) is not none and refusal(:booster(red, booster)) is none
  expect refusal(:booster(none, Booster { ..booster, name: "blue booster" })) is none
}

test "two families can each have a van" {
  expect refusal(:car(none, Car { name: "van", family: birch, seats: 5 })) is none
  expect refusal(:car(none, Car { name: "van", family: ash, seats: 5 })) is not none
}

test "a child can't be at two activities at once" {
  expect refusal(choir(1459)) == "Ben is at School then (8:30 am – 3:00 pm)."
  expect refusal(choir(1500)) is none
}

test "a place that's typed in other capitals is the same place" {
  saved = save(small_roster(), choir(1500, place: "elm school"))
  expect saved.activities.values().last()?.place == "Elm School"
}

test "a form for something that has gone is refused" {
  expect refusal(:family(FamilyId(99), Family { name: "Dale" })) == removed_meanwhile.reason
  expect refusal(:child(none, Child { name: "Di", family: FamilyId(99) }))
    == removed_meanwhile.reason
}

// A form of each kind, with an ending added to the name in it.
fn forms(ending: Str) -> List<Entry> {
  Roster { families, drivers, cars, children, boosters, activities, .. } = small_roster()
  [
    :family(ash, Family { ..families[ash], name: "Ash{ending}" }),
    :driver(ann, Driver { ..drivers[ann], name: "Ann{ending}" }),
    :car(van, Car { ..cars[van], name: "van{ending}" }),
    :child(amy, Child { ..children[amy], name: "Amy{ending}" }),
    :booster(red, Booster { ..boosters[red], name: "red booster{ending}" }),
    :activity(school, Activity { ..activities[school], name: "School{ending}" }),
  ]
}

test "of two forms that are open at once, the second is saved unless it would undo the first" {
  (opened, theirs, ours) = (forms(""), forms(" A"), forms(" B"))
  (first, second) = (each(0..opened.size), each(0..opened.size))
  meanwhile = save_form(small_roster(), opened[first], theirs[first])
  if first == second {
    expect save_form(meanwhile, opened[second], ours[second]) fails Invalid { .. }
  } else {
    both = save_form(meanwhile, opened[second], ours[second])
    expect both != meanwhile and both == save(save(small_roster(), ours[second]), theirs[first])
  }
}

fn tuesdays(id: ActivityId, from: Int, to: Int, place: Str = "Elm School") -> Entry {
  :one_day(:tuesday, id, TimeAndPlace { place, span: hours(from, to), drive: 15 })
}

// On Tuesday, School ends at noon and Soccer is from one to two.
fn half_day() -> Roster {
  save(save(small_roster(), tuesdays(school, 830, 1200)), tuesdays(soccer, 1300, 1400))
}

fn edited(roster: Roster, id: ActivityId, change: fn(edit Activity)) -> Roster {
  var activity = Activity { ..roster.activities[id], changed_days: Map() }
  change(edit activity)
  save(roster, :activity(id, activity))
}

test "one day's change is refused for what an activity would be" {
  expect refusal(tuesdays(soccer, 1459, 1600))
    == "Amy is at School then (8:30 am – 3:00 pm this Tuesday)."
  expect refusal(tuesdays(soccer, 1500, 1600)) is none
  expect refusal(tuesdays(soccer, 1500, 1600, place: " ")) == "Enter a place."
  expect refusal(tuesdays(each(swim, ActivityId(99)), 1800, 1900)) == removed_meanwhile.reason
}

test "a day goes back to usual only if its children are free then" {
  expect back_to_usual(half_day(), :tuesday, school) fails Invalid {
    reason: "Amy is at Soccer then (1:00 pm – 2:00 pm this Tuesday).",
  }

  expect back_to_usual(back_to_usual(half_day(), :tuesday, soccer), :tuesday, school)
    == small_roster()
}

test "an edit has to fit both this week and a usual one" {
  expect edited(half_day(), soccer, it => it.span = hours(1300, 1400)) fails Invalid {
    reason: "Amy is at School then (8:30 am – 3:00 pm).",
  }

  late = save(small_roster(), tuesdays(soccer, 1730, 1830))
  expect edited(late, swim, it => it.days.push(:tuesday)) fails Invalid {
    reason: "Amy is at Soccer then (5:30 pm – 6:30 pm this Tuesday).",
  }
}

test "a child can't join an activity whose changed day overlaps one of theirs" {
  only_ben = edited(small_roster(), soccer, it => it.children = [ben])
  without_ben = edited(only_ben, school, it => it.children = [amy])
  early = save(without_ben, tuesdays(soccer, 1300, 1400))
  expect edited(early, soccer, it => it.children.push(amy)) fails Invalid { .. }
  expect edited(early, school, it => it.children.push(ben)) fails Invalid { .. }
}

test "an edit leaves a changed day alone, unless it removes that day" {
  moved = edited(half_day(), school, it => {
    it.place = "Oak School"
    it.span = hours(900, 1430)
    it.drive = 5
  })

  expect moved.activities[school].changed_days == half_day().activities[school].changed_days
  expect moved.activities[school].time_and_place(:monday).place == "Oak School"
  expect edited(moved, school, it => it.days = [:monday]).activities[school].changed_days.is_empty()
}

test "a changed day's place is the same place in other capitals" {
  expect save(small_roster(), tuesdays(school, 830, 1500, place: "ELM school")) == small_roster()
  at_pool = save(small_roster(), tuesdays(soccer, 1530, 1700, place: "city pool"))
  expect at_pool.activities[soccer].time_and_place(:tuesday).place == "City Pool"

  away = save(small_roster(), tuesdays(soccer, 1530, 1700, place: "Oak Field"))
  id = each(soccer, swim)
  expect edited(away, id, it => it.place = "oak field").activities[id].place == "Oak Field"
}

test "a day's form is refused if another tab has changed that day, and not for another day" {
  (opened, ours) = (tuesdays(school, 830, 1500), tuesdays(school, 830, 1100))
  expect save_form(half_day(), opened, ours) fails Invalid { .. }
  monday = TimeAndPlace { place: "Museum", span: hours(900, 1400), drive: 30 }
  meanwhile = save(small_roster(), :one_day(:monday, school, monday))
  expect save_form(meanwhile, opened, ours).activities[school].changed_days.size == 2
}

test "a roster whose changed day puts a child at two activities doesn't keep the rules" {
  var roster = half_day()
  expect keeps_the_rules(roster)
  roster.activities[school].changed_days.clear()
  expect not keeps_the_rules(roster)
}
