import ./fixture { amy, ann, ash, ben, birch, bob, hours, red, school, small_roster, van }

fn refusal(entry: Entry) -> Text? {
  _ = save(small_roster(), entry) catch invalid { return invalid.reason }
  none
}

fn choir(from: Int, place: Str = "Town Hall") -> Entry {
  :activity(none, Activity {
    name: "Choir",
    place,
    days: [:monday],
    span: hours(from, 1600),
    drive: 10,
    children: [ben],
  })
}

test "two children can't share a name, but a child can keep their own" {
  child = Child { name: "AMY", family: ash }
  expect refusal(:child(none, child))
    == "“AMY” is taken. Add an initial or a word to tell them apart."
  expect refusal(:child(amy, child)) is none
  expect refusal(:child(amy, Child { ..child, name: " " })) == "Enter a name."
}

test "two drivers can't share a name, even in different families, and nor can two boosters" {
  driver = Driver { name: "ann ", family: birch, free_times: [] }
  expect refusal(:driver(none, driver)) is not none and refusal(:driver(bob, driver)) is not none
  expect refusal(:driver(ann, driver)) is none
  expect refusal(:driver(none, Driver { ..driver, name: "Ann B" })) is none

  booster = Booster { name: "Red Booster", family: birch, starts_at: :home(birch) }
  expect refusal(:booster(none, booster)) is not none and refusal(:booster(red, booster)) is none
  expect refusal(:booster(none, Booster { ..booster, name: "blue booster" })) is none
}

test "two families can each have a van" {
  expect refusal(:car(none, Car { name: "van", family: birch, seats: 5 })) is none
  expect refusal(:car(none, Car { name: "van", family: ash, seats: 5 })) is not none
}

test "a child can't be at two activities at once" {
  expect refusal(choir(1459)) == "Ben is at School then (8:30 am – 3:00 pm)."
  expect refusal(choir(1500)) is none
}

test "a place that's typed in other capitals is the same place" {
  saved = save(small_roster(), choir(1500, place: "elm school"))
  expect saved.activities.values().last()?.place == "Elm School"
}

test "a form for something that has gone is refused" {
  expect refusal(:family(FamilyId(99), Family { name: "Dale" })) == removed_meanwhile.reason
  expect refusal(:child(none, Child { name: "Di", family: FamilyId(99) }))
    == removed_meanwhile.reason
}

// A form of each kind, with an ending added to the name in it.
fn forms(ending: Str) -> List<Entry> {
  Roster { families, drivers, cars, children, boosters, activities, .. } = small_roster()
  [
    :family(ash, Family { ..families[ash], name: "Ash{ending}" }),
    :driver(ann, Driver { ..drivers[ann], name: "Ann{ending}" }),
    :car(van, Car { ..cars[van], name: "van{ending}" }),
    :child(amy, Child { ..children[amy], name: "Amy{ending}" }),
    :booster(red, Booster { ..boosters[red], name: "red booster{ending}" }),
    :activity(school, Activity { ..activities[school], name: "School{ending}" }),
  ]
}

test "of two forms that are open at once, the second is saved unless it would undo the first" {
  (opened, theirs, ours) = (forms(""), forms(" A"), forms(" B"))
  (first, second) = (each(0..opened.size), each(0..opened.size))
  meanwhile = save_form(small_roster(), opened[first], theirs[first])
  if first == second {
    expect save_form(meanwhile, opened[second], ours[second]) fails Invalid { .. }
  } else {
    both = save_form(meanwhile, opened[second], ours[second])
    expect both != meanwhile and both == save(save(small_roster(), ours[second]), theirs[first])
  }
}
