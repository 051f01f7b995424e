import ./fixture { amy, ann, ash, baby, birch, cal, cat, coupe, hours, red, school, small_roster }

test "a driver is free only if the whole drive is in their free times" {
  driver = Driver {
    name: "Di",
    family: ash,
    free_times: [
      FreeTime { days: [:monday], span: hours(900, 1000) },
      FreeTime { days: [:monday, :friday], span: hours(800, 900) },
    ],
  }

  expect driver.is_free(:monday, hours(800, 1000))
  expect driver.is_free(:friday, hours(845, 900))
  expect not driver.is_free(:friday, hours(845, 901))
  expect not driver.is_free(:monday, hours(759, 815))
  expect not driver.is_free(:tuesday, hours(815, 830))
}

test "a booster is taken out of a car that's removed" {
  var roster = small_roster()
  roster.boosters[red].starts_at = :car(coupe)
  roster.remove_car(coupe)
  expect roster.boosters[red].starts_at == :home(birch)
}

test "a family that leaves gives back what it borrowed, and its children leave the activities" {
  var roster = small_roster()
  roster.boosters[red].starts_at = :car(coupe)
  roster.remove_family(birch)
  expect roster.boosters[red].starts_at == :home(ash)
  expect roster.activities[school].children == [amy, cal]
}

test "nothing is left pointing at a family or a driver that has gone" {
  var roster = small_roster()
  roster.remove_driver(cat)
  expect roster.children[baby].comes_with is none
  roster.remove_family(FamilyId(each(1..=3)))
  expect roster.is_whole() and roster.families.size == 2
}

test "a child can only come along with a driver of their own family" {
  var roster = small_roster()
  roster.children[baby].comes_with = ann
  expect not roster.is_whole()
}
