// Writes out each family's list from the model's trips, and compares the real list with it.
import ../flags/flag { Flag }
import ./model { Carry, driving_time }
import ../pickup_list { Entry, Section, Sheet }
import ../pool { Absence, Leg, Pool, RideId }
import ../roster { FamilyId, Spot }
import ../trips { Trip }
import ../week { Day }
import ../wording

// What the model says happens on one leg, for one family. Each carry comes with its booster's name.
type Scene {
  pool: read Pool,
  family: FamilyId,
  leg: Leg,
  travelers: List<Trip>,
  carried: List<(Text, Carry)>,
}

fn is_with(pool: Pool, family: FamilyId, spot: Spot) -> Bool {
  spot == :home(family) or (spot is :car(car) and pool.roster.cars[car].family == family)
}

fn Scene.names(self, group: [Trip]) -> Text {
  wording.list(group.map(trip => @pool.roster.children[trip.journey.child].name))
}

fn Scene.ours(self, group: [Trip]) -> List<Trip> {
  group.filter(trip => @pool.roster.children[trip.journey.child].family == @family)
}

fn Scene.heading(self) -> Text { wording.heading(@pool.roster, @leg) }

fn Scene.at(self, spot: Spot) -> Text { wording.at_spot(@pool.roster, spot) }

fn Scene.stop(self, spot: Spot) -> Text {
  address = if spot is :home(other) and other != @family {
    @pool.roster.families[other].address
  } else {
    ""
  }

  if address == "" { @at(spot) } else { "{@at(spot)} ({address})" }
}

fn Scene.boosters_under(self, group: [Trip]) -> List<(Text, Carry)> {
  @carried.filter(((_, carry)) => group.any(trip => trip.journey == carry.journey))
}

fn Scene.booster_notes(self, group: [Trip]) -> List<Text> {
  @boosters_under(group).map(((name, carry)) => {
    child = @pool.roster.children[carry.journey.child].name
    errand = "fetch it first from {wording.spot(@pool.roster, carry.from)}"
    start = if carry.is_fetched { errand } else { "it's {@at(carry.from)}" }
    "{name} for {child}: {start}. Leave it {@at(carry.to)}."
  })
}

fn Scene.drive(self, id: RideId, aboard: [Trip]) -> Entry {
  var details = @booster_notes(aboard)
  for trip in aboard {
    details.push_unique(
      "Pick up {@names(aboard.filter(it => it.from == trip.from))} {@stop(trip.from)}."
    )
    details.push_unique(
      "Drop off {@names(aboard.filter(it => it.to == trip.to))} {@stop(trip.to)}."
    )
  }

  (driver, car) =
    (@pool.roster.drivers[@pool.rides[id].driver], @pool.roster.cars[@pool.rides[id].car])
  due = if @leg.direction == :there { " for {week.clock(driving_time(@pool, @leg).1)}" } else { "" }
  load = "{car.name}, {aboard.size} of {car.seats.with_noun("seat", "seats")}"
  Entry { text: "{driver.name} drives {@heading()}{due} ({load}).", details }
}

fn Scene.ride(self, id: RideId) -> List<Entry> {
  driver = @pool.roster.drivers[@pool.rides[id].driver]
  aboard =
    @travelers.filter(it => @pool.ways.get(it.journey) is some(:seat(ride, _)) and ride == id)
  if driver.family == @family { return [@drive(id, aboard)] + @welcomes(aboard) }

  var entries = List<Entry>()
  ours = @as_seated(@ours(aboard))
  if not ours.is_empty() {
    phone = @pool.roster.families[driver.family].phone
    who = if phone == "" { driver.name } else { "{driver.name} ({phone})" }
    verb = if @leg.direction == :there { "takes" } else { "brings" }
    entries.push(Entry { text: "{who} {verb} {@names(ours)} {@heading()}." })
  }

  entries + @handovers(driver.name, aboard) + @welcomes(ours)
}

fn Scene.as_seated(self, group: [Trip]) -> List<Trip> {
  group.sorted_by(trip => @pool.ways.keys().find(trip.journey) else 0)
}

fn Scene.welcomes(self, group: [Trip]) -> List<Entry> {
  met = @as_seated(group.filter(trip => @pool.met_at_home.has(trip.journey)))
  met.map(trip => Entry { text: "Someone will be home for {@names([trip])}." })
}

// Whoever comes for a booster that the family has, the family is told.
fn Scene.handovers(self, who: Str, group: [Trip]) -> List<Entry> {
  held = @boosters_under(group).filter(((_, carry)) => is_with(@pool, @family, carry.from))
  held.map(((name, carry)) => Entry { text: "{who} needs {name}, which is {@at(carry.from)}." })
}

fn Scene.own_trips(self) -> List<Entry> {
  with_parents = @travelers.filter(trip => @pool.ways.get(trip.journey) is some(:own_parent(_)))
  taken = @ours(with_parents)
  others = with_parents.filter(trip => not taken.has(trip))
  asked = others.flat_map(trip => @handovers("{@names([trip])}'s parent", [trip]))
  if taken.is_empty() { return asked }
  text = "You take {@names(taken)} {@heading()}."
  asked + [Entry { text, details: @booster_notes(taken) }]
}

// A child with no ride is named once: by a flag if they have one, and otherwise by a reminder.
fn Scene.warnings(self, flagged: [Flag]) -> List<Entry> {
  told = flagged.filter(flag => {
    is_our_driver = flag.driver is some(id) and @pool.roster.drivers[id].family == @family
    is_our_child = flag.children.any(child => @pool.roster.children[child].family == @family)
    flag.leg == @leg and (is_our_driver or is_our_child)
  })

  var texts = told.map(flag => flag.text)
  waiting = @ours(@travelers).filter(trip => {
    not @pool.ways.has(trip.journey) and not told.any(flag => flag.children.has(trip.journey.child))
  })

  if not waiting.is_empty() {
    texts.insert(0, "No ride yet {@heading()} for {@names(waiting)}.")
  }

  texts.map(text => Entry { text, is_warning: true })
}

fn Scene.entries(self, flagged: [Flag]) -> List<Entry> {
  rides = @pool.rides.keys().filter(id => @pool.rides[id].leg == @leg)
  all = rides.flat_map(id => @ride(id)) + @own_trips() + @warnings(flagged)
  all.map(it => Entry { ..it, text: "{week.clock(driving_time(@pool, @leg).0)}: {it.text}" })
}

// The order of a driver's stops is left to pickup_list.tests.
fn with_details_sorted(entries: [Entry]) -> List<Entry> {
  entries.map(entry => Entry { ..entry, details: entry.details.sorted() })
}

fn closing_lines(sections: [Section]) -> List<Text> {
  sections
    .filter(it => it.title.starts_with("Boosters"))
    .flat_map(it => it.entries)
    .map(it => it.text)
}

// The family's boosters that are somewhere else that night, and other people's that it has.
fn boosters_away(pool: Pool, needed: [Trip], family: FamilyId, day: Day) -> List<Text> {
  pool.roster.boosters.filter_map((id, booster) => {
    spot = model.booster_at_night(pool, id, model.carries(pool, needed, id), day)
    if is_with(pool, family, spot) == (booster.family == family) { return none }
    owner = pool.roster.families[booster.family].name
    "{booster.name} ({owner}) is {wording.at_spot(pool.roster, spot)}."
  })
}

// The day's changed activities that one of the family goes to or drives for, earliest first.
fn changes_for(pool: Pool, family: FamilyId, day: Day) -> List<Entry> {
  ids = pool.roster.activities.filter((_, it) => it.changed_days.has(day)).keys()
  ids.sorted_by(id => model.held_on(pool, id, day).span.from).filter_map(activity => {
    held = model.held_on(pool, activity, day)
    going = held.children.filter(child => not pool.absences.has(Absence { day, activity, child }))
    rides = pool.rides.values().filter(it => it.leg.day == day and it.leg.activity == activity)
    told = going.map(child => pool.roster.children[child].family)
      + rides.map(ride => pool.roster.drivers[ride.driver].family)
    if not told.has(family) { return none }
    times = "{week.clock(held.span.from)} – {week.clock(held.span.to)}"
    Entry { text: "Changed: {held.name} is {times} at {held.place}." }
  })
}

// Each list has all its family's drives, pickups, boosters and warnings in order, and no others.
pub fn check(pool: Pool, needed: [Trip], flagged: [Flag]) {
  carried = pool.roster.boosters.keys().flat_map(id => {
    model.carries(pool, needed, id).map(carry => (pool.roster.boosters[id].name, carry))
  })

  for family, _ in pool.roster.families {
    Sheet { no_rides, sections } = pickup_list.sheet(pool, flagged, family, none)
    expect no_rides == if sections.is_empty() { some("No rides.") } else { none }
    for day in Day.all {
      expected = changes_for(pool, family, day) + model.legs(pool, day).flat_map(leg => {
        scene = Scene {
          pool,
          family,
          leg,
          travelers: needed.filter(trip => trip.journey.leg == leg),
          carried: carried.filter(((_, carry)) => carry.journey.leg == leg),
        }

        scene.entries(flagged)
      })

      listed = sections.filter(it => it.title.starts_with(day.title)).flat_map(it => it.entries)
      expect with_details_sorted(listed) == with_details_sorted(expected)
    }

    expect closing_lines(sections) == boosters_away(pool, needed, family, :sunday)

    // One day's list has the same entries, and says where the boosters are that night.
    for day in [Day.tuesday, :saturday] {
      one_day = pickup_list.sheet(pool, flagged, family, day)
      listed = sections.filter(it => it.title.starts_with(day.title))
      expect one_day.sections.filter(it => not it.title.starts_with("Boosters")) == listed
      expect one_day.no_rides
        == if listed.is_empty() { some("No rides on {day.title}.") } else { none }
      expect closing_lines(one_day.sections) == boosters_away(pool, needed, family, day)
    }
  }
}
