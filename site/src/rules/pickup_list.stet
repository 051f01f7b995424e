// What one family needs to know, in words that can be pasted into a message.
import ./boosters
import ./flags/flag { Flag }
import ./outings { Outing }
import ./pool { Journey, Leg, Pool, Ride, RideId }
import ./roster { Activity, ChildId, FamilyId, Spot }
import ./trail { Step }
import ./trips { Trip }
import ./visits
import ./week { Day }
import ./wording

pub data Entry { text: Text, details: List<Text> = [], is_warning: Bool = false }
pub data Section { key title: Text, entries: List<Entry> }

// One family's list, as it's shown and copied. Any `no_rides` is said above its sections.
pub data Sheet { no_rides: Text?, sections: List<Section> }

// The plan, as one family sees it.
type Reader { pool: read Pool, family: FamilyId }

// One of the family drives on this leg, or one of its children has a seat or an own trip.
spec fn travels_on(pool: Pool, family: FamilyId, leg: Leg) -> Bool {
  drives = any _, ride in pool.rides {
    ride.leg == leg and pool.roster.drivers.get(ride.driver)?.family == family
  }

  drives or any id, child in pool.roster.children {
    child.family == family and visits.has_way(pool, id, leg)
  }
}

spec fn has_rides(pool: Pool, family: FamilyId, day: Day) -> Bool {
  any leg: Leg {
    leg.day == day and outings.has_leg(pool.roster, leg) and travels_on(pool, family, leg)
  }
}

// Covers one day, or else the whole week.
pub fn sheet(pool: Pool, flagged: [Flag], family: FamilyId, only: Day?) -> Sheet {
  // A message that names no day is taken to be about the whole week.
  claim if result.no_rides == "No rides." {
    every day: Day { not has_rides(pool, family, day) }
  }

  claim if only is some(day) and has_rides(pool, family, day) { result.no_rides is none }

  reader = Reader { pool, family }
  days = Day.all.filter(day => only is none or only == day)
  listed = days.map(day => reader.day(day, flagged)).filter(it => not it.entries.is_empty())
  sections = listed + [reader.borrowed(only)].filter(it => not it.entries.is_empty())
  no_rides: Text? = match only {
    some(day) if listed.is_empty() => "No rides on {day.title}."
    none if sections.is_empty() => "No rides."
    else => none
  }

  Sheet { no_rides, sections }
}

pub fn as_text(family_name: Str, list: Sheet) -> Text {
  var text = "Car pool: {family_name} family\n"
  if list.no_rides is some(line) { text += "\n{line}\n" }
  for section in list.sections {
    text += "\n{section.title}\n"
    for entry in section.entries {
      text += "{if entry.is_warning { "⚠" } else { "•" }} {entry.text}\n"
      for detail in entry.details { text += "   {detail}\n" }
    }
  }

  text
}

fn Reader.day(self, day: Day, flagged: [Flag]) -> Section {
  claim if has_rides(@pool, @family, day) { not result.entries.is_empty() }

  date = day.date(@pool.monday).map(it => ", {week.date_text(it)}") else ""
  entries = outings.legs(@pool.roster, day).flat_map(leg => @leg(leg, flagged))
  Section { title: "{day.title}{date}", entries: @changed(day) + entries }
}

fn Reader.changed(self, day: Day) -> List<Entry> {
  changed = outings.on_day(@pool.roster, day).filter(it => it.activity.changed_days.has(day))
  changed.filter(outing => @takes_part(outing)).map(outing => {
    Activity { name, span, place, .. } = outing.activity
    Entry { text: "Changed: {name} is {span.text()} at {place}." }
  })
}

// One of the family's children is going, or one of its drivers has a ride there or back.
fn Reader.takes_part(self, outing: Outing) -> Bool {
  rides = @pool.rides_on(outing.leg(:there)) + @pool.rides_on(outing.leg(:back))
  @pool.roster.children_of(@family).any(child => visits.goes_to(@pool, child, outing))
    or rides.any(id => @pool.roster.drivers[@pool.rides[id].driver].family == @family)
}

fn Reader.leg(self, leg: Leg, flagged: [Flag]) -> List<Entry> {
  claim if travels_on(@pool, @family, leg) { not result.is_empty() }

  warnings = flagged.filter(flag => flag.leg == leg and @is_concerned(flag))
  in_cars = @pool.rides_on(leg).flat_map(id => @ride(id) + @met_at_home(id))
  prove every id in @pool.rides_on(leg) { @ride(id).is_empty() or not in_cars.is_empty() }
  prove every id, child in @pool.roster.children {
    if child.family == @family
        and @pool.ways.get(Journey { leg, child: id }) is some(:seat(ride, _)) {
      @pool.riders(ride).has(id) and not @ride(ride).is_empty()
    }
  }

  entries = in_cars
    + @handovers(leg, @with_own_parents(leg).filter(child => not @is_ours(child)))
    + @outside_the_pool(leg, warnings)
    + warnings.map(flag => Entry { text: flag.text, is_warning: true })
  entries.map(it => Entry { ..it, text: "{wording.leaves(@pool.roster, leg)}: {it.text}" })
}

fn Reader.is_ours(self, child: ChildId) -> Bool { @pool.roster.children[child].family == @family }

fn Reader.is_concerned(self, flag: Flag) -> Bool {
  flag.children.any(child => @is_ours(child))
    or flag.driver.map(id => @pool.roster.drivers[id].family) == @family
}

fn Reader.ride(self, id: RideId) -> List<Entry> {
  claim if @pool.roster.drivers[@pool.rides[id].driver].family == @family
      or @pool.riders(id).any(child => @pool.roster.children.get(child)?.family == @family) {
    not result.is_empty()
  }

  if @pool.roster.drivers[@pool.rides[id].driver].family == @family { return [@our_drive(id)] }
  @lift(id) + @handovers(@pool.rides[id].leg, @pool.riders(id))
}

// The child's family is told, and so is the driver's.
fn Reader.met_at_home(self, id: RideId) -> List<Entry> {
  Ride { leg, driver, .. } = @pool.rides[id]
  met = @pool.riders(id).filter(child => @pool.met_at_home.has(Journey { leg, child }))
  told = met.filter(child => @is_ours(child) or @pool.roster.drivers[driver].family == @family)
  told.map(child => Entry { text: "Someone will be home for {@pool.roster.children[child].name}." })
}

fn Reader.our_drive(self, id: RideId) -> Entry {
  (ride, people) = (@pool.rides[id], @pool.roster)
  aboard = trips.on_leg(@pool, ride.leg).filter(trip => @pool.ways.get(trip.journey)?.ride() == id)
  car = "{people.cars[ride.car].name}, {aboard.size} of {wording.seats(people, ride.car)}"
  driver = people.drivers[ride.driver].name
  arrives = week.clock(outings.on_the_road(people, ride.leg).to)
  due = if ride.leg.direction == :there { " for {arrives}" } else { "" }
  Entry {
    text: "{driver} drives {wording.heading(people, ride.leg)}{due} ({car}).",
    details: @stops(aboard) + @booster_notes(ride.leg, @pool.riders(id)),
  }
}

// The driver's own home is the first stop, and the last.
fn Reader.stops(self, aboard: [Trip]) -> List<Text> {
  pickups = aboard.sorted_by(trip => trip.from != :home(@family)).group_by(trip => trip.from)
  drop_offs = aboard.sorted_by(trip => trip.to == :home(@family)).group_by(trip => trip.to)
  pickups.map((spot, group) => @stop("Pick up", group, spot))
    + drop_offs.map((spot, group) => @stop("Drop off", group, spot))
}

fn Reader.stop(self, verb: Str, group: [Trip], spot: Spot) -> Text {
  names = wording.children(@pool.roster, group.map(trip => trip.journey.child))
  address = match spot {
    :home(other) if other != @family => in_brackets(@pool.roster.families[other].address)
    else => ""
  }

  "{verb} {names} {wording.at_spot(@pool.roster, spot)}{address}."
}

fn in_brackets(text: Str) -> Text {
  if text.is_empty() { "" } else { " ({text})" }
}

// The boosters that really travel with some children, each with its name.
fn Reader.boosters_with(self, leg: Leg, children: [ChildId]) -> List<(Text, Step)> {
  children.filter_map(child => {
    journey = Journey { leg, child }
    loan = try @pool.ways[journey].loan()
    step = try boosters.step_for(@pool, journey)
    if step.is_carried() { (@pool.roster.boosters[loan.booster].name, step) } else { none }
  })
}

fn Reader.booster_notes(self, leg: Leg, children: [ChildId]) -> List<Text> {
  @boosters_with(leg, children).map(((name, step)) => @booster_note(name, step))
}

fn Reader.booster_note(self, name: Str, step: Step) -> Text {
  child = @pool.roster.children[step.request.journey.child].name
  start = match step.outcome {
    :fetched => "fetch it first from {wording.spot(@pool.roster, step.found_at)}"
    else => "it's {wording.at_spot(@pool.roster, step.found_at)}"
  }

  "{name} for {child}: {start}. Leave it {wording.at_spot(@pool.roster, step.ends_at())}."
}

// The family's children in another family's car.
fn Reader.lift(self, id: RideId) -> List<Entry> {
  (ride, people) = (@pool.rides[id], @pool.roster)
  ours = @pool.riders(id).filter(child => @is_ours(child))
  if ours.is_empty() { return [] }
  driver = people.drivers[ride.driver]
  verb = if ride.leg.direction == :there { "takes" } else { "brings" }
  who = "{driver.name}{in_brackets(people.families[driver.family].phone)}"
  [
    Entry {
      text: "{who} {verb} {wording.children(people, ours)} {wording.heading(people, ride.leg)}.",
    },
  ]
}

// The boosters that the family has, and that some children's drivers are coming for.
fn Reader.handovers(self, leg: Leg, children: [ChildId]) -> List<Entry> {
  aboard = @boosters_with(leg, children)
  held = aboard.filter(((_, step)) => @pool.roster.keeper(step.found_at) == @family)
  held.map(((name, step)) => {
    driver = wording.driver_of(@pool, step.request.journey)
    Entry {
      text: "{driver} needs {name}, which is {wording.at_spot(@pool.roster, step.found_at)}.",
    }
  })
}

fn Reader.with_own_parents(self, leg: Leg) -> List<ChildId> {
  trips.excused(@pool, leg, :own_parent)
}

// The family's children who travel with their own parent, or who have no ride yet.
fn Reader.outside_the_pool(self, leg: Leg, warnings: [Flag]) -> List<Entry> {
  claim every id, child in @pool.roster.children {
    is_own_trip = @pool.ways.get(Journey { leg, child: id }) is some(:own_parent(_))
    if child.family == @family and is_own_trip { not result.is_empty() }
  }

  ours = trips.on_leg(@pool, leg).map(trip => trip.journey.child).filter(child => @is_ours(child))
  with_us = @with_own_parents(leg).filter(child => @is_ours(child))
  unplanned = ours.filter(child => {
    not @pool.ways.has(Journey { leg, child }) and not warnings.any(it => it.children.has(child))
  })

  heading = wording.heading(@pool.roster, leg)
  var entries = List<Entry>()
  if not with_us.is_empty() {
    text = "You take {wording.children(@pool.roster, with_us)} {heading}."
    entries.push(Entry { text, details: @booster_notes(leg, with_us) })
  }

  if not unplanned.is_empty() {
    text = "No ride yet {heading} for {wording.children(@pool.roster, unplanned)}."
    entries.push(Entry { text, is_warning: true })
  }

  entries
}

// The boosters that the family has lent or borrowed, once the list's last day is over.
fn Reader.borrowed(self, only: Day?) -> Section {
  entries = @pool.roster.boosters.filter_map((id, booster) => {
    spot = boosters.at_end_of(@pool, id, only else :sunday)
    if (booster.family == @family) == (@pool.roster.keeper(spot) == @family) { return none }
    owner = @pool.roster.families[booster.family].name
    Entry { text: "{booster.name} ({owner}) is {wording.at_spot(@pool.roster, spot)}." }
  })

  Section {
    title: "Boosters at the end of the {if only is none { "week" } else { "day" }}",
    entries,
  }
}
