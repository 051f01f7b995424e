// What a parent enters once: the families, their people, cars and boosters, and the activities.
import json { Json }
import ./week { Day, Span, minutes_in_day }

pub type FamilyId = distinct Int
pub type DriverId = distinct Int
pub type CarId = distinct Int
pub type ChildId = distinct Int
pub type BoosterId = distinct Int
pub type ActivityId = distinct Int

// Somewhere that a child or a booster can be. A place goes by its name, so two activities can share
// one, and a booster stays there even if the activity moves.
pub type Spot = home(FamilyId) | car(CarId) | place(Text)
pub Spot is Json

// The seats that children may use, so the driver's isn't one of them.
pub type Seats = Int where 1 <= it <= 14, "Enter 1 to 14 seats."
pub type DriveMinutes = Int where 1 <= it <= 180, "Enter 1 to 180 minutes."
pub type DriveCount = Int where 0 <= it, "Enter 0 or more."

pub const hue_count = 8
pub type Hue = Int where 0 <= it < hue_count

pub data Family is Json { name: Text, hue: Hue = 0, address: Text = "", phone: Text = "" }
pub data FreeTime is Json { days: List<Day>, span: Span }

pub data Driver is Json {
  name: Text,
  family: FamilyId,
  free_times: List<FreeTime>,
  earlier_drives: DriveCount = 0,
}

pub data Car is Json { name: Text, family: FamilyId, seats: Seats }

pub data Child is Json {
  name: Text,
  family: FamilyId,
  needs_booster: Bool = false,
  // A child who can't be left at home comes along whenever this parent drives.
  comes_with: DriverId? = none,
}

pub data Booster is Json { name: Text, family: FamilyId, starts_at: Spot }

// What can be different about an activity on one day.
pub data TimeAndPlace is Json { place: Text, span: Span, drive: DriveMinutes }
  where fits_in_day(span, drive)

// Its own place, span and drive are the usual ones.
pub data Activity is Json {
  name: Text,
  place: Text,
  days: List<Day>,
  span: Span,
  drive: DriveMinutes,
  children: List<ChildId>,
  // These are for this week only.
  changed_days: Map<Day, TimeAndPlace> = Map(),
} where fits_in_day(span, drive)

pub fn Activity.usual(self) -> TimeAndPlace {
  TimeAndPlace { place: @place, span: @span, drive: @drive }
}

pub fn Activity.time_and_place(self, day: Day) -> TimeAndPlace {
  @changed_days.get(day) else @usual()
}

// The activity as it is on one day of this week.
pub fn Activity.as_on(self, day: Day) -> Activity {
  claim result.usual() == @time_and_place(day)
  claim result.days == @days and result.children == @children

  TimeAndPlace { place, span, drive } = @changed_days.get(day) else return self
  Activity { ..self, place, span, drive }
}

pub fn fits_in_day(span: Span, drive: DriveMinutes) -> Bool {
  span.from - drive >= 0 and span.to + drive < minutes_in_day
}

// The usual places come first, and then those of the changed days.
pub fn places_of(activities: [Activity]) -> List<Text> {
  changed = activities.flat_map(activity => activity.changed_days.values())
  activities.map(it => it.place) + changed.map(it => it.place)
}

pub data Roster is Json {
  families: Map<FamilyId, Family> = Map(),
  drivers: Map<DriverId, Driver> = Map(),
  cars: Map<CarId, Car> = Map(),
  children: Map<ChildId, Child> = Map(),
  boosters: Map<BoosterId, Booster> = Map(),
  activities: Map<ActivityId, Activity> = Map(),
  last_id: Int = 0,
}

// No number is given twice, so a new record never inherits the plans of one that was removed.
pub fn Roster.new_id(edit self) -> Int {
  claim not @has_id(result) and identical(self, Roster { ..old self, last_id: result })

  @last_id += 1

  // A backup that was edited by hand may have records beyond its last id.
  while @has_id(@last_id) { @last_id += 1 }
  @last_id
}

fn Roster.has_id(self, number: Int) -> Bool {
  @families.has(FamilyId(number))
    or @drivers.has(DriverId(number))
    or @cars.has(CarId(number))
    or @children.has(ChildId(number))
    or @boosters.has(BoosterId(number))
    or @activities.has(ActivityId(number))
}

pub fn Driver.is_free(self, day: Day, span: Span) -> Bool {
  // Free times that touch or overlap are one stretch, so each minute may be in a different one.
  every minute in span.from..span.to {
    @free_times.any(free => free.days.has(day) and free.span.from <= minute < free.span.to)
  }
}

pub fn Roster.drivers_of(self, family: FamilyId) -> List<DriverId> {
  claim every id: DriverId { result.has(id) == (@drivers.get(id)?.family == family) }

  @drivers.filter((_, driver) => driver.family == family).keys()
}

pub fn Roster.cars_of(self, family: FamilyId) -> List<CarId> {
  claim every id: CarId { result.has(id) == (@cars.get(id)?.family == family) }

  @cars.filter((_, car) => car.family == family).keys()
}

pub fn Roster.children_of(self, family: FamilyId) -> List<ChildId> {
  @children.filter((_, child) => child.family == family).keys()
}

pub fn Roster.boosters_of(self, family: FamilyId) -> List<BoosterId> {
  @boosters.filter((_, booster) => booster.family == family).keys()
}

// The family whose home or car this is.
pub fn Roster.keeper(self, spot: Spot) -> FamilyId? {
  match spot {
    :home(family) => family
    :car(car) => @cars.get(car)?.family
    :place(_) => none
  }
}

pub fn Roster.remove_driver(edit self, id: DriverId) {
  @drivers.retain((other, _) => other != id)
  for _, edit child in @children {
    if child.comes_with == id { child.comes_with = none }
  }
}

// A booster that starts the week in the car is taken out, at the home of the car's family.
pub fn Roster.remove_car(edit self, id: CarId) {
  family = @cars.get(id)?.family else return
  @cars.retain((other, _) => other != id)
  for _, edit booster in @boosters {
    if booster.starts_at == :car(id) { booster.starts_at = :home(family) }
  }
}

pub fn Roster.remove_child(edit self, id: ChildId) {
  @children.retain((other, _) => other != id)
  for _, edit activity in @activities { activity.children.retain(other => other != id) }
}

pub fn Roster.remove_booster(edit self, id: BoosterId) {
  @boosters.retain((other, _) => other != id)
}

pub fn Roster.remove_activity(edit self, id: ActivityId) {
  @activities.retain((other, _) => other != id)
}

// A family that leaves takes what's its own, and gives back the boosters that it had borrowed.
pub fn Roster.remove_family(edit self, id: FamilyId) {
  for driver in @drivers_of(id) { @remove_driver(driver) }
  for car in @cars_of(id) { @remove_car(car) }
  for child in @children_of(id) { @remove_child(child) }
  for booster in @boosters_of(id) { @remove_booster(booster) }
  for _, edit booster in @boosters {
    if booster.starts_at == :home(id) { booster.starts_at = :home(booster.family) }
  }

  @families.retain((other, _) => other != id)
}

pub fn Roster.has_spot(self, spot: Spot) -> Bool {
  match spot {
    :home(family) => @families.has(family)
    :car(car) => @cars.has(car)
    :place(_) => true
  }
}

// Whether every id in it stands for something. A file that was edited by hand may fail this.
pub fn Roster.is_whole(self) -> Bool {
  @drivers.all((_, driver) => @families.has(driver.family))
    and @cars.all((_, car) => @families.has(car.family))
    and @children.all((_, child) => @families.has(child.family) and @has_minder(child))
    and @boosters.all(
      (_, booster) => @families.has(booster.family) and @has_spot(booster.starts_at)
    )
    and @activities.all((_, activity) => activity.children.all(child => @children.has(child)))
}

fn Roster.has_minder(self, child: Child) -> Bool {
  minder = child.comes_with else return true
  @drivers.get(minder)?.family == child.family
}
