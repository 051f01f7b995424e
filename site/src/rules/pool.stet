// One week's plan: the rides, and how each child travels. This file keeps the rule about seats.
import json { Json }
import time
import ./roster { ActivityId, BoosterId, CarId, ChildId, DriverId, Roster, Spot }
import ./week { Day, Span }

pub type Direction = there | back
pub Direction is Json

// One direction of one day's activity. Each leg is planned separately, and may take several cars.
pub data Leg is Json { day: Day, activity: ActivityId, direction: Direction }

// One child on one leg.
pub data Journey is Json { leg: Leg, child: ChildId }

pub type RideId = distinct Int
pub data Ride is Json { leg: Leg, driver: DriverId, car: CarId }

// The booster that a child is meant to sit on. boosters.stet works out whether it's really there.
pub data Loan is Json {
  booster: BoosterId,
  // Otherwise it gets out with the child.
  stays_in_car: Bool = false,
  // Where the driver has agreed to go and get it beforehand.
  fetched_from: Spot? = none,
}

// Only a child who would just be coming along with their parent stays home. Others have an Absence.
pub type Way = seat(ride: RideId, loan: Loan?) | own_parent(loan: Loan?) | stays_home
pub Way is Json

pub fn Way.ride(self) -> RideId? {
  if self is :seat(ride, _) { ride } else { none }
}

pub fn Way.loan(self) -> Loan? {
  if self is :seat(_, loan) | :own_parent(loan) { loan } else { none }
}

pub fn Way.with_loan(self, loan: Loan?) -> Way {
  match self {
    :seat(ride, _) => :seat(ride, loan)
    :own_parent(_) => :own_parent(loan)
    :stays_home => :stays_home
  }
}

// A child who isn't going to one of their activities on one day.
pub data Absence is Json { day: Day, activity: ActivityId, child: ChildId }

pub fn Journey.absence(self) -> Absence {
  Absence { day: @leg.day, activity: @leg.activity, child: @child }
}

pub type DriverOrCar = driver(DriverId) | car(CarId)
pub DriverOrCar is Json

// A driver or a car that can't be used for some of one day, or for all of it.
pub data Outage is Json { day: Day, who: DriverOrCar }

pub type Refusal =
  | gone
  | full
  | too_small(ride: RideId)
  | not_own_parent
  | cannot_drive
  | stranded
  | not_later

// A journey has one way at most, so no child is ever in two cars on the same leg.
pub type Pool {
  pub readonly roster: Roster,
  pub monday: time.Date,
  pub readonly rides: Map<RideId, Ride> = Map(),
  pub readonly ways: Map<Journey, Way> = Map(),
  pub absences: List<Absence> = [],
  // The trips home at whose end someone will be in, for a child who can't be left.
  pub met_at_home: List<Journey> = [],
  // Who's out, from the first minute to the last.
  pub outages: Map<Outage, Span> = Map(),
  last_ride: Int = 0,
}
  // No car has more riders than seats.
  // allow(slow-guard): a pool holds one week, which has some dozens of rides.
  claim every id, ride in @rides { count_riders(@ways, id) <= seats_in(@roster, ride.car) }
  // Every seat is in a ride that exists and goes the child's way, so no rider is left uncounted.
  claim every journey, way in @ways {
    if way.ride() is some(id) { @rides.get(id)?.leg == journey.leg }
  }
  claim every id, _ in @rides { Int(id) <= @last_ride }

pub Pool is Json

// Every child takes one seat, whoever is driving.
fn count_riders(ways: Map<Journey, Way>, ride: RideId) -> Int {
  claim result == ways.values().count(way => way is :seat(id, _) and id == ride)

  ways.values().count(way => way.ride() == ride)
}

fn seats_in(roster: Roster, car: CarId) -> Int {
  claim result == if roster.cars.has(car) { roster.cars[car].seats } else { 0 }

  roster.cars.get(car)?.seats else 0
}

pub fn Pool.new(take roster: Roster, monday: time.Date) -> Pool { Pool { roster, monday } }

// No real pool gets near this, and counts that are under it can be added up without overflow.
const largest_count = 1_000_000_000

pub fn Pool.has_room_to_count(self) -> Bool {
  max(@last_ride, @roster.last_id) <= largest_count
    and @roster.drivers.all((_, driver) => driver.earlier_drives <= largest_count)
}

pub fn Pool.free_seats(self, id: RideId) -> Int {
  claim if @rides.get(id) is some(planned) {
    result + count_riders(@ways, id) == seats_in(@roster, planned.car)
  }

  ride = @rides.get(id) else return 0
  seats_in(@roster, ride.car) - count_riders(@ways, id)
}

pub fn Pool.riders(self, id: RideId) -> List<ChildId> {
  claim every journey, way in @ways {
    if way is :seat(ride, _) and ride == id { result.has(journey.child) }
  }

  claim result.size == count_riders(@ways, id)

  @ways.filter_map((journey, way) => if way.ride() == id { journey.child } else { none })
}

pub fn Pool.ride_of(self, journey: Journey) -> Ride? { @rides.get(try @ways.get(journey)?.ride()) }

pub fn Pool.rides_on(self, leg: Leg) -> List<RideId> {
  claim every id: RideId { result.has(id) == (@rides.get(id)?.leg == leg) }

  @rides.filter((_, ride) => ride.leg == leg).keys()
}

pub fn Pool.add_ride(edit self, ride: Ride) -> RideId {
  @last_ride += 1
  @rides[RideId(@last_ride)] = ride
  RideId(@last_ride)
}

pub fn Pool.remove_ride(edit self, id: RideId) {
  @ways.retain((_, way) => way.ride() != id)
  @rides.retain((other, _) => other != id)
}

// Gives a ride another driver or car, and keeps its riders.
pub fn Pool.hand_over(edit self, id: RideId, driver: DriverId, car: CarId) {
  claim if fails { identical(self, old self) }

  leg = @rides.get(id)?.leg else fail Refusal.gone
  if count_riders(@ways, id) > seats_in(@roster, car) { fail Refusal.too_small(id) }
  @rides[id] = Ride { leg, driver, car }
}

pub fn Pool.set_way(edit self, journey: Journey, way: Way) {
  // The last seat can be taken, and a child who's in the car already doesn't need another.
  claim if way.ride() is some(id) and old @rides.get(id)?.leg == journey.leg {
    succeeds == (old @free_seats(id) > 0 or old @ways.get(journey)?.ride() == id)
  }

  claim if fails { identical(self, old self) } else { @ways.get(journey) == way }
  claim every other: Journey {
    other == journey or @ways.get(other) == (old @ways).get(other)
  }

  if way.ride() is some(id) {
    if @rides.get(id)?.leg != journey.leg { fail Refusal.gone }
    if @ways.get(journey)?.ride() != id and @free_seats(id) == 0 { fail Refusal.full }
  }

  @ways[journey] = way
}

pub fn Pool.clear_way(edit self, journey: Journey) {
  // Taking away a child's way there along with their way home would hide that they're stranded.
  claim every other: Journey {
    @ways.get(other) == if other == journey { none } else { (old @ways).get(other) }
  }

  @ways.retain((other, _) => other != journey)
}

pub fn Pool.clear_stays_at_home(edit self) { @ways.retain((_, way) => way != :stays_home) }

// Nobody is put out of a car unasked, so a car can't be made too small for one of its rides.
pub fn Pool.set_roster(edit self, take roster: Roster) {
  claim if fails { identical(self, old self) }

  for id, ride in @rides {
    if count_riders(@ways, id) > seats_in(roster, ride.car) { fail Refusal.too_small(id) }
  }

  @roster = roster
}
