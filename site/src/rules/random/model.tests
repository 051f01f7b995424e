// A slow, plain account of who goes where, written from README.md. It reads the pool's records and
// calls none of the rules, so a slip in one of those can't be in both.
import ../pool { Absence, Direction, DriverOrCar, Journey, Leg, Pool, Ride, RideId }
import ../roster { Activity, ActivityId, BoosterId, ChildId, DriverId, Spot }
import ../trips { Trip }
import ../week { Day }

// An activity, with any change for that day written over its usual values.
pub fn held_on(pool: Pool, id: ActivityId, day: Day) -> Activity {
  usual = pool.roster.activities[id]
  if not usual.changed_days.has(day) { return usual }
  change = usual.changed_days[day]
  Activity { ..usual, place: change.place, span: change.span, drive: change.drive }
}

// The first and the last minute of a leg.
pub fn driving_time(pool: Pool, leg: Leg) -> (Int, Int) {
  Activity { span, drive, .. } = held_on(pool, leg.activity, leg.day)
  if leg.direction == :there { (span.from - drive, span.from) } else { (span.to, span.to + drive) }
}

// A day's legs, by when they leave, and then by when their activities start.
pub fn legs(pool: Pool, day: Day) -> List<Leg> {
  all = pool.roster.activities
  both_ways = all.keys().filter(activity => all[activity].days.has(day)).flat_map(activity => {
    Direction.all.map(direction => Leg { day, activity, direction })
  })

  both_ways.sorted_by(
    leg => (driving_time(pool, leg).0, held_on(pool, leg.activity, day).span.from)
  )
}

pub fn ride_taken(pool: Pool, journey: Journey) -> Ride? {
  if pool.ways.get(journey) is some(:seat(id, _)) { pool.rides[id] } else { none }
}

// What a child goes to on a day, earliest first.
pub fn attended(pool: Pool, child: ChildId, day: Day) -> List<ActivityId> {
  all = pool.roster.activities
  going = all.keys().filter(activity => {
    all[activity].days.has(day)
      and all[activity].children.has(child)
      and not pool.absences.has(Absence { day, activity, child })
  })

  going.sorted_by(activity => held_on(pool, activity, day).span.from)
}

// Walks a child through their day, from home and back to it.
fn activity_trips(pool: Pool, child: ChildId, day: Day) -> List<Trip> {
  home = Spot.home(pool.roster.children[child].family)
  ids = attended(pool, child, day)
  var walked = List<Trip>()
  for i, id in ids {
    activity = held_on(pool, id, day)
    (from, place) = (walked.last()?.to else home, Spot.place(activity.place))
    leg = Leg { day, activity: id, direction: :there }
    if from != place {
      walked.push(Trip { journey: Journey { leg, child }, from, to: place })
    }

    gets_home = activity.span.to + activity.drive
    next = ids.get(i + 1).map(it => held_on(pool, it, day))
    if next is some(later) and later.span.from - later.drive < gets_home + 15 { continue }
    journey = Journey { leg: Leg { ..leg, direction: :back }, child }
    walked.push(Trip { journey, from: place, to: home })
  }

  walked
}

// Each trip that takes a child to a place, with the one that takes them away again.
fn stays(walked: [Trip]) -> List<(Trip, Trip)> {
  var found = List<(Trip, Trip)>()
  for i, trip in walked {
    if trip.to is :place(_) { found.push((trip, walked[i + 1])) }
  }

  found
}

// A child who can't be left comes on each of their parent's rides that leaves while they're home.
fn trips_along(pool: Pool, child: ChildId) -> List<Trip> {
  parent = pool.roster.children[child].comes_with else return []
  home = Spot.home(pool.roster.children[child].family)
  pool.rides.filter_map((_, ride) => {
    walked = activity_trips(pool, child, ride.leg.day)
    if ride.driver != parent or walked.any(trip => trip.journey.leg == ride.leg) { return none }
    (leaves, _) = driving_time(pool, ride.leg)
    is_away = stays(walked).any(((out, away)) => {
      driving_time(pool, out.journey.leg).0 <= leaves < driving_time(pool, away.journey.leg).1
    })

    if is_away { return none }
    Trip { journey: Journey { leg: ride.leg, child }, from: home, to: home, along_with: parent }
  })
}

// Every trip that has to be made in the week, child by child.
pub fn week_trips(pool: Pool) -> List<Trip> {
  pool.roster.children.keys().flat_map(child => {
    Day.all.flat_map(day => activity_trips(pool, child, day)) + trips_along(pool, child)
  })
}

// The trips that nobody is making, for a child who's been taken to where they start.
pub fn uncollected(pool: Pool, child: ChildId, day: Day) -> List<Trip> {
  stays(activity_trips(pool, child, day)).filter_map(((out, away)) => {
    if is_made(pool, out) and not is_made(pool, away) { away } else { none }
  })
}

fn is_made(pool: Pool, trip: Trip) -> Bool {
  pool.ways.get(trip.journey) is some(:seat(_, _) | :own_parent(_))
}

// A booster's journey under a child.
pub data Carry { journey: Journey, from: Spot, to: Spot, is_fetched: Bool }

// Carries a booster round by hand. Of seats that leave together, the one planned first gets it.
pub fn carries(pool: Pool, needed: [Trip], booster: BoosterId) -> List<Carry> {
  var done = List<Carry>(), free_at = (0, 0)
  in_order = pool.ways.keys().sorted_by(it => (Int(it.leg.day), driving_time(pool, it.leg).0))
  for journey in in_order {
    :seat(_, some(loan)) | :own_parent(some(loan)) = pool.ways[journey] else continue
    (leaves, arrives) = driving_time(pool, journey.leg)
    if loan.booster != booster or (Int(journey.leg.day), leaves) < free_at { continue }

    trip = needed.first_where(it => it.journey == journey) else panic("a seated child is traveling")
    from = done.last()?.to else pool.roster.boosters[booster].starts_at
    var to = copy trip.to, is_at_hand = from == trip.from
    if ride_taken(pool, journey) is some(ride) {
      if from == :car(ride.car) { is_at_hand = true }
      if from == :home(pool.roster.drivers[ride.driver].family) { is_at_hand = true }
      if loan.stays_in_car { to = :car(ride.car) }
    } else if from == :home(pool.roster.children[journey.child].family) {
      is_at_hand = true
    }

    if not is_at_hand and loan.fetched_from != from { continue }
    done.push(Carry { journey, from, to, is_fetched: not is_at_hand })
    free_at = (Int(journey.leg.day), arrives)
  }

  done
}

pub fn booster_at_night(pool: Pool, booster: BoosterId, carried: [Carry], day: Day) -> Spot {
  carried.last_where(it => Int(it.journey.leg.day) <= Int(day))?.to
    else pool.roster.boosters[booster].starts_at
}

pub fn is_out(pool: Pool, who: DriverOrCar, day: Day, minute: Int) -> Bool {
  pool.outages.any((it, span) => it.who == who and it.day == day and span.from <= minute <= span.to)
}

pub fn is_out_for(pool: Pool, who: DriverOrCar, leg: Leg) -> Bool {
  (first, last) = driving_time(pool, leg)
  any minute in first..=last { is_out(pool, who, leg.day, minute) }
}

pub fn is_grounded(pool: Pool, ride: Ride) -> Bool {
  is_out_for(pool, :driver(ride.driver), ride.leg) or is_out_for(pool, :car(ride.car), ride.leg)
}

pub fn is_free(pool: Pool, ride: Ride) -> Bool {
  (first, last) = driving_time(pool, ride.leg)
  free_times = pool.roster.drivers[ride.driver].free_times.filter(it => it.days.has(ride.leg.day))
  every minute in first..last { free_times.any(it => it.span.from <= minute < it.span.to) }
}

// Looks minute by minute for a driver who isn't free, or a driver or a car that's on another ride.
pub fn has_clash(pool: Pool, id: RideId) -> Bool {
  Ride { leg, driver, car } = pool.rides[id]
  (first, last) = driving_time(pool, leg)
  not is_free(pool, pool.rides[id]) or pool.rides.any((other_id, other) => {
    if other_id == id or other.leg.day != leg.day { return false }
    (from, to) = driving_time(pool, other.leg)
    (other.driver == driver or other.car == car)
      and any minute in first..=last { from <= minute <= to }
  })
}

// No child goes to the outing that a leg is for.
pub fn is_unattended(pool: Pool, leg: Leg) -> Bool {
  children = pool.roster.activities[leg.activity].children
  absent = children.count(child => pool.absences.has(Absence {
    day: leg.day,
    activity: leg.activity,
    child,
  }))

  absent == children.size
}
