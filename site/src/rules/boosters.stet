// Turns the week's plan into a trail for each booster, and finds a booster for a child's seat.
import ./outings
import ./pool { Journey, Loan, Pool }
import ./roster { BoosterId, Spot }
import ./trail { Request, Step }
import ./trips
import ./week { Day }

spec fn counts_on(pool: Pool, journey: Journey, booster: BoosterId) -> Bool {
  pool.ways.get(journey) is some(:seat(_, some(loan)) | :own_parent(some(loan)))
    and loan.booster == booster
    and trips.is_needed(pool, journey)
}

// The request has the times of its trip, the spots that the trip reaches, and where it leaves the
// booster. A ride reaches its own car, its driver's home, and where the child is picked up.
spec fn is_as_planned(pool: Pool, request: Request) -> Bool {
  Journey { leg, child } = request.journey
  trip = trips.find(pool, request.journey) else return false
  way = pool.ways.get(request.journey) else return false
  :seat(_, some(loan)) | :own_parent(some(loan)) = way else return false
  (first, last) = outings.first_and_last_minute(pool.roster, leg) else return false
  midnight = Int(leg.day) * 24 * 60
  if request.leaves != midnight + first or request.arrives != midnight + last { return false }

  if request.fetched_from != loan.fetched_from { return false }
  if way is :seat(id, _) {
    ride = pool.rides.get(id) else return false
    driver = pool.roster.drivers.get(ride.driver) else return false
    request.on_the_way == [:car(ride.car), :home(driver.family), trip.from]
      and request.left_at == if loan.stays_in_car { Spot.car(ride.car) } else { trip.to }
  } else {
    request.on_the_way == [:home(pool.roster.children[child].family), trip.from]
      and request.left_at == trip.to
  }
}

pub fn steps(pool: Pool, booster: BoosterId) -> List<Step> {
  // Each trip that counts on the booster has a step, and no other does.
  claim every journey, _ in pool.ways {
    if counts_on(pool, journey, booster) {
      any step in result { step.request.journey == journey }
    }
  }

  claim every step in result {
    counts_on(pool, step.request.journey, booster) and is_as_planned(pool, step.request)
  }

  claim every later in 0..result.size {
    every earlier in 0..later {
      result[earlier].request.leaves <= result[later].request.leaves
    }
  }

  claim trail.is_unbroken(pool.roster.boosters[booster].starts_at, result)
  claim trail.goes_when_it_can(result)

  in_order = requests(pool, booster).sorted_by(it => it.leaves)
  trail.follow(pool.roster.boosters[booster].starts_at, in_order)
}

fn requests(pool: Pool, booster: BoosterId) -> List<Request> {
  claim every journey, _ in pool.ways {
    if counts_on(pool, journey, booster) {
      any request in result { request.journey == journey }
    }
  }

  claim every request in result {
    counts_on(pool, request.journey, booster) and is_as_planned(pool, request)
  }

  var found = List<Request>()
  for journey, way in pool.ways {
    loan = way.loan() else continue
    if loan.booster == booster { found.push(request_for(pool, journey, loan) else continue) }
  }

  found
}

fn request_for(pool: Pool, journey: Journey, loan: Loan) -> Request? {
  claim result?.journey == if trips.is_needed(pool, journey) { some(journey) } else { none }
  claim if result is some(request) and pool.ways.get(journey)?.loan() == loan {
    is_as_planned(pool, request)
  }

  trip = try trips.find(pool, journey)
  drive = outings.on_the_road(pool.roster, journey.leg)
  Request {
    journey,
    leaves: journey.leg.day.at(drive.from),
    arrives: journey.leg.day.at(drive.to),
    on_the_way: where_driver_starts(pool, journey) + [trip.from],
    fetched_from: loan.fetched_from,
    left_at: if loan.stays_in_car and pool.ride_of(journey) is some(ride) {
      :car(ride.car)
    } else {
      trip.to
    },
  }
}

// The family's other car is left out, since that's just where a booster gets forgotten.
fn where_driver_starts(pool: Pool, journey: Journey) -> List<Spot> {
  ride = pool.ride_of(journey) else return [:home(pool.roster.children[journey.child].family)]
  [:car(ride.car), :home(pool.roster.drivers[ride.driver].family)]
}

pub fn at_end_of(pool: Pool, booster: BoosterId, day: Day) -> Spot {
  spec latest =
    steps(pool, booster).last_where(step => Int(step.request.journey.leg.day) <= Int(day))
  claim result == (latest?.ends_at() else pool.roster.boosters[booster].starts_at)

  so_far = steps(pool, booster).filter(step => Int(step.request.journey.leg.day) <= Int(day))
  trail.last_left(pool.roster.boosters[booster].starts_at, so_far)
}

// What becomes of the booster that's planned for a seat, if one is.
pub fn step_for(pool: Pool, journey: Journey) -> Step? {
  loan = try pool.ways.get(journey)?.loan()
  steps(pool, loan.booster).first_where(step => step.request.journey == journey)
}

// The child needs a booster, and none goes with them. That's let off only on a parent's own trip
// that counts on none, in a family that has entered none.
pub spec fn rides_without(pool: Pool, journey: Journey) -> Bool {
  way = pool.ways.get(journey) else return false
  :seat(_, lent) | :own_parent(lent) = way else return false
  child = pool.roster.children.get(journey.child) else return false
  if not child.needs_booster { return false }
  has_entered_one = any _, booster in pool.roster.boosters { booster.family == child.family }
  loan = lent else return way is :seat(_, _) or has_entered_one
  every step in steps(pool, loan.booster) {
    step.request.journey != journey or not step.is_carried()
  }
}

// A family that has entered no booster is taken to have one that the pool doesn't know about.
pub fn is_lacking(pool: Pool, journey: Journey) -> Bool {
  claim result == rides_without(pool, journey)

  way = pool.ways.get(journey) else return false
  child = pool.roster.children[journey.child]
  if not child.needs_booster or way == :stays_home { return false }
  if way.loan() is some(loan) { return not served(steps(pool, loan.booster)).has(journey) }
  way.ride() is not none or pool.roster.boosters.any((_, it) => it.family == child.family)
}

// What would happen if a seat were given a booster.
pub data Offer { loan: Loan, step: Step, deprives_another: Bool }

pub fn offers(pool: Pool, journey: Journey) -> List<Offer> {
  pool.roster.boosters.filter_map((booster, _) => offer(pool, journey, booster))
}

fn offer(pool: Pool, journey: Journey, booster: BoosterId) -> Offer? {
  way = try pool.ways.get(journey)
  loan = Loan { booster, stays_in_car: is_drivers_spare(pool, journey, booster) }
  var trial = copy pool
  trial.set_way(journey, way.with_loan(loan)) catch _ { panic("a loan takes no seat") }
  after = steps(trial, booster)
  at = try after.find_where(step => step.request.journey == journey)

  // The child's own later seats don't count, since the booster will travel on with them.
  breaks_a_plan = served(steps(pool, booster)).any(other => {
    other.child != journey.child and not served(after).has(other)
  })

  Offer {
    loan,
    step: after[at],
    deprives_another: breaks_a_plan or came_with_another(after[..at], journey),
  }
}

// Another child who brought the booster to a place that day will want it for their ride home.
fn came_with_another(earlier: [Step], journey: Journey) -> Bool {
  brought = earlier.last_where(step => step.is_carried())?.request else return false
  brought.left_at is :place(_)
    and brought.journey.leg.day == journey.leg.day
    and brought.journey.child != journey.child
}

fn served(taken: [Step]) -> List<Journey> {
  taken.filter(step => step.is_carried()).map(step => step.request.journey)
}

// A booster that a driver lends to another family's child usually stays in the driver's car.
fn is_drivers_spare(pool: Pool, journey: Journey, booster: BoosterId) -> Bool {
  ride = pool.ride_of(journey) else return false
  owner = pool.roster.boosters[booster].family
  pool.roster.drivers[ride.driver].family == owner
    and pool.roster.children[journey.child].family != owner
}

// Picks a booster that's at hand and that no other seat is counting on. One that's waiting with the
// child comes first, so that it isn't left behind, and then the child's own.
pub fn choose(pool: Pool, journey: Journey) -> Loan? {
  pickup = try trips.find(pool, journey)?.from
  family = pool.roster.children[journey.child].family
  usable = offers(pool, journey).filter(it => it.step.is_carried() and not it.deprives_another)
  usable.min_by(it => {
    (it.step.found_at != pickup, pool.roster.boosters[it.loan.booster].family != family)
  })?.loan
}

// If a seat's booster was left in the car that brought it to the very place where it's needed, this
// is the seat on that earlier ride. Taking the booster out there mends this one.
pub fn forgotten_on(pool: Pool, journey: Journey) -> Journey? {
  loan = try pool.ways.get(journey)?.loan()
  taken = steps(pool, loan.booster)
  at = try taken.find_where(step => step.request.journey == journey and step.outcome == :elsewhere)
  earlier = try taken[..at].last_where(step => step.is_carried())?.request.journey
  if trips.find(pool, earlier)?.to == trips.find(pool, journey)?.from { earlier } else { none }
}
