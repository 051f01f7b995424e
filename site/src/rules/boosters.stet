// Turns the week's plan into a trail for each booster, and finds a booster for a child's seat.
import ./outings
import ./pool { Journey, Loan, Pool }
import ./roster { BoosterId, Spot }
import ./trail { Request, Step }
import ./trips
import ./week { Day }

pub fn steps(pool: Pool, booster: BoosterId) -> List<Step> {
  lent = pool.ways.filter((_, way) => way.loan()?.booster == booster)
  requests = lent.filter_map((journey, way) => request_for(pool, journey, try way.loan()))
  trail.follow(pool.roster.boosters[booster].starts_at, requests.sorted_by(it => it.leaves))
}

fn request_for(pool: Pool, journey: Journey, loan: Loan) -> Request? {
  trip = try trips.find(pool, journey)
  drive = outings.on_the_road(pool.roster, journey.leg)
  Request {
    journey,
    leaves: journey.leg.day.at(drive.from),
    arrives: journey.leg.day.at(drive.to),
    on_the_way: where_driver_starts(pool, journey) + [trip.from],
    fetched_from: loan.fetched_from,
    left_at: if loan.stays_in_car and pool.ride_of(journey) is some(ride) {
      :car(ride.car)
    } else {
      trip.to
    },
  }
}

// The family's other car is left out, since that's just where a booster gets forgotten.
fn where_driver_starts(pool: Pool, journey: Journey) -> List<Spot> {
  ride = pool.ride_of(journey) else return [:home(pool.roster.children[journey.child].family)]
  [:car(ride.car), :home(pool.roster.drivers[ride.driver].family)]
}

pub fn at_end_of(pool: Pool, booster: BoosterId, day: Day) -> Spot {
  so_far = steps(pool, booster).filter(step => Int(step.request.journey.leg.day) <= Int(day))
  trail.last_left(pool.roster.boosters[booster].starts_at, so_far)
}

// What becomes of the booster that's planned for a seat, if one is.
pub fn step_for(pool: Pool, journey: Journey) -> Step? {
  loan = try pool.ways.get(journey)?.loan()
  steps(pool, loan.booster).first_where(step => step.request.journey == journey)
}

// Whether a child is in one of the pool's rides without the booster that they need.
pub fn is_lacking(pool: Pool, journey: Journey) -> Bool {
  pool.ways.get(journey) is some(:seat(_, _))
    and pool.roster.children[journey.child].needs_booster
    and not (step_for(pool, journey)?.is_carried() else false)
}

// What would happen if a seat were given a booster.
pub data Offer { loan: Loan, step: Step, deprives_another: Bool }

pub fn offers(pool: Pool, journey: Journey) -> List<Offer> {
  pool.roster.boosters.filter_map((booster, _) => offer(pool, journey, booster))
}

fn offer(pool: Pool, journey: Journey, booster: BoosterId) -> Offer? {
  way = try pool.ways.get(journey)
  loan = Loan { booster, stays_in_car: is_drivers_spare(pool, journey, booster) }
  var trial = copy pool
  trial.set_way(journey, way.with_loan(loan)) catch _ { panic("a loan takes no seat") }
  after = steps(trial, booster)
  at = try after.find_where(step => step.request.journey == journey)

  // The child's own later seats don't count, since the booster will travel on with them.
  breaks_a_plan = served(steps(pool, booster)).any(other => {
    other.child != journey.child and not served(after).has(other)
  })

  Offer {
    loan,
    step: after[at],
    deprives_another: breaks_a_plan or came_with_another(after[..at], journey),
  }
}

// Another child who brought the booster to a place that day will want it for their ride home.
fn came_with_another(earlier: [Step], journey: Journey) -> Bool {
  brought = earlier.last_where(step => step.is_carried())?.request else return false
  brought.left_at is :place(_)
    and brought.journey.leg.day == journey.leg.day
    and brought.journey.child != journey.child
}

fn served(taken: [Step]) -> List<Journey> {
  taken.filter(step => step.is_carried()).map(step => step.request.journey)
}

// A booster that a driver lends to another family's child usually stays in the driver's car.
fn is_drivers_spare(pool: Pool, journey: Journey, booster: BoosterId) -> Bool {
  ride = pool.ride_of(journey) else return false
  owner = pool.roster.boosters[booster].family
  pool.roster.drivers[ride.driver].family == owner
    and pool.roster.children[journey.child].family != owner
}

// Picks a booster that's at hand and that no other seat is counting on. One that's waiting with the
// child comes first, so that it isn't left behind, and then the child's own.
pub fn choose(pool: Pool, journey: Journey) -> Loan? {
  pickup = try trips.find(pool, journey)?.from
  family = pool.roster.children[journey.child].family
  usable = offers(pool, journey).filter(it => it.step.is_carried() and not it.deprives_another)
  usable.min_by(it => {
    (it.step.found_at != pickup, pool.roster.boosters[it.loan.booster].family != family)
  })?.loan
}

// If a seat's booster was left in the car that brought it to the very place where it's needed, this
// is the seat on that earlier ride. Taking the booster out there mends this one.
pub fn forgotten_on(pool: Pool, journey: Journey) -> Journey? {
  loan = try pool.ways.get(journey)?.loan()
  taken = steps(pool, loan.booster)
  at = try taken.find_where(step => step.request.journey == journey and step.outcome == :elsewhere)
  earlier = try taken[..at].last_where(step => step.is_carried())?.request.journey
  if trips.find(pool, earlier)?.to == trips.find(pool, journey)?.from { earlier } else { none }
}
