// A ride, drawn as a car from above with a place for each of its seats.
import ../focus
import ../plan
import ../rules/boarding
import ../rules/pool { Journey, RideId }
import ../rules/wording
import ./chip { Chip }
import ./colors
import ./driver_picker { RideMenu }

pub view Car(id: RideId) {
  live riders = plan.pool.riders(id)
  live next = next_to_board(id)

  ride = plan.pool.rides.get(id) else return
  driver = plan.roster.drivers[ride.driver].name
  seats = plan.roster.cars[ride.car].seats

  <div
    class="ride {ride.leg.direction.name} {colors.of_driver(ride.driver)}"
    role="group"
    aria-label="{driver}'s car"
  >
    <div class="caption">
      <strong>{driver}</strong>
      <span class="muted">{wording.car(plan.roster, ride.car)}</span>
      <span class="seat-count end">"{@riders.size} of {wording.seats(plan.roster, ride.car)}"</span>
      if @riders.size < seats and not boarding.line_for(plan.pool, id).is_empty() {
        <button
          class="small fill"
          aria-label="Fill {driver}'s car"
          on.click={focus.settle(:fill_car(id))}
        >
          "Fill"
        </button>
      }
      <RideMenu id={id} ride={ride}/>
    </div>
    <div class="car" class.short={seats <= 4}>
      <div class="seats">
        for child in @riders { <Chip journey={Journey { leg: ride.leg, child }}/> }
        for number in @riders.size..seats { <FreeSeat ride={id} next={@next}/> }
      </div>
      <div class="hood"></div>
    </div>
  </div>
}

// A tap on a free seat is for the child who's picked on that leg, or else for the first in line.
fn next_to_board(id: RideId) -> Journey? {
  if focus.picked is some(picked) and plan.pool.rides.get(id)?.leg == picked.leg {
    return if boarding.open_rides(plan.pool, picked).has(id) { picked } else { none }
  }

  boarding.line_for(plan.pool, id).first()?.journey
}

view FreeSeat(ride: RideId, next: Journey?) {
  if next is some(journey) {
    name = plan.roster.children[journey.child].name
    <button
      class="plain free-seat"
      class.open={focus.picked == journey}
      aria-label="Free seat for {name}"
      on.click={focus.settle(:seat(journey, ride))}
    >
      if focus.picked == journey { "Sit here" } else { "Free" }
    </button>
  } else {
    <span class="free-seat">"Free"</span>
  }
}
