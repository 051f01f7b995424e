// A ride, drawn as a car from above with a place for each of its seats.
import ../plan
import ../rules/pool { Journey, RideId }
import ../rules/wording
import ./chip { Chip }
import ./colors

pub view Car(id: RideId) {
  live riders = plan.pool.riders(id)

  ride = plan.pool.rides.get(id) else return
  driver = plan.roster.drivers[ride.driver].name
  seats = plan.roster.cars[ride.car].seats

  <div
    class="ride {ride.leg.direction.name} {colors.of_driver(ride.driver)}"
    role="group"
    aria-label="{driver}'s car"
  >
    <div class="caption">
      <strong>{driver}</strong>
      <span class="muted">{wording.car(plan.roster, ride.car)}</span>
      <span class="seat-count end">"{@riders.size} of {seats.with_noun("seat", "seats")}"</span>
    </div>
    <div class="car">
      <div class="seats">
        for child in @riders { <Chip journey={Journey { leg: ride.leg, child }}/> }
        for number in @riders.size..seats { <span class="free-seat">"Free"</span> }
      </div>
      <div class="hood"></div>
    </div>
  </div>
}
