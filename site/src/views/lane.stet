// One leg: the children who are waiting at the curb, and the cars.
import icons { Icon }
import ../plan
import ../rules/outings
import ../rules/pool { Leg }
import ../rules/trips
import ../rules/wording
import ./car { Car }
import ./chip { Chip }

pub view Lane(leg: Leg) {
  live waiting = trips.waiting(plan.pool, leg)

  <section class="lane {leg.direction.name}" aria-label="Rides {wording.heading(plan.roster, leg)}">
    <header>
      <h3 class="sign">
        match leg.direction {
          :there => { "There" <Icon name={icons.arrow_right}/> }
          :back => { <Icon name={icons.arrow_left}/> "Back" }
        }
      </h3>
      <span class="muted">{outings.on_the_road(plan.roster, leg).text()}</span>
    </header>
    <div class="curb">
      if @waiting.is_empty() { <span class="muted">"Nobody is waiting."</span> }
      for trip in @waiting { <Chip journey={trip.journey}/> }
    </div>
    for id in plan.pool.rides_on(leg) { <Car id={id}/> }
  </section>
}
