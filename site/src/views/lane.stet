// One leg: the children who are waiting at the curb, and the cars.
import icons { Icon }
import ../focus
import ../plan
import ../rules/outings
import ../rules/pool { Journey, Leg }
import ../rules/trips { Excuse }
import ../rules/wording
import ./car { Car }
import ./child_bar { ChildBar }
import ./chip { Chip }
import ./driver_picker { AddCar }

pub view Lane(leg: Leg) {
  live waiting = trips.waiting(plan.pool, leg)

  <section
    id={focus.lane_id(leg)}
    tabindex="-1"
    class="lane {leg.direction.name}"
    aria-label="Rides {wording.heading(plan.roster, leg)}"
  >
    <header>
      <h3 class="sign">
        match leg.direction {
          :there => { "There" <Icon name={icons.arrow_right}/> }
          :back => { <Icon name={icons.arrow_left}/> "Back" }
        }
      </h3>
      <span class="muted">{outings.on_the_road(plan.roster, leg).text()}</span>
    </header>
    <div class="curb">
      if @waiting.is_empty() {
        <span class="muted settled"><Icon name={icons.check}/>"Nobody is waiting"</span>
      }
      for trip in @waiting { <Chip journey={trip.journey}/> }
    </div>
    <PickedUpAway leg={leg}/>
    for id in plan.pool.rides_on(leg) { <Car id={id}/> }
    <AddCar leg={leg}/>
    for why in Excuse.all { <Excused leg={leg} why={why}/> }
    if focus.picked is some(journey) and journey.leg == leg { <ChildBar journey={journey}/> }
  </section>
}

// A ride there picks children up at home, except for those who come straight from somewhere else.
view PickedUpAway(leg: Leg) {
  if leg.direction == :back { return }
  for spot, group in trips.on_leg(plan.pool, leg).group_by(trip => trip.from) {
    :place(place) = spot else continue
    <div class="excused picked-up">
      <span class="muted">"Straight from {place}: "</span>
      {wording.children(plan.roster, group.map(trip => trip.journey.child))}
    </div>
  }
}

view Excused(leg: Leg, why: Excuse) {
  live children = trips.excused(plan.pool, leg, why)

  if @children.is_empty() { return }
  <div class="excused {why.name}">
    <span class="muted">"{why.label}: "</span>
    if why == :goes_on {
      {wording.children(plan.roster, @children)}
    } else {
      for child in @children { <Chip journey={Journey { leg, child }}/> }
    }
  </div>
}
