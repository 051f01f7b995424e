// What can be done with the child who's picked. It floats at the bottom of the window.
import icons { Icon }
import ../focus
import ../plan
import ../rules/boarding
import ../rules/flags/empty_house
import ../rules/pool { Journey }
import ../rules/trips { Trip }
import ../rules/visits
import ../rules/wording
import ./booster_choices { BoosterChoices }
import ./colors

pub view ChildBar(journey: Journey) {
  live trip = trips.find(plan.pool, journey)
  live is_arranged = visits.is_arranged(plan.pool, journey.child, journey.leg)
  live excuse = trips.excuse(plan.pool, journey)

  if @trip is none and @excuse is none { return }

  name = plan.roster.children[journey.child].name

  <div
    class="child-bar {colors.of_child(journey.child)}"
    role="group"
    aria-label="Choices for {name}"
  >
    <header>
      <p><strong>{name}</strong>" " <span class="muted">{route_text(journey, @trip)}</span></p>
      <button class="ghost icon small" aria-label="Done" on.click={focus.put_down()}>
        <Icon name={icons.x}/>
      </button>
    </header>
    <div class="row choices">
      if @trip is some(trip) {
        <Ways trip={trip}/>
      } else if @excuse == :already_there {
        <button on.click={focus.settle(:not_going(journey))}>"Not going today"</button>
      }
      if plan.pool.absences.has(journey.absence()) {
        <button on.click={focus.settle(:going_after_all(journey))}>"Going after all"</button>
      }
    </div>
    if plan.roster.children[journey.child].needs_booster and @is_arranged {
      <BoosterChoices journey={journey}/>
    }
  </div>
}

fn route_text(journey: Journey, found: Trip?) -> Text {
  trip = found else return "needs no ride {wording.heading(plan.roster, journey.leg)}"
  if trip.along_with is some(parent) {
    return "comes along with {plan.roster.drivers[parent].name}"
  }

  "from {wording.spot(plan.roster, trip.from)} to {wording.spot(plan.roster, trip.to)}"
}

view Ways(trip: Trip) {
  journey = trip.journey
  way = plan.pool.ways.get(journey)

  for id in boarding.open_rides(plan.pool, journey) {
    <button class="primary" on.click={focus.settle(:seat(journey, id))}>
      "Ride with {plan.roster.drivers[plan.pool.rides[id].driver].name}"
    </button>
  }
  if trip.along_with is not none {
    if way != :stays_home {
      <button on.click={focus.settle(:not_going(journey))}>"Stays home this time"</button>
    }
  } else {
    if way is not some(:own_parent(_)) {
      <button on.click={focus.settle(:own_parent(journey))}>
        if journey.leg.direction == :there {
          "Own parent takes them"
        } else {
          "Own parent picks up"
        }
      </button>
    }
    if journey.leg.direction == :there {
      <button on.click={focus.settle(:not_going(journey))}>"Not going today"</button>
    }
  }
  if plan.pool.met_at_home.has(journey) {
    <button on.click={focus.settle(:nobody_home(journey))}>"Nobody's home after all"</button>
  } else if empty_house.finds_nobody_home(plan.pool, journey) {
    <button on.click={focus.settle(:someone_home(journey))}>"Someone's home this time"</button>
  }
  if way is not none {
    <button on.click={focus.settle(:start_over(journey))}>"Back to waiting"</button>
  }
}
