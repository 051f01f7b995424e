// Adding a car to a leg, and changing who drives one.
import icons { Icon }
import widgets/menus
import ../plan
import ../rules/filling
import ../rules/pool { Leg, Ride, RideId }
import ../rules/roster { DriverId }
import ../rules/turns
import ../rules/wording

pub view AddCar(leg: Leg) {
  live short = filling.seats_short(plan.pool, leg)
  live proposed = if @short > 0 { turns.propose(plan.pool, leg) } else { none }

  <div class="add-car">
    if @proposed is some(driver) {
      <button class="proposal" on.click={plan.apply(:add_driver(leg, driver))}>
        <Icon name={icons.car}/>"Add {plan.roster.drivers[driver].name}"
      </button>
    }
    if not plan.roster.drivers.is_empty() {
      <menus.Menu class="ghost small" popup_label="Drivers">
        view label() {
          if @proposed is none { "Add a car" } else { "Someone else" }
          <Icon name={icons.chevron_down}/>
        }
        <DriverItems leg={leg} on.pick={plan.apply(:add_driver(leg, value))}/>
      </menus.Menu>
    }
    if @short > 0 {
      <p class="muted">
        "{@short.with_noun("more seat", "more seats")} needed. {reason(@proposed)}"
      </p>
    }
  </div>
}

fn reason(proposed: DriverId?) -> Text {
  driver = proposed else return "No other driver is free with a car."
  "{plan.roster.drivers[driver].name} has done {drives_text(driver)}, and nobody free has done fewer."
}

fn drives_text(driver: DriverId) -> Text {
  turns.drives(plan.pool, driver).with_noun("drive", "drives")
}

view DriverItems(leg: Leg, replacing: RideId? = none, on.pick: DriverId) {
  for driver in turns.in_turn(plan.pool) {
    if replacing is some(id) and plan.pool.rides.get(id)?.driver == driver { continue }
    standing = turns.standing(plan.pool, driver, leg, replacing: replacing)
    <menus.MenuItem disabled={standing is not :ready(_)} on.click={on.pick(driver)}>
      "{plan.roster.drivers[driver].name} "
      <small class="muted note">
        match standing {
          :ready(car) => "{drives_text(driver)} · {wording.seats(plan.roster, car)}"
          :out => "out then"
          :not_free => "not free then"
          :driving => "already driving"
          :no_car => "no car free"
        }
      </small>
    </menus.MenuItem>
  }
}

pub view RideMenu(id: RideId, ride: Ride) {
  <menus.Menu
    class="ghost icon small"
    aria-label="Change {plan.roster.drivers[ride.driver].name}'s ride"
  >
    view label() { <Icon name={icons.ellipsis}/> }
    <menus.Submenu>
      view label() { "Another driver" }
      <DriverItems leg={ride.leg} replacing={id} on.pick={plan.apply(:swap_driver(id, value))}/>
    </menus.Submenu>
    for car in turns.spare_cars(plan.pool, ride.driver, ride.leg, id) {
      if car == ride.car { continue }
      <menus.MenuItem on.click={plan.apply(:swap_car(id, car))}>
        "Take the {plan.roster.cars[car].name} "
        <small class="muted note">{wording.seats(plan.roster, car)}</small>
      </menus.MenuItem>
    }
    <menus.MenuItem class="danger" on.click={plan.apply(:remove_ride(id))}>
      "Remove this ride"
    </menus.MenuItem>
  </menus.Menu>
}
