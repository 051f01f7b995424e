// Marking a driver or a car as out on one day, or changing when they are.
import widgets/dialog
import ../plan
import ../rules/outages
import ../rules/pool { DriverOrCar, Outage }
import ../rules/roster { Roster }
import ../rules/week { Day, Span, all_day }
import ../rules/wording
import ./when_fields { TimeFields, When }

const afternoon = Span { from: 12 * 60, to: 18 * 60 }

// `first` is who it opens on, if they're out already.
pub view OutForm(day: Day, first: DriverOrCar?, on.close) {
  // The list is made once, so that a position in it keeps its meaning if another tab adds a car.
  var choices = everyone(plan.roster)
  var chosen: Int? = first.map(who => @choices.find(who)) else none
  var is_all_day = first_span(day, first) == all_day
  var when = When([day], if @is_all_day { afternoon } else { first_span(day, first) })
  var problem: Text? = none
  live outage = @chosen.map(i => Outage { day, who: @choices[i] })
  live title = "Who's out this {day.title}?"

  // Returns what's wrong, if it can't be saved.
  fn mark_out() -> Text? {
    marked = @outage else return "Choose a driver or a car."
    if @is_all_day { return plan.try_change(:mark_out(marked, all_day)) }
    span = @when.span() else return "It has to end after it starts."
    plan.try_change(:mark_out(marked, span))
  }

  fn save() {
    @problem = mark_out()
    if @problem is none { on.close() }
  }

  <dialog.AlertDialog aria-label={@title} on.close={on.close()}>
    <form on.submit={save()}>
      <h2>{@title}</h2>
      <label>
        "Driver or car"
        <select autofocus value={edit @chosen}>
          <option value="">"Choose one"</option>
          for i, who in @choices key i {
            if outages.is_in_roster(plan.roster, who) {
              <option value="{i}">{wording.driver_or_car(plan.roster, who)}</option>
            }
          }
        </select>
      </label>
      if @outage is some(outage) and plan.pool.outages.get(outage) is some(span) {
        <small class="muted">
          "{wording.is_out(plan.roster, outage.who, span)} Saving replaces that."
        </small>
      }
      <label><input type="checkbox" checked={edit @is_all_day}/>"All day"</label>
      if not @is_all_day { <TimeFields when={edit @when}/> }
      if @problem is some(problem) { <p class="alert danger" role="alert">{problem}</p> }
      <footer>
        <button type="button" on.click={on.close()}>"Cancel"</button>
        <button class="primary">"Save"</button>
      </footer>
    </form>
  </dialog.AlertDialog>
}

fn everyone(people: Roster) -> List<DriverOrCar> {
  people.drivers.map((id, _) => DriverOrCar.driver(id))
    + people.cars.map((id, _) => DriverOrCar.car(id))
}

fn first_span(day: Day, first: DriverOrCar?) -> Span {
  who = first else return all_day
  plan.pool.outages.get(Outage { day, who }) else all_day
}
