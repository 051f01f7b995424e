// The drivers and cars that are out on the day that's showing.
import icons { Icon }
import ../focus
import ../forms/out_form { OutForm }
import ../plan
import ../rules/pool { DriverOrCar }
import ../rules/week { Day }
import ../rules/wording

data Asking { day: Day, first: DriverOrCar? }

var asking: Asking? = none

fn ask(first: DriverOrCar?) {
  focus.put_down()
  @asking = Asking { day: focus.day, first }
}

pub view WhosOutButton() {
  <button on.click={ask(none)}><Icon name={icons.user_x}/>"Who's out?"</button>
}

pub view WhosOut() {
  live todays = plan.pool.outages.filter((outage, _) => outage.day == focus.day)

  if not @todays.is_empty() {
    <ul class="panel outages" aria-label="Who's out">
      for outage, span in @todays {
        name = wording.driver_or_car(plan.roster, outage.who)
        <li>
          <span class="out">{wording.is_out(plan.roster, outage.who, span)}</span>
          <button class="ghost small" aria-label="Change: {name}" on.click={ask(outage.who)}>
            "Change"
          </button>
          <button
            class="small"
            aria-label="Take back: {name}"
            on.click={plan.apply(:back_in(outage))}
          >
            "Take back"
          </button>
        </li>
      }
    </ul>
  }
  if @asking is some(it) {
    <OutForm day={it.day} first={it.first} on.close={@asking = none}/>
  }
}
