// What can be done to the whole pool, or to its week.
import icons { Icon }
import widgets/menus
import ../forms/week_form { WeekChange, WeekForm }
import ../plan
import ../rules/week

pub view PoolMenu() {
  var week_change: WeekChange? = none

  <menus.Menu id="pool-menu" class="ghost">
    view label() {
      "Week of {week.date_text(plan.pool.monday)}" <Icon name={icons.chevron_down}/>
    }
    <menus.MenuItem on.click={@week_change = :begin_next}>"Start the next week…"</menus.MenuItem>
    <menus.MenuItem on.click={@week_change = :correct_dates}>
      "Change this week's dates…"
    </menus.MenuItem>
  </menus.Menu>
  if @week_change is some(change) {
    <WeekForm change={change} on.close={@week_change = none}/>
  }
}
