// What can be done to the whole pool, or to its week.
import icons { Icon }
import widgets/dialog
import widgets/menus
import ../focus
import ../forms/week_form { WeekChange, WeekForm }
import ../plan
import ../rules/week
import ./backup { Backup }

var week_change: WeekChange? = none

pub fn change_week(change: WeekChange) { @week_change = change }

pub view PoolMenu() {
  var shows_backup = false

  <menus.Menu id="pool-menu" class="ghost">
    view label() {
      <span><span class="wide-only">"Week of "</span>{week.date_text(plan.pool.monday)}</span> <Icon
        name={icons.chevron_down}
      />
    }
    <menus.MenuItem on.click={change_week(:begin_next)}>"Start the next week…"</menus.MenuItem>
    <menus.MenuItem on.click={change_week(:correct_dates)}>
      "Change this week's dates…"
    </menus.MenuItem>
    <menus.MenuItem on.click={@shows_backup = true}>"Backup…"</menus.MenuItem>
    <menus.MenuItem on.click={start_empty()}>"Start an empty pool…"</menus.MenuItem>
    <menus.MenuItem on.click={load_sample()}>"Load the sample…"</menus.MenuItem>
  </menus.Menu>
  if @week_change is some(change) {
    <WeekForm change={change} on.close={@week_change = none}/>
  }
  if @shows_backup { <Backup on.close={@shows_backup = false}/> }
}

pub action start_empty() {
  skip if running

  if await agrees_to_replace("Start an empty pool?") {
    plan.start_empty()
    focus.show_screen(:board)
  }
}

action load_sample() {
  skip if running

  if await agrees_to_replace("Load the sample?") {
    plan.load_sample()
    focus.show_day(:monday)
  }
}

fn agrees_to_replace(question: Str) -> Bool {
  detail = "It replaces the families, activities and rides that are here now."
  await dialog.confirm(question, detail: detail, accept: "Replace", is_destructive: true)
}
