// Starting another week, or giving this one other dates.
import time
import widgets/dialog
import ../focus
import ../plan
import ../rules/next_week { Choices }

pub type WeekChange = begin_next | correct_dates

pub view WeekForm(change: WeekChange, on.close) {
  var date: time.Date? = plan.pool.monday.plus_days(if change == :begin_next { 7 } else { 0 })
  var repeats_rides = false
  var returns_boosters = false
  var problem: Text? = none
  live title = if change == :begin_next {
    "Start the next week"
  } else {
    "Change this week's dates"
  }

  fn save() {
    // The first days of year 0 have no Monday before them.
    if @date is not some(day) or day.year == 0 {
      @problem = "Enter a date."
      return
    }

    monday = day.monday()
    @problem = match change {
      :begin_next => plan.begin_week(Choices {
        monday,
        repeats_rides: @repeats_rides,
        returns_boosters: @returns_boosters,
      })
      :correct_dates => plan.move_week(monday)
    }

    if @problem is none {
      focus.show_day(:monday)
      on.close()
    }
  }

  <dialog.Dialog aria-label={@title} on.close={on.close()}>
    <form on.submit={save()}>
      <h2>{@title}</h2>
      <label>"Week of" <input type="date" value={edit @date}/></label>
      if change == :begin_next {
        <p>
          "The new week replaces this one. Its drives stay in the tally, and each booster starts where it was left."
        </p>
        <label>
          <input type="checkbox" checked={edit @repeats_rides}/>"Repeat this week's rides"
        </label>
        <label>
          <input type="checkbox" checked={edit @returns_boosters}/>
          "Borrowed boosters have been handed back"
        </label>
      }
      if @problem is some(problem) { <p class="alert danger" role="alert">{problem}</p> }
      <footer>
        <button type="button" on.click={on.close()}>"Cancel"</button>
        <button class="primary">
          if change == :begin_next { "Start the week" } else { "Save" }
        </button>
      </footer>
    </form>
  </dialog.Dialog>
}
