// What the page has to say before the board: that it's the sample, or empty, or out of date.
import icons { Icon }
import ../focus { Screen }
import ../plan
import ./pool_menu

pub view Notices() {
  if plan.is_unreadable {
    <p class="alert danger notice" role="alert">
      "The pool that was saved in this browser can't be read. If you have a backup, open it from the week's menu."
    </p>
  }
  if plan.is_sample {
    <div class="notice hint">
      <span>
        <strong>"This is a sample pool."</strong>
        " Mend its Monday, or plan another day."
      </span>
      <button class="small" on.click={pool_menu.start_empty()}>"Start your own"</button>
    </div>
  } else if plan.is_week_over {
    <div class="notice hint">
      <strong>"This week is over."</strong>
      <button class="small" on.click={pool_menu.change_week(:begin_next)}>
        "Start the next week"
      </button>
    </div>
  }
}

pub view FirstSteps() {
  <section class="panel stack first-steps">
    <h2>"Set up your car pool"</h2>
    <Step is_done={not plan.roster.children.is_empty()} screen={:families}>
      "Add the families and their children"
    </Step>
    <Step
      is_done={not plan.roster.drivers.is_empty() and not plan.roster.cars.is_empty()}
      screen={:families}
    >
      "Add their drivers and cars"
    </Step>
    <Step is_done={false} screen={:activities}>"Add school, or a practice"</Step>
    <p class="muted">"Then the rides to plan show up here."</p>
  </section>
}

view Step(is_done: Bool, screen: Screen, children: view()) {
  <button class="step" class.done={is_done} on.click={focus.show_screen(screen)}>
    if is_done {
      <Icon name={icons.circle_check}/> <span class="sr-only">"Done: "</span>
    } else {
      <Icon name={icons.circle}/>
    }
    children()
  </button>
}
