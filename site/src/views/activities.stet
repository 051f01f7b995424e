// What the children go to each week.
import icons { Icon }
import ../forms/activity_form
import ../forms/open_form { open }
import ../plan
import ../rules/roster { Activity, ActivityId }
import ../rules/week
import ./colors

pub view Activities() {
  <div class="stack">
    <header class="screen-title">
      <hgroup>
        <h2>"Activities"</h2>
        <p>"Each one needs a way there and a way back, on every day that it's on."</p>
      </hgroup>
      <button class="primary" on.click={open(:activity(none, activity_form.blank))}>
        <Icon name={icons.plus}/>"Add an activity"
      </button>
    </header>
    if plan.roster.activities.is_empty() {
      <p class="empty">"There are no activities yet. Most pools start with school."</p>
    }
    <div class="cards">
      for id, activity in plan.roster.activities { <ActivityCard id={id} activity={activity}/> }
    </div>
  </div>
}

view ActivityCard(id: ActivityId, activity: Activity) {
  <article class="panel stack" aria-label={activity.name}>
    <header class="row">
      <h3>{activity.name}</h3>
      <button
        class="small end"
        aria-label="Edit {activity.name}"
        on.click={open(:activity(id, activity))}
      >
        "Edit"
      </button>
    </header>
    <p><Icon name={icons.calendar}/>"{week.days_text(activity.days)}, {activity.span.text()}"</p>
    <p><Icon name={icons.map_pin}/>"{activity.place}, {activity.drive} min each way"</p>
    <div class="row">
      if activity.children.is_empty() { <span class="muted">"Nobody goes yet."</span> }
      for child_id, child in plan.roster.children {
        if activity.children.has(child_id) {
          <span class="name {colors.of_family(child.family)}">{child.name}</span>
        }
      }
    </div>
  </article>
}
