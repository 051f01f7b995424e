// Each family's list, to read and to copy.
import icons { Icon }
import widgets/toasts
import ../focus
import ../plan
import ../rules/pickup_list { Entry }
import ../rules/roster { FamilyId }
import ../rules/week { Day }
import ./colors

pub view PickupLists() {
  var only: Day? = none

  // The choice is forgotten, so it doesn't come back by itself if the day does.
  task drop_lost_day {
    run while @only is some(day) and not focus.days.has(day)

    @only = none
  }

  <div class="stack">
    <header class="screen-title">
      <hgroup>
        <h2>"Pickup lists"</h2>
        <p>"Copy each family's list, and paste it into a message."</p>
      </hgroup>
      <select aria-label="Days to list" value={edit @only}>
        <option value="">"The whole week"</option>
        for day in focus.days { <option value={day.name}>{day.title}</option> }
      </select>
    </header>
    if plan.roster.families.is_empty() {
      <p class="empty">"Each family that you add gets a list here."</p>
    }
    <div class="cards">
      for id, family in plan.roster.families {
        <FamilyList id={id} name={family.name} only={@only}/>
      }
    </div>
  </div>
}

view FamilyList(id: FamilyId, name: Str, only: Day?) {
  live sheet = pickup_list.sheet(plan.pool, plan.flagged, id, only)

  action copy_list() {
    skip if running

    if await Clipboard.write(pickup_list.as_text(name, @sheet)) {
      toasts.show("Copied the {name} family's list.", kind: :success)
    } else {
      toasts.show(
        "This browser wouldn't copy it. Select the list and copy it by hand.",
        kind: :error,
      )
    }
  }

  <article class="panel family-card {colors.of_family(id)}" aria-label={name}>
    <header>
      <h3>{name}</h3>
      <button class="small" aria-label="Copy the {name} list" on.click={copy_list()}>
        <Icon name={icons.clipboard_copy}/>"Copy"
      </button>
    </header>
    <div class="sheet" tabindex="0">
      if @sheet.no_rides is some(line) { <p class="muted">{line}</p> }
      for section in @sheet.sections {
        <h4>{section.title}</h4>
        <ul>
          for i, entry in section.entries key i { <Line entry={entry}/> }
        </ul>
      }
    </div>
  </article>
}

view Line(entry: Entry) {
  <li class.danger={entry.is_warning}>
    <span class="entry">{entry.text}</span>
    for i, detail in entry.details key i { <small class="muted">{detail}</small> }
  </li>
}
