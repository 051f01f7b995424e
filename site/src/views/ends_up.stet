// Where each child and each booster is by the end of the day that's showing.
import icons { Icon }
import ../focus
import ../plan
import ../rules/boosters
import ../rules/roster { ChildId }
import ../rules/week
import ../rules/whereabouts
import ../rules/wording
import ./colors

pub view ChildrenEndUp() {
  (start, end) = whereabouts.hours_shown(plan.roster, focus.day) else return

  <section class="panel stack">
    <h2>"Where each child ends up"</h2>
    <div class="timeline">
      <div class="axis muted" aria-hidden="true">
        <span>{week.clock(start)}</span>
        <span>{week.clock(end % week.minutes_in_day)}</span>
      </div>
      for id, child in plan.roster.children {
        <span class="who">{child.name}</span>
        <Track child={id} start={start} end={end}/>
        match whereabouts.ending(plan.pool, plan.flagged, id, focus.day) {
          :home => <span class="ending success">"Home"</span>
          :stays_in => <span class="ending muted">"Home"</span>
          :to_fix => <span class="ending warning">"To fix"</span>
          :unplanned => <span class="ending muted">"To plan"</span>
          :stranded(place) => <strong class="ending danger">{place}</strong>
        }
      }
    </div>
  </section>
}

view Track(child: ChildId, start: Int, end: Int) {
  <svg
    class="track {colors.of_child(child)}"
    viewBox="{start} 0 {end - start} 10"
    preserveAspectRatio="none"
    aria-hidden="true"
  >
    for i, stretch in whereabouts.stretches(plan.pool, child, focus.day, end) key i {
      <rect
        class="{stretch.doing.name}"
        x={stretch.from}
        width={stretch.to - stretch.from}
        height="10"
      />
    }
  </svg>
}

pub view BoostersEndUp() {
  if plan.roster.boosters.is_empty() { return }
  <section class="panel stack">
    <h2>"Boosters on {focus.day.title} night"</h2>
    <ul class="tonight">
      for id, booster in plan.roster.boosters {
        spot = boosters.at_end_of(plan.pool, id, focus.day)
        <li class={colors.of_family(booster.family)}>
          <Icon name={icons.armchair}/>
          <span>
            "{booster.name} "
            <span
              class={if plan.roster.keeper(spot) == booster.family { "muted" } else { "warning" }}
            >
              {wording.at_spot(plan.roster, spot)}
            </span>
          </span>
        </li>
      }
    </ul>
  </section>
}
