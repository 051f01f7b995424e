// Each booster's week, stop by stop.
import ../focus
import ../plan
import ../rules/boosters
import ../rules/roster { Booster, BoosterId }
import ../rules/trail { Step }
import ../rules/wording
import ./colors

pub view BoosterTrails() {
  <div class="stack">
    <header class="screen-title">
      <hgroup>
        <h2>"Boosters"</h2>
        <p>"A booster can only leave from where it was last left. Tap a stop to change it."</p>
      </hgroup>
    </header>
    if plan.roster.boosters.is_empty() {
      <p class="empty">"There are no boosters yet. Add them under Families."</p>
    }
    <div class="cards trails">
      for id, booster in plan.roster.boosters { <Trail id={id} booster={booster}/> }
    </div>
  </div>
}

view Trail(id: BoosterId, booster: Booster) {
  live steps = boosters.steps(plan.pool, id)
  live end = trail.last_left(booster.starts_at, @steps)

  <article class="panel family-card {colors.of_family(booster.family)}" aria-label={booster.name}>
    <header><h3>{booster.name}</h3><span>{plan.roster.families[booster.family].name}</span></header>
    <ol>
      <li>"Starts the week {wording.at_spot(plan.roster, booster.starts_at)}"</li>
      for step in @steps key step.request.journey { <Stop step={step}/> }
      <li>
        <strong>"Ends the week {wording.at_spot(plan.roster, @end)}"</strong>
        if plan.roster.keeper(@end) != booster.family {
          " " <span class="badge warning">"Not with its owner"</span>
        }
      </li>
    </ol>
  </article>
}

view Stop(step: Step) {
  (leg, child) = (step.request.journey.leg, step.request.journey.child)
  driver = wording.driver_of(plan.pool, step.request.journey)
  rider = "{plan.roster.children[child].name} with {driver}"
  left = wording.at_spot(plan.roster, step.ends_at())

  <li class.broken={not step.is_carried()}>
    <button class="plain" on.click={focus.show_leg(leg, child)}>
      <small class="muted">"{leg.day.short} {wording.leaves(plan.roster, leg)}, {rider} "</small>
      match step.outcome {
        :at_hand => "Left {left}"
        :fetched => "Fetched first, and left {left}"
        :elsewhere => "Misses the ride, as it's {left}"
        :in_use => "Misses the ride, as another child is on it"
      }
    </button>
  </li>
}
