// A child on one leg, wherever they are in it. Tapping picks them.
import icons { Icon }
import ../focus
import ../plan
import ../rules/flags/flag { Kind }
import ../rules/pool { Journey }
import ./colors

pub view Chip(journey: Journey) {
  live is_stuck = is_flagged(journey, :stranded) or is_flagged(journey, :left_alone)
  live lacks_booster = is_flagged(journey, :no_booster)

  child = plan.roster.children.get(journey.child) else return
  note = if @is_stuck { ", has no ride" } else if @lacks_booster { ", has no booster" } else { "" }

  <button
    class="plain kid {colors.of_family(child.family)}"
    class.stuck={@is_stuck}
    class.lacks-booster={@lacks_booster}
    aria-label="{child.name}{note}"
    aria-pressed={focus.picked == journey}
    on.click={focus.pick(journey)}
  >
    if @is_stuck { <Icon name={icons.triangle_alert}/> }
    {child.name}
    if child.needs_booster {
      <span class="booster-mark"><Icon name={icons.armchair}/></span>
    }
  </button>
}

fn is_flagged(journey: Journey, kind: Kind) -> Bool {
  plan.flagged.any(
    it => it.kind == kind and it.leg == journey.leg and it.children.has(journey.child)
  )
}
