// A child on one leg, wherever they are in it. Tapping picks them.
import ../focus
import ../plan
import ../rules/pool { Journey }
import ./colors

pub view Chip(journey: Journey) {
  <button
    class="plain kid {colors.of_child(journey.child)}"
    aria-pressed={focus.picked == journey}
    on.click={focus.pick(journey)}
  >
    {plan.roster.children[journey.child].name}
  </button>
}
