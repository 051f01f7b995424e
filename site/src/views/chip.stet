// A child on one leg, wherever they are in it.
import ../plan
import ../rules/pool { Journey }
import ./colors

pub view Chip(journey: Journey) {
  <span class="kid {colors.of_child(journey.child)}">
    {plan.roster.children[journey.child].name}
  </span>
}
