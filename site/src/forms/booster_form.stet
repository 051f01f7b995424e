import ../plan
import ../rules/entries { Record }
import ../rules/roster { Booster, BoosterId, Roster, Spot }
import ../rules/wording
import ./entry_form { EntryForm }

pub view BoosterForm(id: BoosterId?, booster: Booster, on.close) {
  var name = copy booster.name

  // The list is made once, so that a position in it keeps its meaning if another tab adds a car.
  var spots = spots_from(plan.roster, booster.starts_at)
  var chosen = 0
  live edited = Booster { ..booster, name: @name.trim(), starts_at: @spots[@chosen] }

  <EntryForm
    noun="booster"
    filled={:ready(:booster(id, @edited))}
    existing={id.map(it => Record.booster(it))}
    on.close={on.close()}
  >
    <label>
      "Name" <input autofocus maxlength="30" placeholder="Red booster" value={edit @name}/>
    </label>
    <label>
      "Starts this week"
      <select value={edit @chosen}>
        for i, spot in @spots key i {
          if plan.roster.has_spot(spot) {
            <option value="{i}">{wording.at_spot(plan.roster, spot)}</option>
          }
        }
      </select>
    </label>
    <small class="muted">"From there, the board follows it through each ride."</small>
  </EntryForm>
}

fn spots_from(people: Roster, first: Spot) -> List<Spot> {
  var spots: List<Spot> = [first]
  for family, _ in people.families { spots.push_unique(:home(family)) }
  for car, _ in people.cars { spots.push_unique(:car(car)) }
  for _, activity in people.activities { spots.push_unique(:place(activity.place)) }
  spots
}
