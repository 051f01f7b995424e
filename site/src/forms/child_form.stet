import ../plan
import ../rules/entries { Record }
import ../rules/roster { Child, ChildId }
import ./entry_form { EntryForm }

pub view ChildForm(id: ChildId?, child: Child, on.close) {
  var draft = copy child
  live trimmed = Child { ..@draft, name: @draft.name.trim() }

  <EntryForm
    noun="child"
    filled={:ready(:child(id, @trimmed))}
    existing={id.map(it => Record.child(it))}
    on.close={on.close()}
  >
    <label>"Name" <input autofocus maxlength="30" value={edit @draft.name}/></label>
    <label><input type="checkbox" checked={edit @draft.needs_booster}/>"Needs a booster"</label>
    <label>
      "Comes along with"
      <select value={edit @draft.comes_with}>
        <option value="">"Nobody"</option>
        for driver in plan.roster.drivers_of(child.family) {
          <option value="{Int(driver)}">{plan.roster.drivers[driver].name}</option>
        }
      </select>
    </label>
    <small class="muted">
      "A child who can't be left at home takes a seat whenever that parent drives."
    </small>
  </EntryForm>
}
