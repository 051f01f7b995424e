import ../plan
import ../rules/entries { Record }
import ../rules/roster { Family, FamilyId, Hue, hue_count }
import ./entry_form { EntryForm }

const hue_names = ["Blue", "Green", "Orange", "Purple", "Teal", "Gold", "Pink", "Indigo"]

pub view FamilyForm(id: FamilyId?, family: Family, on.close) {
  var draft = copy family
  live trimmed = Family {
    ..@draft,
    name: @draft.name.trim(),
    address: @draft.address.trim(),
    phone: @draft.phone.trim(),
  }

  <EntryForm
    noun="family"
    filled={:ready(:family(id, @trimmed))}
    existing={id.map(it => Record.family(it))}
    on.close={on.close()}
  >
    <label>"Family name" <input autofocus maxlength="30" value={edit @draft.name}/></label>
    <label>"Address" <input maxlength="100" value={edit @draft.address}/></label>
    <label>"Phone" <input type="tel" maxlength="30" value={edit @draft.phone}/></label>
    <small class="muted">"Both are optional. They go on the other families' pickup lists."</small>
    <div class="row" role="group" aria-label="Color">
      for hue in 0..hue_count {
        <button
          type="button"
          class="plain swatch family-{hue}"
          aria-label={hue_names[hue]}
          aria-pressed={@draft.hue == hue}
          on.click={@draft.hue = hue}
        ></button>
      }
    </div>
  </EntryForm>
}

// A new family gets the color that's least used.
pub fn blank() -> Family {
  hues = List<Hue>.filled_by(hue_count, hue => hue)
  Family {
    name: "",
    hue: hues.min_by(hue => plan.roster.families.count((_, it) => it.hue == hue)) else 0,
  }
}
