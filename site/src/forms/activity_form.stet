import text_search
import widgets/combobox { Option }
import ../plan
import ../rules/entries { Invalid, Record }
import ../rules/roster { Activity, ActivityId, ChildId, DriveMinutes, TimeAndPlace }
import ../rules/week { Span }
import ./entry_form { EntryForm, Filled }
import ./when_fields { When, WhenFields }

pub const blank = Activity {
  name: "",
  place: "",
  days: [],
  span: Span { from: 16 * 60, to: 17 * 60 },
  drive: 15,
  children: [],
}

pub view ActivityForm(id: ActivityId?, activity: Activity, on.close) {
  var name = copy activity.name
  var place = copy activity.place
  var when = When(activity.days, activity.span)
  var minutes: DriveMinutes? = activity.drive
  var going = copy activity.children

  fn filled() -> Filled {
    held = time_and_place(@place, @when, @minutes) catch it { return :unfinished(it.reason) }
    children = @going.filter(child => plan.roster.children.has(child))
    :ready(:activity(id, Activity {
      name: @name.trim(),
      place: held.place,
      days: @when.days,
      span: held.span,
      drive: held.drive,
      children,
    }))
  }

  <EntryForm
    noun="activity"
    filled={filled()}
    existing={id.map(it => Record.activity(it))}
    on.close={on.close()}
  >
    <label>"Name" <input autofocus maxlength="30" placeholder="Soccer" value={edit @name}/></label>
    <PlaceField place={edit @place}/>
    <WhenFields when={edit @when}/>
    <DriveField minutes={edit @minutes}/>
    <ChildrenField going={edit @going}/>
  </EntryForm>
}

// What the fields for a place, a time and a drive add up to.
pub fn time_and_place(place: Str, when: When, minutes: DriveMinutes?) -> TimeAndPlace {
  span = when.span() else fail Invalid { reason: "It has to end after it starts." }
  drive = minutes else fail Invalid { reason: "Enter how long the drive takes." }
  if not roster.fits_in_day(span, drive) {
    fail Invalid { reason: "Neither drive can run past midnight." }
  }

  TimeAndPlace { place: place.trim(), span, drive }
}

pub view DriveField(edit minutes: DriveMinutes?) {
  <label>
    "Minutes each way, with pickups" <input inputmode="numeric" value={edit @minutes}/>
  </label>
}

pub view PlaceField(edit place: Text) {
  live known = roster.places_of(plan.roster.activities.values()).group_by(it => it).keys()

  <label>
    "Place"
    <combobox.Combobox
      maxlength="60"
      text={@place}
      options={@known.filter(it => text_search.contains(it, @place))}
      on.input={@place = value}
      on.pick={@place = value}
    >
      view row(option) { {option} }
    </combobox.Combobox>
  </label>
}

view ChildrenField(edit going: List<ChildId>) {
  var search = ""
  live everyone = plan.roster.children.keys()

  <div class="stack children-field">
    <div class="row">
      <label for="going">"Who goes"</label>
      <button type="button" class="ghost small end" on.click={@going = @everyone}>
        "Everyone"
      </button>
    </div>
    <combobox.MultiSelect
      id="going"
      chosen={options_for(@going)}
      options={options_for(@everyone).filter(option => text_search.contains(option.label, @search))}
      no_options="No such child. Add children under Families."
      on.search={@search = value}
      on.change={@going = value.filter_map(option => option.value.to_int().map(it => ChildId(it)))}
    />
  </div>
}

fn options_for(ids: [ChildId]) -> List<Option> {
  ids.filter_map(id => plan.roster.children.get(id)
    .map(child => Option { value: "{Int(id)}", label: child.name }))
}
