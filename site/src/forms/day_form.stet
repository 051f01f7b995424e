// Another time or place for an activity, on one day.
import ../plan
import ../rules/roster { ActivityId, DriveMinutes, TimeAndPlace }
import ../rules/week { Day }
import ./activity_form { DriveField, PlaceField, time_and_place }
import ./entry_form { EntryForm, Filled }
import ./when_fields { TimeFields, When }

pub view DayForm(day: Day, id: ActivityId, held: TimeAndPlace, on.close) {
  var place = copy held.place
  var when = When([day], held.span)
  var minutes: DriveMinutes? = held.drive

  // The name is read once, since another tab may remove the activity.
  var name = plan.roster.activities[id].name

  fn filled() -> Filled {
    changed = time_and_place(@place, @when, @minutes) catch it { return :unfinished(it.reason) }
    :ready(:one_day(day, id, changed))
  }

  <EntryForm
    noun="day"
    heading="{@name} this {day.title}"
    filled={filled()}
    existing={none}
    on.close={on.close()}
  >
    <TimeFields when={edit @when}/>
    <PlaceField place={edit @place}/>
    <DriveField minutes={edit @minutes}/>
    <small class="muted">
      "This is for one day only. Other days and later weeks stay as usual."
    </small>
  </EntryForm>
}
