import ../rules/entries { Record }
import ../rules/roster { DriveCount, Driver, DriverId, FamilyId, FreeTime }
import ../rules/week { Span }
import ./entry_form { EntryForm, Filled }
import ./when_fields { When, WhenFields }

const default_free_time = FreeTime {
  days: week.school_days,
  span: Span { from: 7 * 60, to: 19 * 60 },
}

pub fn blank(family: FamilyId) -> Driver {
  Driver { name: "", family, free_times: [default_free_time] }
}

pub view DriverForm(id: DriverId?, driver: Driver, on.close) {
  var name = copy driver.name
  var earlier_drives: DriveCount? = driver.earlier_drives
  var times = driver.free_times.map(free => When(free.days, free.span))

  fn filled() -> Filled {
    if @times.any(when => when.days.is_empty()) {
      return :unfinished("Choose a day for each free time.")
    }

    free_times =
      @times.filter_map(when => when.span().map(span => FreeTime { days: when.days, span }))
    if free_times.size < @times.size {
      return :unfinished("Each free time has to end after it starts.")
    }

    :ready(:driver(id, Driver {
      ..driver,
      name: @name.trim(),
      free_times,
      earlier_drives: @earlier_drives else 0,
    }))
  }

  <EntryForm
    noun="driver"
    filled={filled()}
    existing={id.map(it => Record.driver(it))}
    on.close={on.close()}
  >
    <label>"Name" <input autofocus maxlength="30" value={edit @name}/></label>
    for i, _ in @times key i {
      <div class="stack free-time" role="group" aria-label="Free time {i + 1}">
        <div class="row">
          <strong>"Free to drive"</strong>
          <button
            type="button"
            class="ghost small end"
            aria-label="Delete free time {i + 1}"
            on.click={@times.remove(i)}
          >
            "Delete"
          </button>
        </div>
        <WhenFields when={edit @times[i]}/>
      </div>
    }
    <button
      type="button"
      on.click={@times.push(When(default_free_time.days, default_free_time.span))}
    >
      "Add a free time"
    </button>
    <label>
      "Drives before this week"
      <input inputmode="numeric" maxlength="6" value={edit @earlier_drives}/>
    </label>
  </EntryForm>
}
