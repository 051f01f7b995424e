// One day's outings, each with its way there and its way back.
import icons { Icon }
import widgets/dialog
import widgets/menus
import widgets/tabs
import widgets/toasts
import ../focus
import ../forms/open_form
import ../plan
import ../rules/copying
import ../rules/filling
import ../rules/outings { Outing }
import ../rules/roster { ActivityId }
import ../rules/trips
import ../rules/verdicts
import ../rules/visits
import ../rules/week { Day }
import ../rules/wording
import ./ends_up { BoostersEndUp, ChildrenEndUp }
import ./flag_list { FlagList, FlagSummary }
import ./lane { Lane }
import ./whos_out { WhosOut, WhosOutButton }

const no_room_to_come_along = "A child has to come along in a car that's full."

pub view Board() {
  live todays = outings.on_day(plan.roster, focus.day)

  <div class="board">
    <div class="stack">
      <FlagSummary/>
      <tabs.Tabs
        id="days"
        class="days"
        aria-label="Days"
        items={focus.days}
        selected={focus.day}
        on.select={focus.show_day(value)}
      >
        view label(day) { <DayLabel day={day}/> }
      </tabs.Tabs>
      <tabs.Panel id="days" class="stack outings">
        <DayTools is_empty={@todays.is_empty()}/>
        <WhosOut/>
        if @todays.is_empty() { <p class="empty">"Nothing is on this {focus.day.title}."</p> }
        for outing in @todays key (outing.day, outing.id) { <OutingCard outing={outing}/> }
      </tabs.Panel>
    </div>
    <aside class="stack">
      <FlagList/>
      <ChildrenEndUp/>
      <BoostersEndUp/>
    </aside>
  </div>
}

view DayLabel(day: Day) {
  <span class="day-name">
    {day.short}
    if day.date(plan.pool.monday) is some(date) { <span class="date">" {date.day}"</span> }
  </span>
  match verdicts.verdict(plan.pool, plan.flagged, day) {
    :stranded(count) => <span class="verdict danger">"{count} stranded"</span>
    :to_fix(count) => <span class="verdict warning">"{count} to fix"</span>
    :to_plan(count) => <span class="verdict muted">"{count} to plan"</span>
    :all_set => <span class="verdict success">"All set"</span>
    :nothing_on => <span class="verdict muted">"Nothing on"</span>
  }
}

view DayTools(is_empty: Bool) {
  <div class="row">
    if not is_empty {
      <span class="muted">"Tap a child, and then a free seat."</span>
    }
    <div class="row end day-tools">
      <WhosOutButton/>
      if not filling.legs_to_cover(plan.pool, focus.day).is_empty() {
        <button on.click={find_cover()}><Icon name={icons.life_buoy}/>"Find cover"</button>
      }
      if not is_empty {
        <CopyFrom/>
        <button
          class="primary"
          disabled={trips.count_waiting(plan.pool, focus.day) == 0}
          on.click={fill_day()}
        >
          <Icon name={icons.wand_sparkles}/>"Fill in {focus.day.title}"
        </button>
      }
    </div>
  </div>
}

view CopyFrom() {
  live days = copying.days_to_copy(plan.pool, focus.day)

  <menus.Menu popup_label="Days to copy" disabled={@days.is_empty()}>
    view label() { <Icon name={icons.calendar_plus}/>"Copy from…" }
    for day in @days {
      <menus.MenuItem on.click={copy_from(day)}>{day.title}</menus.MenuItem>
    }
  </menus.Menu>
}

fn copy_from(day: Day) {
  focus.put_down()
  plan.copy_day(day, focus.day)
}

fn fill_day() {
  focus.settle(:fill_day(focus.day))
  short = filling.shortfall(plan.pool, outings.legs(plan.roster, focus.day))
  if short.seats > 0 {
    seats = short.seats.with_noun("seat", "seats")
    toasts.show("The free drivers ran out, with {seats} still to find.")
  }

  if short.lacks_room_to_come_along { toasts.show(no_room_to_come_along) }
}

fn find_cover() {
  legs = filling.legs_to_cover(plan.pool, focus.day)
  if not plan.apply(:find_cover(focus.day)) { return }
  focus.put_down()
  short = filling.shortfall(plan.pool, legs)
  driving = legs.map(leg => wording.now_driving(plan.pool, leg)).join(" ")
  seats = if short.seats == 0 {
    "No seats are"
  } else {
    short.seats.with_noun("seat is", "seats are")
  }

  toasts.show(
    "{driving} {seats} still to find.",
    kind: if short.seats > 0 or short.lacks_room_to_come_along { :warning } else { :success },
    duration: 10s,
  )

  if short.lacks_room_to_come_along { toasts.show(no_room_to_come_along) }
}

view OutingCard(outing: Outing) {
  live is_off = visits.is_called_off(plan.pool, outing)
  live has_children = not outing.activity.children.is_empty()

  <section class="outing panel">
    <header>
      <h2>{outing.activity.name}</h2>
      <span class="muted"><Icon name={icons.map_pin}/>{outing.activity.place}</span>
      <span class="muted"><Icon name={icons.clock}/>{outing.activity.span.text()}</span>
      <div class="row">
        <button
          class="ghost small"
          aria-label="Change this day for {outing.activity.name}"
          on.click={change_day(outing)}
        >
          "Change this day"
        </button>
        if @is_off {
          <button class="small" on.click={focus.settle(:put_back_on(outing.day, outing.id))}>
            "Put it back on"
          </button>
        } else if @has_children {
          <button
            class="ghost small"
            aria-label="Call off {outing.activity.name}"
            on.click={call_off(outing)}
          >
            "Call off"
          </button>
        }
      </div>
    </header>
    <ChangedNote day={outing.day} id={outing.id}/>
    if @is_off {
      <p class="muted">"Nobody is going this {outing.day.title}."</p>
    } else if not @has_children {
      <p class="muted">"Nobody goes yet. Add its children under Activities."</p>
    } else {
      <div class="lanes">
        <Lane leg={outing.leg(:there)}/>
        <Lane leg={outing.leg(:back)}/>
      </div>
    }
  </section>
}

fn change_day(outing: Outing) {
  focus.put_down()
  open_form.open(:one_day(outing.day, outing.id, outing.activity.time_and_place(outing.day)))
}

view ChangedNote(day: Day, id: ActivityId) {
  usual = plan.roster.activities.get(id) else return

  if not usual.changed_days.has(day) { return }

  <div class="changed">
    <p>
      <strong>"Changed this {day.title}."</strong>
      " Usually {usual.span.text()} at {usual.place}, {usual.drive} min each way."
    </p>
    <button
      class="small"
      aria-label="Back to usual for {usual.name}"
      on.click={plan.back_to_usual(day, id)}
    >
      "Back to usual"
    </button>
  </div>
}

action call_off(outing: Outing) {
  skip if running

  question = "Call off {outing.activity.name} this {outing.day.title}?"
  detail = "Nobody goes, and its rides there and back are removed."
  if await dialog.confirm(question, detail: detail, accept: "Call it off") {
    focus.settle(:call_off(outing.day, outing.id))
  }
}
