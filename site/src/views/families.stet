// The families, each with its drivers, cars, children and boosters.
import icons { Icon }
import ../forms/driver_form
import ../forms/family_form
import ../forms/open_form { open }
import ../plan
import ../rules/entries { Entry }
import ../rules/roster { Booster, Car, Child, ChildId, Driver, Family, FamilyId }
import ../rules/week
import ../rules/wording
import ./colors

pub view Families() {
  <div class="stack">
    <header class="screen-title">
      <hgroup>
        <h2>"Families"</h2>
        <p>"Who drives what, and when. Tap anything to change it."</p>
      </hgroup>
      <button class="primary" on.click={open(:family(none, family_form.blank()))}>
        <Icon name={icons.plus}/>"Add a family"
      </button>
    </header>
    if plan.roster.families.is_empty() {
      <p class="empty">"There are no families yet. Start with your own."</p>
    }
    <div class="cards">
      for id, family in plan.roster.families { <FamilyCard id={id} family={family}/> }
    </div>
  </div>
}

view FamilyCard(id: FamilyId, family: Family) {
  <article class="panel family-card {colors.of_family(id)}" aria-label={family.name}>
    <header>
      <div>
        <h3>{family.name}</h3>
        <small>{[family.address, family.phone].filter(it => not it.is_empty()).join(" · ")}</small>
      </div>
      <button
        class="small"
        aria-label="Edit the {family.name} family"
        on.click={open(:family(id, family))}
      >
        "Edit"
      </button>
    </header>
    <Members family={id}/>
    <footer>
      <Add noun="Driver" entry={:driver(none, driver_form.blank(id))}/>
      <Add noun="Car" entry={:car(none, Car { name: "", family: id, seats: 4 })}/>
      <Add noun="Child" entry={:child(none, Child { name: "", family: id })}/>
      <Add
        noun="Booster"
        entry={:booster(none, Booster { name: "", family: id, starts_at: :home(id) })}
      />
    </footer>
  </article>
}

view Members(family: FamilyId) {
  <ul>
    for id, driver in plan.roster.drivers.filter((_, it) => it.family == family) {
      <Member name={driver.name} note={driver_note(driver)} entry={:driver(id, driver)}>
        <Icon name={icons.key_round}/>
      </Member>
    }
    for id, car in plan.roster.cars.filter((_, it) => it.family == family) {
      <Member
        name={car.name}
        note="{wording.seats(plan.roster, id)} for children"
        entry={:car(id, car)}
      >
        <Icon name={icons.car}/>
      </Member>
    }
    for id, child in plan.roster.children.filter((_, it) => it.family == family) {
      <Member name={child.name} note={child_note(id, child)} entry={:child(id, child)}>
        <Icon name={icons.smile}/>
      </Member>
    }
    for id, booster in plan.roster.boosters.filter((_, it) => it.family == family) {
      note = "Starts the week {wording.at_spot(plan.roster, booster.starts_at)}"
      <Member name={booster.name} note={note} entry={:booster(id, booster)}>
        <Icon name={icons.armchair}/>
      </Member>
    }
  </ul>
}

view Member(name: Str, note: Str, entry: Entry, children: view()) {
  <li>
    <button class="plain member" on.click={open(entry)}>
      children()
      <span><strong>{name}</strong>" " <small class="muted">{note}</small></span>
    </button>
  </li>
}

view Add(noun: Str, entry: Entry) {
  <button class="small" aria-label="Add a {noun.lower_ascii()}" on.click={open(entry)}>
    <Icon name={icons.plus}/>{noun}
  </button>
}

fn driver_note(driver: Driver) -> Text {
  if driver.free_times.is_empty() { return "Never free to drive" }
  driver.free_times.map(free => "{week.days_text(free.days)} {free.span.text()}").join("\n")
}

fn child_note(id: ChildId, child: Child) -> Text {
  attends = plan.roster.activities.values().filter(it => it.children.has(id)).map(it => it.name)
  var notes: List<Text> = [if attends.is_empty() { "No activities" } else { attends.join(", ") }]
  if child.needs_booster { notes.push("needs a booster") }
  if child.comes_with is some(parent) {
    notes.push("comes along with {plan.roster.drivers[parent].name}")
  }

  notes.join(" · ")
}
