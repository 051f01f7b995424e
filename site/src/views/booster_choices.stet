// Which booster a seated child has, where it's left afterward, and how to mend it if it's missing.
import icons { Icon }
import widgets/menus
import ../plan
import ../rules/boosters { Offer }
import ../rules/pool { Journey, Loan }
import ../rules/trail { Step }
import ../rules/wording

pub view BoosterChoices(journey: Journey) {
  live loan = plan.pool.ways.get(journey)?.loan()
  live step = boosters.step_for(plan.pool, journey)

  <div class="stack booster-choices">
    if plan.roster.boosters.is_empty() {
      <p class="warning">"The pool has no boosters yet. Add one under Families."</p>
    } else {
      <div class="row">
        <BoosterSelect journey={journey} loan={@loan}/>
        if @loan is some(loan) and plan.pool.ride_of(journey) is not none {
          <Afterward journey={journey} loan={loan}/>
        }
      </div>
    }
    if @loan is some(loan) and @step is some(step) { <Outcome loan={loan} step={step}/> }
  </div>
}

view BoosterSelect(journey: Journey, loan: Loan?) {
  <menus.Select class="booster-select" popup_label="Boosters">
    view label() {
      <Icon name={icons.armchair}/>
      if loan is some(lent) {
        {plan.roster.boosters[lent.booster].name}
      } else {
        "Choose a booster"
      }
    }
    for offer in boosters.offers(plan.pool, journey) key offer.loan.booster {
      is_chosen = loan?.booster == offer.loan.booster
      <menus.Option
        selected={is_chosen}
        on.click={if not is_chosen { plan.apply(:lend(journey, offer.loan)) }}
      >
        "{plan.roster.boosters[offer.loan.booster].name} "
        <small class="muted">{offer_text(offer)}</small>
      </menus.Option>
    }
    <menus.Option selected={loan is none} on.click={plan.apply(:lend(journey, none))}>
      "None yet"
    </menus.Option>
  </menus.Select>
}

fn offer_text(offer: Offer) -> Text {
  match offer.step.outcome {
    :in_use => "in use then"
    :elsewhere => wording.at_spot(plan.roster, offer.step.found_at)
    else => if offer.deprives_another { "at hand, but another seat needs it" } else { "at hand" }
  }
}

view Afterward(journey: Journey, loan: Loan) {
  <div class="segmented" role="group" aria-label="After the ride, the booster">
    for stays_in_car in [false, true] {
      <button
        aria-pressed={loan.stays_in_car == stays_in_car}
        on.click={plan.apply(:lend(journey, Loan { ..loan, stays_in_car }))}
      >
        if stays_in_car {
          "Stays in the car"
        } else {
          "Gets out with {plan.roster.children[journey.child].name}"
        }
      </button>
    }
  </div>
}

view Outcome(loan: Loan, step: Step) {
  journey = step.request.journey
  driver = wording.driver_of(plan.pool, journey)
  found = wording.at_spot(plan.roster, step.found_at)
  left = wording.at_spot(plan.roster, step.ends_at())

  match step.outcome {
    :at_hand => <p class="muted">"It starts {found}, and ends up {left}."</p>
    :fetched => <p class="muted">
      "It's {found}, and {driver} fetches it first. It ends up {left}."
    </p>
    :in_use => <p class="warning">"Another child is on it then."</p>
    :elsewhere => {
      <p class="warning">"It was left {found}, so it isn't on this ride."</p>
      <div class="row">
        if boosters.forgotten_on(plan.pool, journey) is some(earlier) {
          <button class="primary" on.click={take_out(earlier)}>
            "Take it out at the drop-off"
          </button>
        }
        <button on.click={plan.apply(:lend(journey, Loan { ..loan, fetched_from: step.found_at }))}>
          "{driver} fetches it first"
        </button>
      </div>
    }
  }
}

fn take_out(earlier: Journey) {
  loan = plan.pool.ways.get(earlier)?.loan() else return
  plan.apply(:lend(earlier, Loan { ..loan, stays_in_car: false }))
}
