// The whole week's flags. They show beside every day, so none is lost by looking at another.
import icons { Icon }
import ../focus
import ../plan
import ../rules/flags/flag { Flag }
import ../rules/wording

pub view FlagList() {
  <section id="flags" class="panel stack flags" aria-label="Flags">
    <h2>"Needs attention"</h2>
    if plan.flagged.is_empty() {
      <p class="all-clear">
        <Icon name={icons.circle_check}/>"Nobody is stranded, and no seat is missing its booster."
      </p>
    }
    for i, flag in plan.flagged key i {
      <button class="plain flag {flag.kind.name}" on.click={focus.show_flag(flag)}>
        <FlagIcon flag={flag}/>
        <span>
          <span class="what">{flag.text}</span>
          <small>
            "{flag.leg.day.short} {wording.leaves(plan.roster, flag.leg)}, {wording.heading(plan.roster, flag.leg)}"
          </small>
        </span>
      </button>
    }
  </section>
}

// On a narrow screen the list is below the rides, and this leads to it. It's always one line high,
// so the cars don't move as flags come and go.
pub view FlagSummary() {
  if plan.flagged.first() is some(gravest) {
    <button class="plain summary {gravest.kind.name}" on.click={Window.scroll_to("flags")}>
      <FlagIcon flag={gravest}/>
      <span><strong>"{plan.flagged.size.with_noun("flag", "flags")}: "</strong>{gravest.text}</span>
    </button>
  } else {
    <p class="summary all-clear"><Icon name={icons.circle_check}/>"No flags this week."</p>
  }
}

view FlagIcon(flag: Flag) {
  match flag.kind {
    :stranded | :left_alone | :empty_house => <Icon name={icons.triangle_alert}/>
    :no_booster => <Icon name={icons.armchair}/>
    :empty_car => <Icon name={icons.car}/>
    :no_driver_or_car | :parent_driving | :parent_elsewhere | :leaves_early | :two_cars => <Icon
      name={icons.clock}
    />
  }
}
