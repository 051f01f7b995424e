// The whole week's flags. They show beside every day, so none is lost by looking at another.
import icons { Icon }
import ../focus
import ../plan
import ../rules/flags { Kind }
import ../rules/wording

pub view FlagList() {
  <section class="panel stack flags" aria-label="Flags">
    <h2>"Needs attention"</h2>
    if plan.flagged.is_empty() {
      <p class="all-clear">
        <Icon name={icons.circle_check}/>"Nobody is stranded, and no booster is missing."
      </p>
    }
    for i, flag in plan.flagged key i {
      <button class="plain flag {flag.kind.name}" on.click={focus.show_flag(flag)}>
        <FlagIcon kind={flag.kind}/>
        <span>
          <span class="what">{flag.text}</span>
          <small>
            "{flag.leg.day.short} {wording.leaves(plan.roster, flag.leg)}, {wording.heading(plan.roster, flag.leg)}"
          </small>
        </span>
      </button>
    }
  </section>
}

view FlagIcon(kind: Kind) {
  match kind {
    :stranded | :left_alone => <Icon name={icons.triangle_alert}/>
    :no_booster => <Icon name={icons.armchair}/>
    :driver_clash => <Icon name={icons.clock}/>
  }
}
