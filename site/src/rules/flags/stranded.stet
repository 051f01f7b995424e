// Flags the children who are taken somewhere and have no way on from it. visits.stet finds them.
import ../pool { Journey, Pool }
import ../visits { Stranding }
import ../week { Day }
import ../wording
import ./flag { Flag, is_flagged }

pub spec fn is_due(pool: Pool, journey: Journey) -> Bool { visits.is_uncollected(pool, journey) }

// Nobody is called stranded who isn't.
pub spec fn is_deserved(pool: Pool, flag: Flag) -> Bool {
  flag.kind != :stranded
    or every child in flag.children { is_due(pool, Journey { leg: flag.leg, child }) }
}

// Children who are stuck at one place, for want of the same leg, share a flag.
pub fn on_day(pool: Pool, day: Day) -> List<Flag> {
  claim every journey: Journey {
    if journey.leg.day == day and is_due(pool, journey) { is_flagged(result, :stranded, journey) }
  }

  claim every flag in result { is_deserved(pool, flag) }

  stuck = visits.strandings(pool, day)
  together = stuck.group_by(it => (it.visit.way_out, it.visit.place))
  found = together.map((_, group) => flag_for(pool, group))
  prove every one in stuck {
    is_flagged(found, :stranded, Journey { leg: one.visit.way_out, child: one.child })
  } by {
    spec group = together[(one.visit.way_out, one.visit.place)]
    prove group.has(one)

    // Each child is in one group, and each group has a flag.
    prove found.has(flag_for(pool, group))
  }

  found
}

fn flag_for(pool: Pool, group: [Stranding]) -> Flag {
  claim result.kind == :stranded and result.leg == group[0].visit.way_out
  claim result.children == group.map(it => it.child)

  visit = group[0].visit
  children = group.map(it => it.child)
  who = "{wording.children(pool.roster, children)} {if children.size == 1 { "is" } else { "are" }}"
  missing = match visit.way_out.direction {
    :back => "no way home"
    :there => "no ride on {wording.heading(pool.roster, visit.way_out)}"
  }

  Flag {
    kind: :stranded,
    leg: visit.way_out,
    children,
    text: "{who} left at {visit.place} with {missing}.",
  }
}
