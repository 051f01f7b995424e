// Each family has a color, which its children, drivers and cars wear everywhere.
import ../plan
import ../rules/roster { ChildId, DriverId, FamilyId }

pub fn of_family(id: FamilyId) -> HtmlName { "family-{plan.roster.families.get(id)?.hue else 0}" }

pub fn of_child(id: ChildId) -> HtmlName { of_family(plan.roster.children[id].family) }

pub fn of_driver(id: DriverId) -> HtmlName { of_family(plan.roster.drivers[id].family) }
