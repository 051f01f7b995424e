// What a flag is. Each kind has a file in this folder, with its rule and its words.
import ../pool { Journey, Leg, Pool, RideId }
import ../roster { ChildId, DriverId }

// The gravest comes first.
pub type Kind =
  | stranded
  | left_alone
  | empty_house
  | no_booster
  | no_driver_or_car
  | parent_driving
  | parent_elsewhere
  | leaves_early
  | two_cars
  | empty_car

pub data Flag {
  kind: Kind,
  leg: Leg,
  children: List<ChildId>,
  driver: DriverId? = none,
  text: Text,
}

pub spec fn is_flagged(flags: [Flag], kind: Kind, journey: Journey) -> Bool {
  any flag in flags {
    flag.kind == kind and flag.leg == journey.leg and flag.children.has(journey.child)
  }
}

pub fn about_ride(pool: Pool, id: RideId, kind: Kind, children: [ChildId], text: Str) -> Flag {
  Flag { kind, leg: pool.rides[id].leg, children, driver: pool.rides[id].driver, text }
}
