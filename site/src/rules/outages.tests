import ./changes { Change }
import ./fixture {
  after, amy, ann, art, ash, baby, back, ben, bob, cal, cat, coupe, edited, hours, journey, school,
  small_pool, there, van,
}
import ./flags
import ./next_week { Choices }
import ./pool { Refusal, RideId }
import ./roster { Car, CarId }
import ./turns
import ./week { Span, all_day }

// It's on the road from 8:15 to 8:30.
const to_school = there(:monday, school)

fn out(who: DriverOrCar, span: Span = all_day) -> Change {
  :mark_out(Outage { day: :monday, who }, span)
}

fn flag_texts(pool: Pool) -> List<Text> {
  flags.of_week(pool).filter(flag => flag.kind != :stranded).map(flag => flag.text)
}

test "a driver or a car that's out for even the first or last minute of a ride isn't proposed" {
  who = each(DriverOrCar.driver(bob), DriverOrCar.car(coupe))
  for span in [all_day, hours(700, 815), hours(820, 821), hours(830, 900)] {
    pool = after([out(who, span: span)])
    expect turns.propose(pool, to_school) == cat
    expect changes.apply(pool, :add_driver(to_school, bob)) fails Refusal.cannot_drive
    expect turns.propose(pool, there(:tuesday, school)) == bob
  }

  for span in [hours(700, 814), hours(831, 900)] {
    expect turns.propose(after([out(who, span: span)]), to_school) == bob
  }
}

test "a family's other car is taken, and a ride can't be moved to the one that's out" {
  mini = CarId(4)
  var pool = after([out(:car(van))])
  pool = edited(pool, people => people.cars[mini] = Car { name: "mini", family: ash, seats: 2 })
  pool = changes.apply(pool, :add_driver(to_school, ann))
  expect pool.rides[RideId(1)].car == mini
  expect changes.apply(pool, :swap_car(RideId(1), van)) fails Refusal.cannot_drive
}

test "a ride can't be handed to a driver who's out" {
  pool = after([:add_driver(to_school, ann), out(:driver(art))])
  expect changes.apply(pool, :swap_driver(RideId(1), art)) fails Refusal.cannot_drive
}

test "filling in a day puts nobody in the free seats of a ride that can't go" {
  pool =
    after([:add_driver(to_school, ann), out(each(:driver(ann), :car(van))), :fill_day(:monday)])
  expect pool.riders(RideId(1)) == [amy]
  expect [ben, cal].all(child => pool.ways.has(journey(child, to_school)))
}

test "no driver is added for a child who could only come along on a ride that can't go" {
  pool = after([
    :add_driver(to_school, cat),
    :start_over(journey(baby, to_school)),
    :add_driver(to_school, bob),
    out(:driver(cat)),
    :fill_day(:monday),
  ])
  expect pool.rides_on(to_school).size == 2 and not pool.ways.has(journey(baby, to_school))
}

test "a planned ride has one flag, for its driver before its car, and being out comes first" {
  busy = edited(after([:add_driver(to_school, bob)]), people => people.drivers[bob].free_times = [])
  expect flag_texts(busy) == ["Bob isn't free to drive then."]
  no_car = changes.apply(busy, out(:car(coupe)))
  expect flag_texts(no_car) == ["The Birch coupe is out then."]
  expect flag_texts(changes.apply(no_car, out(:driver(bob))))
    == ["Bob is out then, and can't drive."]
}

test "a driver who's both out and on a pool ride counts once" {
  leg = back(:monday, school)
  pool = after([:add_driver(leg, ann), :own_parent(journey(amy, leg)), out(:driver(ann))])
  expect flag_texts(pool) == ["Ann is out then, and can't drive."]
  expect flag_texts(changes.apply(pool, out(:driver(art))))
    .has("Amy is down to go with their own parent, who is needed somewhere else then.")
}

test "being out leaves the house empty, but a car that's out stops no own trip" {
  leg = back(:monday, school)
  pool = after([
    :add_driver(leg, ann),
    :seat(journey(cal, leg), RideId(1)),
    :own_parent(journey(ben, leg)),
    out(:driver(cat)),
    out(:car(coupe)),
  ])
  expect flag_texts(edited(pool, people => people.children[cal].comes_with = cat))
    == ["Cal gets home at 3:15 pm, while Cat is out."]
}

test "each is out once a day, until that's taken back or they leave the pool" {
  outage = Outage { day: :monday, who: :driver(bob) }
  pool = after([out(:driver(bob)), out(:driver(bob), span: hours(900, 1000))])
  expect pool.outages == Map.of_pairs([(outage, hours(900, 1000))])
  expect changes.apply(pool, :back_in(outage)) == small_pool()

  without = edited(pool, people => people.remove_driver(bob))
  expect without.outages.is_empty()
  expect changes.apply(without, out(:driver(bob))) fails Refusal.gone
}

test "a ride that can't go doesn't stop the next week, in which nobody is out" {
  pool = after([:fill_day(:monday), out(:driver(bob)), out(:car(van))])
  monday = pool.monday.plus_days(7) else panic("there's a next week")
  next = next_week.begin(pool, Choices { monday, repeats_rides: true, returns_boosters: false })
  expect not flag_texts(pool).is_empty() and flag_texts(next).is_empty()
  expect next.outages.is_empty() and next.rides == pool.rides
}
