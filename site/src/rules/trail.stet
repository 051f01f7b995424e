// Follows one booster through the week. This file keeps the rule that a booster can only leave from
// where it was last left.
import ./pool { Journey }
import ./roster { Spot }

// A seat that's counting on the booster. Its times are minutes from the start of the week.
pub data Request {
  journey: Journey,
  leaves: Int,
  arrives: Int,
  on_the_way: List<Spot>,
  fetched_from: Spot?,
  left_at: Spot,
}

pub type Outcome = at_hand | fetched | elsewhere | in_use
pub data Step { request: Request, found_at: Spot, outcome: Outcome }

pub fn Step.is_carried(self) -> Bool { @outcome is :at_hand | :fetched }

pub fn Step.ends_at(self) -> Spot {
  // A booster that wasn't taken doesn't move.
  claim result == if @outcome is :elsewhere | :in_use { @found_at } else { @request.left_at }

  if @is_carried() { @request.left_at } else { @found_at }
}

pub fn last_left(start: Spot, steps: [Step]) -> Spot { steps.last()?.ends_at() else start }

spec fn can_reach(request: Request, spot: Spot) -> Bool {
  request.on_the_way.has(spot) or request.fetched_from == spot
}

// Each ride finds it where the one before left it.
pub spec fn is_unbroken(start: Spot, steps: [Step]) -> Bool {
  every i in 0..steps.size {
    steps[i].found_at == if i == 0 { start } else { steps[i - 1].ends_at() }
  }
}

// It goes on a ride just when that ride can reach it, and it has finished its earlier rides. So
// it's never under two children at once.
pub spec fn goes_when_it_can(steps: [Step]) -> Bool {
  every i in 0..steps.size {
    steps[i].is_carried()
      == (can_reach(steps[i].request, steps[i].found_at) and every j in 0..i {
        if steps[j].is_carried() { steps[j].request.arrives <= steps[i].request.leaves }
      })
  }
}

// Takes the requests in the order in which they leave.
pub fn follow(start: Spot, requests: [Request]) -> List<Step> {
  claim result.map(step => step.request) == requests
  claim is_unbroken(start, result)
  claim goes_when_it_can(result)

  var steps = List<Step>()
  for request in requests {
    found_at = last_left(start, steps)
    is_in_use = steps.any(step => step.is_carried() and step.request.arrives > request.leaves)
    steps.push(Step { request, found_at, outcome: outcome_of(request, found_at, is_in_use) })
  }

  steps
}

fn outcome_of(request: Request, found_at: Spot, is_in_use: Bool) -> Outcome {
  if is_in_use { return :in_use }
  if request.on_the_way.has(found_at) { return :at_hand }
  if request.fetched_from == found_at { :fetched } else { :elsewhere }
}
