// Finds the cheapest way to share out a row of symbols among some choices, when each switch from
// one choice to another has a penalty. This is Viterbi's algorithm. Since a penalty doesn't depend
// on the choices, it only has to remember one leg for each symbol.

part proofs/route

import ./smoothing { Cost }

// The symbols in start..end go to one choice.
pub data Leg { start: Size, end: Size, choice: Size }

// A route up to some point: where its last leg starts, that leg's choice, and the whole price.
data Ending { start: Size, choice: Size, price: Int }

// `costs[choice][at]` is one choice's cost for one symbol. `penalties[at]` is charged for a switch
// just before the symbol at that index.
pub fn cheapest_route(costs: [List<Cost>], penalties: [Size]) -> List<Leg> {
  require not costs.is_empty() and costs.all(list => list.size == penalties.size)

  claim is_cheapest(result, costs, penalties)
  claim every at in 1..result.size {
    is_worth_switching(result[at - 1], result[at], costs, penalties)
  }

  endings = best_endings(costs, penalties)
  legs = trace_back(endings, costs, penalties)
  prove every other: List<Leg> {
    if is_route(other, costs.size, 0, penalties.size) {
      endings[penalties.size].price <= price(other, costs, penalties)
    }
  } by {
    no_route_is_cheaper(other, penalties.size, endings, costs, penalties)
  }

  prove every at in 1..legs.size {
    is_worth_switching(legs[at - 1], legs[at], costs, penalties)
  } by {
    each_switch_pays(legs, at, costs, penalties)
  }

  legs
}

// For each number of symbols, how the cheapest route through that many ends.
fn best_endings(costs: [List<Cost>], penalties: [Size]) -> List<Ending> {
  proved require not costs.is_empty() and costs.all(list => list.size == penalties.size)

  claim result.size == penalties.size + 1
  claim are_reached(result, costs, penalties) and are_unbeaten(result, costs, penalties)

  // Each runner is the cheapest route so far that ends in its choice.
  var runners = List.filled_by(costs.size, choice => Ending { start: 0, choice, price: 0 })
  var endings: List<Ending> = [runners[0]]
  for at, penalty in penalties {
    // Some route has each ending's price, and no leg can improve on one.
    invariant are_reached(endings, costs, penalties) and are_unbeaten(endings, costs, penalties)

    // This is the heart of the proof: no route that ends in a runner's choice can beat that runner.
    invariant every choice, runner in runners {
      is_best_runner(runner, choice, at, endings, costs, penalties)
    }

    spec before = runners
    advance(edit runners, costs, at, endings[at].price + penalty)
    prove every choice, runner in runners {
      is_best_runner(runner, choice, at + 1, endings, costs, penalties)
    } by {
      runner_stays_best(before[choice], runner, choice, at, endings, costs, penalties)
    }

    endings.push(runners.min_by(runner => runner.price) else panic("there is a choice"))
  }

  endings
}

// Takes each runner past one symbol. It first starts afresh from the leader, if that's cheaper.
fn advance(edit runners: [Ending], costs: [List<Cost>], at: Size, switch_price: Int) {
  proved require runners.size == costs.size and costs.all(list => at < list.size)

  claim every choice, runner in runners {
    is_advanced((old runners)[choice], runner, at, switch_price, costs[choice][at])
  }

  for choice, edit runner in runners {
    if switch_price < runner.price {
      runner.start = at
      runner.price = switch_price
    }

    runner.price += costs[choice][at]
  }
}

fn trace_back(endings: [Ending], costs: [List<Cost>], penalties: [Size]) -> List<Leg> {
  proved require endings.size == penalties.size + 1 and are_reached(endings, costs, penalties)

  claim is_route(result, costs.size, 0, penalties.size)
  claim price(result, costs, penalties) == endings[penalties.size].price

  var legs = List<Leg>(), end = penalties.size
  while end > 0 {
    invariant is_route(legs.reversed(), costs.size, end, penalties.size)
    invariant price(legs, costs, penalties) == endings[penalties.size].price - endings[end].price
    decreases end

    ending = endings[end]
    legs.push(Leg { start: ending.start, end, choice: ending.choice })
    end = ending.start
  }

  legs.reverse()
  legs
}

// The legs are a route through all the symbols, and no other has a lower price.
pub spec fn is_cheapest(legs: [Leg], costs: [List<Cost>], penalties: [Size]) -> Bool {
  is_route(legs, costs.size, 0, penalties.size) and every other: List<Leg> {
    if is_route(other, costs.size, 0, penalties.size) {
      price(legs, costs, penalties) <= price(other, costs, penalties)
    }
  }
}

// Each of two legs in a row would cost at least the penalty more under the other's choice.
pub spec fn is_worth_switching(
  left: Leg,
  right: Leg,
  costs: [List<Cost>],
  penalties: [Size],
) -> Bool {
  left.choice < costs.size
    and right.choice < costs.size
    and left.end == right.start
    and right.start < penalties.size
    and pays(
      costs[left.choice],
      costs[right.choice],
      left.start,
      right.start,
      right.end,
      penalties[right.start],
    )
}

// `before` is cheaper than `after` in start..at, and `after` is the cheaper in at..end, each by at
// least the penalty.
pub spec fn pays(
  before: [Cost],
  after: [Cost],
  start: Int,
  at: Int,
  end: Int,
  penalty: Int,
) -> Bool {
  0 <= start < at < end <= min(before.size, after.size)
    and after[start..at].sum() - before[start..at].sum() >= penalty
    and before[at..end].sum() - after[at..end].sum() >= penalty
}

// The legs lead from start to end, one after another, and none is empty.
pub spec fn is_route(legs: [Leg], choices: Int, start: Int, end: Int) -> Bool {
  if legs.is_empty() { return start == end }
  legs[0].start == start
    and legs[legs.size - 1].end == end
    and (every leg in legs { start <= leg.start < leg.end <= end and leg.choice < choices })
    and every at in 1..legs.size { legs[at - 1].end == legs[at].start }
}

// What the symbols cost under their legs' choices, and a penalty for each leg but the first.
pub spec fn price(legs: [Leg], costs: [List<Cost>], penalties: [Size]) -> Int {
  legs.sum(leg => leg_price(leg.start, leg.end, leg.choice, costs, penalties))
}

spec fn leg_price(
  start: Int,
  end: Int,
  choice: Int,
  costs: [List<Cost>],
  penalties: [Size],
) -> Int {
  opaque
  if not (0 <= choice < costs.size
      and 0 <= start < end <= min(penalties.size, costs[choice].size)) {
    return 0
  }

  costs[choice][start..end].sum() + if start == 0 { 0 } else { penalties[start] }
}
