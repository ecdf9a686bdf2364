// Why the route is the cheapest: some route has each ending's price, and no leg can improve on one.

part of route

spec fn are_reached(endings: [Ending], costs: [List<Cost>], penalties: [Size]) -> Bool {
  endings.size >= 1 and endings[0].price == 0 and every end in 1..endings.size {
    endings[end].start < end
      and endings[end].choice < costs.size
      and endings[end].price
        == endings[endings[end].start].price
          + leg_price(endings[end].start, end, endings[end].choice, costs, penalties)
  }
}

spec fn are_unbeaten(endings: [Ending], costs: [List<Cost>], penalties: [Size]) -> Bool {
  every end in 1..endings.size {
    every start in 0..end {
      every choice in 0..costs.size {
        endings[end].price <= endings[start].price + leg_price(start, end, choice, costs, penalties)
      }
    }
  }
}

// No route through `end` symbols that ends in this choice is cheaper than the runner.
spec fn is_best_runner(
  runner: Ending,
  choice: Int,
  end: Int,
  endings: [Ending],
  costs: [List<Cost>],
  penalties: [Size],
) -> Bool {
  runner.choice == choice
    and end <= endings.size
    and runner.start < endings.size
    and (runner.start < end or runner.start == 0)
    and runner.price
      == endings[runner.start].price + leg_price(runner.start, end, choice, costs, penalties)
    and every start in 0..end {
      runner.price <= endings[start].price + leg_price(start, end, choice, costs, penalties)
    }
}

spec fn is_advanced(before: Ending, after: Ending, at: Int, switch_price: Int, cost: Int) -> Bool {
  after.choice == before.choice
    and after.price == min(before.price, switch_price) + cost
    and after.start == if switch_price < before.price { at } else { before.start }
}

proof fn runner_stays_best(
  before: Ending,
  after: Ending,
  choice: Int,
  at: Int,
  endings: [Ending],
  costs: [List<Cost>],
  penalties: [Size],
) {
  require 0 <= choice < costs.size and costs[choice].size == penalties.size
  require 0 <= at < penalties.size and endings.size == at + 1
  require is_best_runner(before, choice, at, endings, costs, penalties)
  require is_advanced(before, after, at, endings[at].price + penalties[at], costs[choice][at])

  claim is_best_runner(after, choice, at + 1, endings, costs, penalties)
}

proof fn no_route_is_cheaper(
  legs: [Leg],
  end: Int,
  endings: [Ending],
  costs: [List<Cost>],
  penalties: [Size],
) {
  require 0 <= end < endings.size
    and endings[0].price == 0
    and are_unbeaten(endings, costs, penalties)
  require is_route(legs, costs.size, 0, end)

  claim endings[end].price <= price(legs, costs, penalties)

  if legs.last() is some(last) {
    earlier = legs[..legs.size - 1]
    no_route_is_cheaper(earlier, last.start, endings, costs, penalties)
  }
}

// If a switch didn't pay, its two legs would be cheaper as one.
proof fn each_switch_pays(legs: [Leg], at: Int, costs: [List<Cost>], penalties: [Size]) {
  require is_cheapest(legs, costs, penalties) and 1 <= at < legs.size
  require every list in costs { list.size == penalties.size }

  claim is_worth_switching(legs[at - 1], legs[at], costs, penalties)

  joining_saves_nothing(legs, at, legs[at - 1].choice, costs, penalties)
  joining_saves_nothing(legs, at, legs[at].choice, costs, penalties)
}

proof fn joining_saves_nothing(
  legs: [Leg],
  at: Int,
  choice: Size,
  costs: [List<Cost>],
  penalties: [Size],
) {
  require is_cheapest(legs, costs, penalties) and 1 <= at < legs.size and choice < costs.size

  spec left = legs[at - 1]
  spec right = legs[at]

  claim leg_price(left.start, right.end, choice, costs, penalties)
    >= leg_price(left.start, left.end, left.choice, costs, penalties)
      + leg_price(right.start, right.end, right.choice, costs, penalties)

  joined = legs.with_item_at(at - 1, Leg { start: left.start, end: right.end, choice }).without(at)

  // The joined legs still lead from the start to the end.
  prove is_route(joined, costs.size, 0, penalties.size)

  // The joined route is one of those that the cheapest was compared with.
  prove price(legs, costs, penalties) <= price(joined, costs, penalties)
}
