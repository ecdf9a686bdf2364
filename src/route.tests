fn route(costs: [List<Cost>], penalty: Size) -> List<(Int, Int, Int)> {
  legs = cheapest_route(costs, List.filled(costs[0].size, penalty))
  legs.map(leg => (Int(leg.start), Int(leg.end), Int(leg.choice)))
}

test "a detour is taken only if it saves more than its two penalties" {
  costs: List<List<Cost>> = [[0, 0, 5, 5, 0, 0], [9, 9, 0, 0, 9, 9]]
  expect route(costs, 4) == [(0, 2, 0), (2, 4, 1), (4, 6, 0)]
  expect route(costs, 5) == [(0, 6, 0)]
}

test "no symbols need no legs" { expect route([[]], 1) == [] }

type Small = u32 where it < 8
data Step { costs: [Small; 3], penalty: Small }
type Steps = List<Step> where it.size <= 6

fn plain_price(steps: [Step], choices: [Int]) -> Int {
  var total = 0
  for at, step in steps {
    total += step.costs[choices[at]]
    if at > 0 and choices[at] != choices[at - 1] { total += step.penalty }
  }

  total
}

test "no way to choose for each symbol is cheaper" (steps: Steps) {
  costs = List.filled_by(3, choice => steps.map(step => Cost(step.costs[choice])))
  legs = cheapest_route(costs, steps.map(step => Size(step.penalty)))
  found =
    plain_price(steps, legs.flat_map(leg => List.filled(leg.end - leg.start, Int(leg.choice))))
  for way in 0..3.pow(steps.size) {
    expect found <= plain_price(steps, List.filled_by(steps.size, at => way / 3.pow(at) % 3))
  }
}
