// Puts the profiles in order for a part of the input.

import ./smoothing { Cost }

// A profile, by its index, and what the symbols cost under it.
pub data Ranked { index: Size, cost: Int }

// `costs[index][at]` is one profile's cost for one symbol. This ranks the profiles by the symbols
// in start..end. In a tie, the earlier profile comes first.
pub fn rank(costs: [List<Cost>], start: Size, end: Size) -> List<Ranked> {
  require start <= end and costs.all(list => end <= list.size)

  claim result.size == costs.size
  claim every index in 0..costs.size { result.any(ranked => ranked.index == index) }
  claim every ranked in result {
    ranked.index < costs.size and ranked.cost == costs[ranked.index][start..end].sum()
  }

  claim every late in 0..result.size {
    every early in 0..late {
      result[early].cost < result[late].cost
        or (result[early].cost == result[late].cost and result[early].index < result[late].index)
    }
  }

  var ranking =
    List.filled_by(costs.size, index => Ranked { index, cost: total(costs[index][start..end]) })

  ranking.sort_with((a, b) => a.cost < b.cost)
  ranking
}

pub fn total(costs: [Cost]) -> Int {
  claim result == costs.sum()

  costs.sum(cost => Int(cost))
}
