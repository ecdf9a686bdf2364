// Puts the profiles in order for a part of the input.

import ./smoothing { Cost }

// A profile, by its index, and what the symbols cost under it.
pub data Standing { index: Size, cost: Int }

// Each column has one profile's cost for each symbol. This ranks them by the symbols in start..end.
// In a tie, the earlier column comes first.
pub fn rank(columns: [List<Cost>], start: Size, end: Size) -> List<Standing> {
  require start <= end and columns.all(column => end <= column.size)

  claim result.size == columns.size
  claim every index in 0..columns.size { result.any(standing => standing.index == index) }
  claim every standing in result {
    standing.index < columns.size and standing.cost == columns[standing.index][start..end].sum()
  }

  claim every late in 0..result.size {
    every early in 0..late {
      result[early].cost < result[late].cost
        or (result[early].cost == result[late].cost and result[early].index < result[late].index)
    }
  }

  var standings = List.filled_by(columns.size, index => Standing {
    index,
    cost: total(columns[index][start..end]),
  })

  standings.sort_with((a, b) => a.cost < b.cost)
  standings
}

pub fn total(costs: [Cost]) -> Int {
  claim result == costs.sum()

  costs.sum(cost => Int(cost))
}
