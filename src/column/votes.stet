// Ranks the profiles for a column, by its values' votes. The first is the column's leader.

part of column

// The same as a ColumnCandidate, for an entry by its index.
data Tally { index: Size, votes: Size, cost: Int }

// In a tie, the earlier entry comes first.
fn rank_by_votes(values: [Value], entry_count: Size) -> List<Tally> {
  claim result.size == entry_count
  claim every index in 0..entry_count { result.any(tally => tally.index == index) }
  claim every tally in result {
    tally.index < entry_count and tally.votes == values.count(value => value.vote == tally.index)
  }

  claim every late in 0..result.size {
    every early in 0..late {
      (one, other) = (result[early], result[late])
      one.votes > other.votes
        or (one.votes == other.votes
          and (one.cost < other.cost or (one.cost == other.cost and one.index < other.index)))
    }
  }

  var tallies = List.filled_by(entry_count, index => Tally {
    index,
    votes: values.count(value => value.vote == index),
    cost: values.sum(value => value.scores[index].cost),
  })

  tallies.sort_with((a, b) => a.votes > b.votes or (a.votes == b.votes and a.cost < b.cost))
  tallies
}

pub spec fn are_in_label_order(entries: [Entry]) -> Bool {
  every late in 0..entries.size {
    every early in 0..late { entries[early].label < entries[late].label }
  }
}

// The ranking has every entry once, by most votes, then lowest cost, then label.
pub spec fn ranks_all(column: ColumnJudgment, entries: [Entry]) -> Bool {
  column.ranking.size == entries.size
    and (every entry in entries {
      column.ranking.any(candidate => candidate.label == entry.label)
    })
    and every late in 0..column.ranking.size {
      every early in 0..late {
        (one, other) = (column.ranking[early], column.ranking[late])
        one.votes > other.votes
          or (one.votes == other.votes
            and (one.cost < other.cost or (one.cost == other.cost and one.label < other.label)))
      }
    }
}
