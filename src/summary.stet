// Sums up a part of a reading, so that parts can be judged together without being read again.

part of reading

// How some symbols do under one profile.
pub data Score { cost: Int, excess: Excess, knows_any: Bool }

// The length leaves out a text's white space, and there's a score for each entry.
pub data Summary { length: Size, scores: List<Score> }

pub fn Reading.summary(self, start: Size, end: Size) -> Summary {
  Summary {
    length: @input.length(start, end),
    scores: List.filled_by(@entries.size, index => @score(index, start, end)),
  }
}

fn Reading.score(self, index: Int, start: Size, end: Size) -> Score {
  norm = @entries[index].norm
  costs = @columns[index][start..end]
  Score {
    cost: total(costs),
    excess: norm.total_excess(@input.symbols[start..end], costs),
    knows_any: norm.knows_any(@input, start, end),
  }
}

pub fn Summary.plus(self, other: Summary) -> Summary {
  Summary {
    length: @length + other.length,
    scores: List.filled_by(@scores.size, index => @scores[index].plus(other.scores[index])),
  }
}

fn Score.plus(self, other: Score) -> Score {
  Score {
    cost: @cost + other.cost,
    excess: Excess {
      misplacement: @excess.misplacement + other.excess.misplacement,
      rarity: @excess.rarity + other.excess.rarity,
    },
    knows_any: @knows_any or other.knows_any,
  }
}

// The same as `verdict` gives the symbols that were summed up.
pub fn Reading.verdict_of(self, summary: Summary) -> Verdict {
  if summary.length < @settings.min_length { return :too_short }

  best = summary.scores.find_min_by(score => score.cost) else return :unfamiliar
  (entry, score) = (@entries[best], summary.scores[best])
  is_fit = score.knows_any and entry.norm.overrun(score.excess) <= 0
  if is_fit { :known(entry.label) } else { :unfamiliar }
}
