// Why the summaries of neighboring parts add up to that of both.

part of reading

pub proof fn Reading.summaries_add_up(
  self,
  left: Summary,
  right: Summary,
  start: Int,
  middle: Int,
  end: Int,
) {
  require @is_summary(left, start, middle) and @is_summary(right, middle, end)

  claim if left.plus(right) returns both { @is_summary(both, start, end) }

  if left.plus(right) returns both {
    prove every index, score in both.scores { @is_score(score, index, start, end) } by {
      @scores_add_up(left.scores[index], right.scores[index], index, start, middle, end)
    }
  }
}

proof fn Reading.scores_add_up(
  self,
  left: Score,
  right: Score,
  index: Int,
  start: Int,
  middle: Int,
  end: Int,
) {
  require @is_score(left, index, start, middle) and @is_score(right, index, middle, end)

  claim if left.plus(right) returns both { @is_score(both, index, start, end) }

  misplacement_adds_up(@entries[index].norm, @input.symbols, @costs[index], start, middle, end)
}

proof fn misplacement_adds_up(
  norm: Norm,
  symbols: [Symbol],
  costs: [Cost],
  start: Int,
  middle: Int,
  end: Int,
) {
  require 0 <= start <= middle <= end <= symbols.size and costs.size == symbols.size

  claim misplacement_in(norm, symbols[start..end], costs[start..end])
    == misplacement_in(norm, symbols[start..middle], costs[start..middle])
      + misplacement_in(norm, symbols[middle..end], costs[middle..end])
  decreases end - middle

  if middle < end {
    misplacement_adds_up(norm, symbols, costs, start, middle, end - 1)
  }
}
