// Sums up a part of a reading, so that parts can be judged together without being read again.

part of reading

// The length leaves out a text's white space, and there's a score for each entry.
pub data Summary { length: Size, scores: List<Score> }

pub fn Reading.summary(self, start: Size, end: Size) -> Summary {
  require start <= end <= @input.symbols.size

  claim @is_summary(result, start, end)

  Summary {
    length: @input.length(start, end),
    scores: List.filled_by(@entries.size, index => @score(index, start, end)),
  }
}

fn Reading.score(self, index: Int, start: Size, end: Size) -> Score {
  claim @is_score(result, index, start, end)

  @entries[index].norm.score(@input, start, end, @costs[index][start..end])
}

pub fn Summary.plus(self, other: Summary) -> Summary {
  Summary {
    length: @length + other.length,
    scores: List.filled_by(@scores.size, index => @scores[index].plus(other.scores[index])),
  }
}

// The entry that finds the symbols cheapest, and in a tie the earliest.
pub fn Summary.best(self) -> Size? { @scores.find_min_by(score => score.cost) }

// What `verdict` would say of the symbols that were summed up.
pub fn Reading.verdict_of(self, summary: Summary) -> Verdict {
  claim every start: Int, end: Int {
    if @is_summary(summary, start, end) { @deserves(start, end, result) }
  }

  if summary.length < @settings.min_length { return :too_short }

  best = summary.best() else return :unfamiliar
  @entries[best].verdict(summary.scores[best])
}

pub spec fn Reading.is_summary(self, summary: Summary, start: Int, end: Int) -> Bool {
  opaque
  0 <= start <= end <= @input.symbols.size
    and summary.length == @input.length(start, end)
    and summary.scores.size == @entries.size
    and every index, score in summary.scores { @is_score(score, index, start, end) }
}

spec fn Reading.is_score(self, score: Score, index: Int, start: Int, end: Int) -> Bool {
  if not (0 <= index < @entries.size and 0 <= start <= end <= @input.symbols.size) { return false }

  norm = @entries[index].norm
  (symbols, costs) = (@input.symbols[start..end], @costs[index][start..end])
  score.cost == costs.sum()
    and score.excess.misplacement == misplacement_in(norm, symbols, costs)
    and score.excess.rarity == symbols.sum(symbol => norm.rarity_excess(symbol))
    and score.knows_any == norm.has_common_ground(@input, start, end)
    and score.is_barred == norm.is_wrong_script(@input, start, end)
}

spec fn misplacement_in(norm: Norm, symbols: [Symbol], costs: [Cost]) -> Int {
  if costs.size != symbols.size { return 0 }
  range_list(0, symbols.size).sum(at => norm.misplacement_excess(symbols[at], costs[at]))
}
