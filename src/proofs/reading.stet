// Lemmas about the verdict that some symbols deserve.

part of reading

pub proof fn Reading.deserves_one_verdict(self, start: Int, end: Int, verdict: Verdict) {
  require @deserves(start, end, verdict)

  claim every other: Verdict {
    if @deserves(start, end, other) { other == verdict }
  }
}

pub proof fn Reading.whole_verdict_follows_fit(self, best: Int, verdict: Verdict) {
  require @deserves(0, @input.symbols.size, verdict) and @is_best(best, 0, @input.symbols.size)

  claim verdict is :too_short or (verdict is :known(_)) == @entries[best].fits(@input, @costs[best])
}
