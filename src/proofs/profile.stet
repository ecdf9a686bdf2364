// Lemmas about how often a fragment occurs in a set of samples.

part of profile

proof fn totals_grow_with_samples(fewer: Set<Sample>, more: Set<Sample>, order: Int) {
  require every sample in fewer { more.has(sample) }

  claim every fragment: List<Symbol> {
    total(fragment, fewer.keys(), order) <= total(fragment, more.keys(), order)
  } by {
    total_grows_with_samples(fragment, fewer.keys(), more.keys(), order)
  }
}

proof fn total_grows_with_samples(fragment: [Symbol], fewer: [Sample], more: [Sample], order: Int) {
  require fewer.all_distinct(sample => sample)
  require every sample in fewer { more.has(sample) }

  claim total(fragment, fewer, order) <= total(fragment, more, order)

  last = fewer.last() else return
  at = more.find(last) else return
  total_grows_with_samples(fragment, fewer[..fewer.size - 1], more.without(at), order)
}
