// Lemmas about the values of cells that are the same sample.

part of values

pub proof fn same_cells_give_same_values(
  first: [Sequence],
  second: [Sequence],
  ones: [Value],
  others: [Value],
  entries: [Entry],
  settings: Settings,
) {
  require has_values_of(first, second) and has_values_of(second, first)
  require are_values(ones, first, entries, settings)
    and are_values(others, second, entries, settings)

  claim is_permutation(ones, others)
  claim every one, left in value_samples(first) {
    every other, right in value_samples(second) {
      if left == right { ones[one] == others[other] }
    }
  }

  samples_are_listed_once(first, first.size)
  samples_are_listed_once(second, second.size)
  prove every one, left in value_samples(first) {
    every other, right in value_samples(second) {
      if left == right { ones[one] == others[other] }
    }
  } by {
    same_samples_make_equal_values(
      first[value_rows(first, first.size)[one]],
      second[value_rows(second, second.size)[other]],
      entries,
      settings,
    )
  }

  paired_lists_are_permutations(value_samples(first), value_samples(second), ones, others)
}

proof fn samples_are_listed_once(cells: [Sequence], end: Int) {
  require 0 <= end <= cells.size

  spec samples = value_rows(cells, end).map(row => sample_at(cells, row))

  claim samples.all_distinct(sample => sample)
  claim every sample: Sample {
    samples.has(sample)
      == any row in 0..end { not cells[row].is_blank() and cells[row].sample() == sample }
  }

  if end > 0 { samples_are_listed_once(cells, end - 1) }
}

proof fn paired_lists_are_permutations(
  lefts: [Sample?],
  rights: [Sample?],
  ones: [Value],
  others: [Value],
) {
  require lefts.size == ones.size and rights.size == others.size
  require lefts.all_distinct(sample => sample) and rights.all_distinct(sample => sample)
  require (every left in lefts { rights.has(left) }) and every right in rights { lefts.has(right) }
  require every one, left in lefts {
    every other, right in rights {
      if left == right { ones[one] == others[other] }
    }
  }

  claim is_permutation(ones, others)

  last = lefts.size - 1
  if last < 0 { return }
  at = rights.find(lefts[last]) else return
  paired_lists_are_permutations(lefts[..last], rights.without(at), ones[..last], others.without(at))
}

pub proof fn same_samples_make_equal_values(
  first: Sequence,
  second: Sequence,
  entries: [Entry],
  settings: Settings,
) {
  require first.sample() == second.sample()

  claim if Value.of(first, entries, settings) returns one
      and Value.of(second, entries, settings) returns other {
    one == other
  }
}

pub proof fn same_samples_get_one_verdict(
  first: Sequence,
  second: Sequence,
  entries: [Entry],
  settings: Settings,
) {
  require first.sample() == second.sample()

  claim if Value.of(first, entries, settings) returns value {
    is_verdict_alone(value.verdict, second, entries, settings)
  }
}
