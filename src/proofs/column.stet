// Lemmas about how a column's judgment follows from its values.

part of column

// Two columns with the same values are judged alike, apart from their telling fragments.
pub proof fn only_values_matter(
  first: [Sequence],
  second: [Sequence],
  one: ColumnJudgment,
  other: ColumnJudgment,
  entries: [Entry],
  settings: Settings,
) {
  require has_values_of(first, second) and has_values_of(second, first)
  require is_judgment(one, first, entries, settings)
    and is_judgment(other, second, entries, settings)

  claim are_alike(one, first, other, second)

  prove every ones: List<Value> {
    every others: List<Value> {
      if follows_from(one, first, ones, entries, settings)
          and follows_from(other, second, others, entries, settings) {
        are_alike(one, first, other, second)
      }
    }
  } by {
    same_cells_give_same_values(first, second, ones, others, entries, settings)
    ranking_ignores_order(ones, others, entries.size)
    prove every leader: Size? {
      if verdict_of(ones, leader, entries, settings) returns verdict
          and verdict_of(others, leader, entries, settings) returns same {
        verdict == same
      }
    } by {
      verdict_ignores_order(ones, others, leader, entries, settings)
    }
  }
}

proof fn ranking_ignores_order(ones: [Value], others: [Value], entry_count: Size) {
  require is_permutation(ones, others)

  claim if rank_by_votes(ones, entry_count) returns tallies
      and rank_by_votes(others, entry_count) returns same {
    tallies == same
  }
}

proof fn verdict_ignores_order(
  ones: [Value],
  others: [Value],
  leader: Size?,
  entries: [Entry],
  settings: Settings,
) {
  require is_permutation(ones, others)

  claim if verdict_of(ones, leader, entries, settings) returns verdict
      and verdict_of(others, leader, entries, settings) returns same {
    verdict == same
  }

  if leader is some(index) and index < entries.size {
    label_ignores_order(ones, others, index, entries[index], settings)
  }

  prove ones.sum(value => value.length) == others.sum(value => value.length)
  prove every entry in entries {
    ones.count(value => value.verdict.label() == entry.label)
      == others.count(value => value.verdict.label() == entry.label)
  }
}

proof fn label_ignores_order(
  ones: [Value],
  others: [Value],
  leader: Int,
  entry: Entry,
  settings: Settings,
) {
  require is_permutation(ones, others)

  claim deserves_label(ones, leader, entry, settings)
    == deserves_label(others, leader, entry, settings)

  permutation_filter(ones, others, value => not is_odd(value, leader, entry, settings.margin))
}

proof fn one_value_keeps_its_verdict(
  values: [Value],
  leader: Size?,
  entries: [Entry],
  settings: Settings,
) {
  require values.size == 1 and values[0].is_consistent(entries, settings.min_length)
  require leader == values[0].vote and are_in_label_order(entries)

  claim if verdict_of(values, leader, entries, settings) returns verdict {
    is_same_verdict(verdict, values[0].verdict)
  }
}

proof fn witnesses_are_witness_rows(first_rows: [Size], column: ColumnJudgment, cells: [Sequence]) {
  require first_rows == value_rows(cells, cells.size) and column.rows.size == cells.size
  require column.verdict is not :too_short | :mixed
  require every row in first_rows { row < cells.size }

  claim first_rows.filter(row => is_witness(column.rows[row].standing, column.verdict))
    == witness_rows(column, cells)

  filter_same(
    first_rows,
    row => is_witness(column.rows[row].standing, column.verdict),
    row => column.verdict is :unfamiliar or column.rows.get(row)?.standing != :odd,
  )
}
