// Chooses a column's telling fragments, and finds the row where each first occurs.

part of column

// Whether the fragments of a value with this standing count toward the telling ones.
table is_witness(standing: RowStanding, verdict: ColumnVerdict) -> Bool {
  _    | :too_short or :mixed => false
  _    | :unfamiliar          => true
  :odd | :known(_)            => false
  _    | :known(_)            => true
}

// Lists the fragments of the cells in these rows that did most for the verdict.
fn telling_of(
  cells: [Sequence],
  rows: [Size],
  verdict: ColumnVerdict,
  tallies: [Tally],
  entries: [Entry],
  limit: Size,
) -> List<ColumnFragment> {
  claim result.size <= limit and are_telling_parts(result, cells)
  claim every fragment in result { rows.has(fragment.row) and is_true_in(fragment, cells, rows) }

  leader = entries[tallies.first()?.index else return []]
  is_unfamiliar = verdict is :unfamiliar
  rival: read Entry? = if not is_unfamiliar and tallies.get(1) is some(second) {
    entries[second.index]
  } else {
    none
  }

  var totals = Totals()
  for done, row in rows {
    invariant all_occur_in(totals, cells, rows[..done])

    cell = cells[row]
    costs = leader.model.costs(cell.symbols)
    rival_costs = rival.map(entry => entry.model.costs(cell.symbols))
    add_weights(edit totals, cell, 0, cell.symbols.size, leader.reach, at => {
      leader.weight(cell.symbols[at], costs[at], rival_costs.map(all => all[at]), is_unfamiliar)
    })
  }

  place_heaviest(totals, cells, rows, limit)
}

// Finds where the heaviest runs occur in these rows. They're listed heaviest first, and in a tie
// the earliest first.
fn place_heaviest(
  take totals: Totals,
  cells: [Sequence],
  rows: [Size],
  limit: Size,
) -> List<ColumnFragment> {
  proved require all_occur_in(totals, cells, rows)

  claim result.size <= limit and are_telling_parts(result, cells)
  claim every fragment in result { rows.has(fragment.row) and is_true_in(fragment, cells, rows) }

  // Unlike in a single input, a run's first place may be before any where it was weighed. So the
  // totals' order can't settle a tie, and all the runs that tie are looked for.
  lightest = heaviest(totals.values(), limit, weight => weight).last() else return []
  totals.retain((_, weight) => weight >= lightest)
  found = places_in(totals.keys(), cells, rows)
  var placed = totals.map((run, weight) => {
    Places { count, row, start, end } = found[run]
    ColumnFragment { row, start, end, count, weight }
  })

  prove every fragment in placed {
    is_true_in(fragment, cells, rows)
      and rows.has(fragment.row)
      and fragment.row < cells.size
      and fragment.start < fragment.end <= cells[fragment.row].source_size()
  }

  placed.sort_by(fragment => (fragment.row, fragment.end, fragment.start))
  heaviest(placed, limit, fragment => fragment.weight)
}

// The fragments are from rows that the verdict rests on.
pub spec fn shows_parts_of(column: ColumnJudgment, cells: [Sequence]) -> Bool {
  are_telling_parts(column.telling, cells) and every fragment in column.telling {
    column.verdict is :unfamiliar
      or (column.verdict is :known(_) and column.rows.get(fragment.row)?.standing != :odd)
  }
}

// Each fragment has its true count and first place among the values that aren't odd, or among all
// of them if the column is unfamiliar.
pub spec fn has_true_fragments(column: ColumnJudgment, cells: [Sequence]) -> Bool {
  every fragment in column.telling { is_true_in(fragment, cells, witness_rows(column, cells)) }
}

spec fn all_occur_in(totals: Totals, cells: [Sequence], rows: [Int]) -> Bool {
  every run, _ in totals { rows.sum(row => count_in_row(run, cells, row)) > 0 }
}

spec fn witness_rows(column: ColumnJudgment, cells: [Sequence]) -> [Int] {
  value_rows(cells, cells.size)
    .filter(row => column.verdict is :unfamiliar or column.rows.get(row)?.standing != :odd)
}

spec fn is_true_in(fragment: ColumnFragment, cells: [Sequence], rows: [Int]) -> Bool {
  opaque
  ColumnFragment { row, start, end, count, .. } = fragment
  count > 0 and any run: List<Symbol> {
    are_places_in(Places { count, row, start, end }, run, cells, rows)
  }
}

// Each fragment is a part of its row's cell that isn't empty and has weight, and the heaviest is
// first.
spec fn are_telling_parts(fragments: [ColumnFragment], cells: [Sequence]) -> Bool {
  (every fragment in fragments {
    fragment.row < cells.size
      and fragment.start < fragment.end <= cells[fragment.row].source_size()
      and fragment.weight > 0
  })
    and every late in 0..fragments.size {
      every early in 0..late { fragments[early].weight >= fragments[late].weight }
    }
}
