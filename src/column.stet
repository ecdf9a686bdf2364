// Judges a column of cells as a whole, by what each of its values gets alone. `judge` takes the
// four steps in order, and each has a part in column/, with its specs.

part column/votes, column/standings, column/verdict, column/telling, proofs/column

import ./evidence { Totals, add_weights, heaviest }
import ./norm { Score }
import ./places { Places, are_places_in, count_in_row, places_in }
import ./reading { Entry, Verdict }
import ./sequence { Sequence, Symbol }
import ./settings { Margin, Percent, Settings }
import ./values {
  Layout, Value, are_values, has_values_of, same_cells_give_same_values, value_samples,
  is_verdict_alone, same_samples_get_one_verdict, value_rows,
}

// A column is mixed if it gets no label, and more than the allowed share of it has labels other
// than its commonest. Unless two labels each have that much, no more than that may be unfamiliar.
pub type ColumnVerdict = known(Text) | too_short | mixed | unfamiliar

// The label, or none if the column has none for any reason.
pub fn ColumnVerdict.label(self) -> Str? {
  match self {
    :known(label) => label
    :too_short | :mixed | :unfamiliar => none
  }
}

// A profile's place in a column's ranking: how many values rank it first, and what they all cost.
pub data ColumnCandidate { label: Text, votes: Size, cost: Int }

// A row fits if its cell gets the leader's label alone, and is odd if it clearly doesn't belong.
pub type RowStanding = blank | fits | odd | doubtful

// The verdict is the one that the row's cell gets alone.
pub data Row { verdict: Verdict, standing: RowStanding }

// Like a Fragment, but with its count and weight summed over the values. It first occurs in this
// row, and start and end are positions in that row's cell.
pub data ColumnFragment { row: Size, start: Size, end: Size, count: Size, weight: Int }

pub data ColumnJudgment {
  verdict: ColumnVerdict,
  // Every profile, by most votes, then lowest cost, then label. The first is the leader.
  ranking: List<ColumnCandidate>,
  // One for each cell, whatever the column's verdict.
  rows: List<Row>,
  // The fragments that most favored the label over the second in the ranking, or that were
  // strangest to the leader if the column is unfamiliar.
  telling: List<ColumnFragment>,
}

pub fn judge(cells: [Sequence], entries: [Entry], settings: Settings) -> ColumnJudgment {
  proved require are_in_label_order(entries)

  claim is_judgment(result, cells, entries, settings)
  claim ranks_all(result, entries)
  claim has_rows_of(result, cells)
  claim every row, cell in cells {
    is_verdict_alone(result.rows[row].verdict, cell, entries, settings)
  }

  claim has_fair_label(result, cells, settings.allowed_share)
  claim agrees_with_lone_value(result, cells)
  claim shows_parts_of(result, cells) and result.telling.size <= settings.max_fragments
  claim has_true_fragments(result, cells)

  layout = Layout.of(cells)
  values = layout.first_rows.map(row => Value.of(cells[row], entries, settings))
  tallies = rank_by_votes(values, entries.size)
  leader = tallies.first()?.index
  verdict = verdict_of(values, leader, entries, settings)
  rows = layout.values.map(held => {
    value = values[held else return Row { verdict: :too_short, standing: :blank }]
    Row { verdict: value.verdict, standing: standing_of(value, leader, entries, settings.margin) }
  })

  prove every row, cell in cells {
    is_verdict_alone(rows[row].verdict, cell, entries, settings)
  } by {
    if layout.values[row] is some(value) {
      same_samples_get_one_verdict(cells[layout.first_rows[value]], cell, entries, settings)
    }
  }

  prove verdict is not :known(_) or has_few_odd(rows, cells, settings.allowed_share) by {
    if leader is some(index) {
      prove every value, row in layout.first_rows {
        (rows[row].standing is :odd)
          == is_odd(values[value], index, entries[index], settings.margin)
      }

      prove layout.first_rows.count(row => rows.get(row)?.standing == :odd)
        == values.count(value => is_odd(value, index, entries[index], settings.margin))
    }
  }

  proof if values.size == 1 {
    one_value_keeps_its_verdict(values, leader, entries, settings)
  }

  ranking = tallies.map(tally => ColumnCandidate {
    label: entries[tally.index].label,
    votes: tally.votes,
    cost: tally.cost,
  })

  prove every index in 0..entries.size {
    ranking.any(candidate => candidate.label == entries[index].label)
  }

  witnesses = layout.first_rows.filter(row => is_witness(rows[row].standing, verdict))
  telling = telling_of(cells, witnesses, verdict, tallies, entries, settings.max_fragments)
  column = ColumnJudgment { verdict, ranking, rows, telling }
  proof if column.verdict is not :too_short | :mixed {
    witnesses_are_witness_rows(layout.first_rows, column, cells)
  }

  prove follows_from(column, cells, values, entries, settings)
  column
}

// The judgment depends on the cells only through their values.
pub spec fn is_judgment(
  column: ColumnJudgment,
  cells: [Sequence],
  entries: [Entry],
  settings: Settings,
) -> Bool {
  any values: List<Value> { follows_from(column, cells, values, entries, settings) }
}

spec fn follows_from(
  column: ColumnJudgment,
  cells: [Sequence],
  values: [Value],
  entries: [Entry],
  settings: Settings,
) -> Bool {
  if not (rank_by_votes(values, entries.size) returns _) { return false }
  tallies = rank_by_votes(values, entries.size)
  leader = tallies.first()?.index
  are_values(values, cells, entries, settings)
    and column.ranking.size == tallies.size
    and (every at, tally in tallies {
      candidate = column.ranking[at]
      candidate.label == entries.get(tally.index)?.label
        and candidate.votes == tally.votes
        and candidate.cost == tally.cost
    })
    and verdict_of(values, leader, entries, settings) returns _
    and column.verdict == verdict_of(values, leader, entries, settings)
    and column.rows.size == cells.size
    and every row, cell in cells {
      if cell.is_blank() {
        column.rows[row].standing is :blank
      } else {
        any at, sample in value_samples(cells) {
          sample == cell.sample()
            and standing_of(values[at], leader, entries, settings.margin) returns _
            and column.rows[row].standing
              == standing_of(values[at], leader, entries, settings.margin)
        }
      }
    }
}

// They have the same verdict and ranking, and cells that are the same have the same standing.
pub spec fn are_alike(
  one: ColumnJudgment,
  first: [Sequence],
  other: ColumnJudgment,
  second: [Sequence],
) -> Bool {
  one.verdict == other.verdict
    and one.ranking == other.ranking
    and one.rows.size == first.size
    and other.rows.size == second.size
    and every left in 0..first.size {
      every right in 0..second.size {
        if first[left].sample() == second[right].sample() {
          one.rows[left].standing == other.rows[right].standing
        }
      }
    }
}
