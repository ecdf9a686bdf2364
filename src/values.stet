// Finds a column's values, which are its different cells that aren't blank, and reads each alone.

part proofs/values

import ./norm { Score }
import ./reading { Entry, Reading, Verdict }
import ./sequence { Sample, Sequence }
import ./settings { Settings }

// Which rows hold which value. The values are numbered in the order of their first rows.
pub data Layout {
  // For each value, the first row that holds it.
  first_rows: List<Size>,
  // For each row, its value, or none if it's blank.
  values: List<Size?>,
}

pub fn Layout.of(cells: [Sequence]) -> Layout {
  claim result.is_of(cells)

  var samples = Map<Sample, Size>(), first_rows = List<Size>(), values = List<Size?>()
  for row, cell in cells {
    invariant first_rows == value_rows(cells, row) and values.size == row
    invariant samples.size == first_rows.size and every value, first in first_rows {
      first < row
        and samples.key_at(value) == cells[first].sample()
        and samples.value_at(value) == value
        and values[first] == value
    }

    invariant every at in 0..row { is_held(cells, at, values[at], first_rows) }

    prove is_first(cells, row) == (not cell.is_blank() and not samples.has(cell.sample()))
    if cell.is_blank() {
      values.push(none)
      continue
    }

    value = samples.get_or_insert(cell.sample(), first_rows.size)
    if value == first_rows.size { first_rows.push(row) }
    values.push(value)
  }

  Layout { first_rows, values }
}

// All that's needed of a value to judge its column. A Reading would hold far more.
pub data Value {
  // How many symbols it has, apart from a text's white space.
  length: Size,
  verdict: Verdict,
  // The entry that comes first in its ranking, or none if there are no entries.
  vote: Size?,
  // One for each entry.
  scores: List<Score>,
}

pub fn Value.of(cell: Sequence, entries: [Entry], settings: Settings) -> Value {
  claim result.length == cell.length(0, cell.symbols.size)
  claim result.is_consistent(entries, settings.min_length)

  reading = Reading.new(entries, settings, cell)
  summary = reading.summary(0, cell.symbols.size)
  (verdict, vote) = (reading.verdict_of(summary), summary.best())
  Value { length: summary.length, verdict, vote, scores: take summary.scores }
}

// The value's verdict is the one that its length and its score under its best entry call for.
pub spec fn Value.is_consistent(self, entries: [Entry], min_length: Int) -> Bool {
  if @scores.size != entries.size { return false }
  best = @vote
    else return entries.is_empty()
      and if @length < min_length { @verdict is :too_short } else { @verdict is :unfamiliar }
  if best >= entries.size { return false }
  if @length < min_length { return @verdict is :too_short }

  (entry, score) = (entries[best], @scores[best])
  if score.knows_any
      and not score.is_barred
      and not entry.norm.is_over_by(score.excess.misplacement, score.excess.rarity, 1) {
    @verdict is :known(label) and label == entry.label
  } else {
    @verdict is :unfamiliar
  }
}

pub spec fn Layout.is_of(self, cells: [Sequence]) -> Bool {
  @first_rows == value_rows(cells, cells.size)
    and @values.size == cells.size
    and (every value, row in @first_rows { row < cells.size and @values[row] == value })
    and every row in 0..cells.size { is_held(cells, row, @values[row], @first_rows) }
}

// The row is blank, or is the same sample as the first row of its value.
spec fn is_held(cells: [Sequence], row: Int, value: Size?, first_rows: [Size]) -> Bool {
  0 <= row < cells.size
    and if value is some(index) {
      index < first_rows.size
        and first_rows[index] <= row
        and not cells[row].is_blank()
        and cells[first_rows[index]].sample() == cells[row].sample()
    } else {
      cells[row].is_blank()
    }
}

// The rows before `end` that each bring a new value.
pub spec fn value_rows(cells: [Sequence], end: Int) -> [Int] {
  range_list(0, end).filter(row => is_first(cells, row))
}

spec fn is_first(cells: [Sequence], row: Int) -> Bool {
  0 <= row < cells.size
    and not cells[row].is_blank()
    and every earlier in 0..row { cells[earlier].sample() != cells[row].sample() }
}

pub spec fn is_verdict_alone(
  verdict: Verdict,
  cell: Sequence,
  entries: [Entry],
  settings: Settings,
) -> Bool {
  if Reading.new(entries, settings, cell) returns reading
      and reading.verdict(0, cell.symbols.size) returns alone {
    verdict == alone
  }
}

// These are the cells' values, in the order of their first rows.
pub spec fn are_values(
  values: [Value],
  cells: [Sequence],
  entries: [Entry],
  settings: Settings,
) -> Bool {
  rows = value_rows(cells, cells.size)
  values.size == rows.size and every at, row in rows {
    0 <= row < cells.size
      and Value.of(cells[row], entries, settings) returns _
      and values[at] == Value.of(cells[row], entries, settings)
  }
}

// The sample of each value.
pub spec fn value_samples(cells: [Sequence]) -> [Sample?] {
  value_rows(cells, cells.size).map(row => sample_at(cells, row))
}

spec fn sample_at(cells: [Sequence], row: Int) -> Sample? {
  if 0 <= row < cells.size { cells[row].sample() } else { none }
}

// Each of the other cells is blank, or is the same sample as one of these.
pub spec fn has_values_of(cells: [Sequence], others: [Sequence]) -> Bool {
  every other in others {
    other.is_blank() or cells.any(cell => cell.sample() == other.sample())
  }
}
