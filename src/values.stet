// Finds a column's values, which are its different cells that aren't blank, and reads each alone.

import ./norm { Excess }
import ./ranking { total }
import ./reading { Entry, Reading, Verdict }
import ./sequence { Sample, Sequence }
import ./settings { Settings }

// Which rows hold which value. The values are numbered in the order of their first rows.
pub data Layout {
  // For each value, the first row that holds it.
  first_rows: List<Size>,
  // For each row, its value, or none if it's blank.
  values: List<Size?>,
}

pub fn Layout.of(cells: [Sequence]) -> Layout {
  var samples = Map<Sample, Size>(), first_rows = List<Size>(), values = List<Size?>()
  for row, cell in cells {
    if cell.is_blank() {
      values.push(none)
      continue
    }

    value = samples.get_or_insert(cell.sample(), first_rows.size)
    if value == first_rows.size { first_rows.push(row) }
    values.push(value)
  }

  Layout { first_rows, values }
}

// How a value does under one profile.
pub data Score { cost: Int, excess: Excess, knows_any: Bool }

// All that's needed of a value to judge its column. A Reading would hold far more.
pub data Value {
  // How many symbols it has, apart from a text's white space.
  length: Size,
  verdict: Verdict,
  // The entry that comes first in its ranking, or none if there are no entries.
  vote: Size?,
  // One for each entry.
  scores: List<Score>,
}

pub fn Value.of(cell: Sequence, entries: [Entry], settings: Settings) -> Value {
  reading = Reading.new(entries, settings, cell)
  end = cell.symbols.size
  Value {
    length: cell.length(0, end),
    verdict: reading.verdict(0, end),
    vote: reading.standings(0, end).first()?.index,
    scores: List.filled_by(entries.size, index => Score {
      cost: total(reading.columns[index]),
      excess: entries[index].norm.total_excess(cell.symbols, reading.columns[index]),
      knows_any: entries[index].norm.knows_any(cell, 0, end),
    }),
  }
}
