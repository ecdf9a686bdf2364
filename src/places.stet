// Counts the places where some runs of symbols occur, and finds the first of each.

import ./sequence { Sequence, Symbol }

// How often a run occurs. It first does so in this row, and start and end are positions in that
// row's source.
pub data Places { count: Size = 0, row: Size = 0, start: Size = 0, end: Size = 0 }

// All the runs of one size are looked for at once, so that the time doesn't grow with their number.
pub type Search {
  pub readonly found: Map<List<Symbol>, Places>,
  sizes: Set<Size>,
  // Whether each slot has a run. That rules out most places, far sooner than a lookup does.
  slots: [Bool; 256],
}
  claim every run, _ in @found { @sizes.has(run.size) and @slots[slot_of(run)] }

fn slot_of(run: [Symbol]) -> u8 {
  u8.wrap(31 * Int(run.first() else 0) + Int(run.last() else 0))
}

pub fn Search.new(runs: [List<Symbol>]) -> Search {
  claim every run: List<Symbol> { result.found.has(run) == runs.has(run) }
  claim every _, places in result.found { places.count == 0 }

  var found = Map<List<Symbol>, Places>(), sizes = Set<Size>(), slots = [false; 256]
  for run in runs {
    found[run] = Places {}
    sizes.add(run.size)
    slots[slot_of(run)] = true
  }

  Search { found, sizes, slots }
}

// Adds the places in start..end. The rows are to be scanned in order.
pub fn Search.scan(edit self, row: Size, input: Sequence, start: Size, end: Size) {
  require start <= end <= input.symbols.size

  claim every run: List<Symbol> { @found.has(run) == (old self).found.has(run) }
  claim every run, places in @found {
    are_updated((old self).found[run], places, run, row, input, start, end)
  }

  for done in 0..@sizes.size {
    invariant every run: List<Symbol> { @found.has(run) == (old self).found.has(run) }
    invariant every run, places in @found {
      if @sizes.keys()[..done].has(run.size) {
        are_updated((old self).found[run], places, run, row, input, start, end)
      } else {
        places == (old self).found[run]
      }
    }

    @scan_for(@sizes.key_at(done), row, input, start, end)
  }
}

fn Search.scan_for(edit self, size: Size, row: Size, input: Sequence, start: Size, end: Size) {
  proved require start <= end <= input.symbols.size

  claim identical(@sizes, old @sizes)
  claim every run: List<Symbol> { @found.has(run) == (old self).found.has(run) }
  claim every run, places in @found {
    if run.size == size {
      are_updated((old self).found[run], places, run, row, input, start, end)
    } else {
      places == (old self).found[run]
    }
  }

  for first in start..end {
    invariant every run: List<Symbol> { @found.has(run) == (old self).found.has(run) }
    invariant every run, places in @found {
      if run.size == size {
        are_updated_before(first, (old self).found[run], places, run, row, input, start, end)
      } else {
        places == (old self).found[run]
      }
    }

    if first + size > end { continue }
    run = input.symbols[first..first + size]
    if not @slots[slot_of(run)] { continue }

    edit places = @found.get(run) else continue
    (from, to) = (input.offset(first), input.offset(first + size))

    // The space that's added at each end of a text has no width, so by itself it has no place.
    if from == to { continue }

    if places.count == 0 { places = Places { row, start: from, end: to } }
    places.count += 1
  }
}

// Finds the places of the runs in the cells of these rows.
pub fn places_in(
  runs: [List<Symbol>],
  cells: [Sequence],
  rows: [Size],
) -> Map<List<Symbol>, Places> {
  claim every run in runs {
    result.get(run) is some(places) and are_places_in(places, run, cells, rows)
  }

  var search = Search.new(runs)
  for done, row in rows {
    invariant every run in runs { search.found.has(run) }
    invariant every run, places in search.found { are_places_in(places, run, cells, rows[..done]) }

    search.scan(row, cells[row], 0, cells[row].symbols.size)
  }

  take search.found
}

// The count is that of the run in all these rows, and its first place is in the first that has it.
pub spec fn are_places_in(places: Places, run: [Symbol], cells: [Sequence], rows: [Int]) -> Bool {
  places.count == rows.sum(row => count_in_row(run, cells, row))
    and if places.count > 0 {
      any at, row in rows {
        row == places.row
          and 0 <= row < cells.size
          and is_first_place(places.start, places.end, run, cells[row], 0, cells[row].symbols.size)
          and rows[..at].sum(earlier => count_in_row(run, cells, earlier)) == 0
      }
    }
}

pub spec fn count_in_row(run: [Symbol], cells: [Sequence], row: Int) -> Int {
  claim result >= 0

  if 0 <= row < cells.size { count_in(run, cells[row], 0, cells[row].symbols.size) } else { 0 }
}

// The run's places in start..end have been counted, and the first is kept unless there was one.
pub spec fn are_updated(
  before: Places,
  after: Places,
  run: [Symbol],
  row: Int,
  input: Sequence,
  start: Int,
  end: Int,
) -> Bool {
  are_updated_before(end, before, after, run, row, input, start, end)
}

spec fn are_updated_before(
  next: Int,
  before: Places,
  after: Places,
  run: [Symbol],
  row: Int,
  input: Sequence,
  start: Int,
  end: Int,
) -> Bool {
  after.count == before.count + range_list(start, next).count(at => occurs_at(at, run, input, end))
    and if before.count == 0 and after.count > 0 {
      after.row == row and is_first_place(after.start, after.end, run, input, start, end)
    } else {
      after.row == before.row and after.start == before.start and after.end == before.end
    }
}

pub spec fn count_in(run: [Symbol], input: Sequence, start: Int, end: Int) -> Int {
  range_list(start, end).count(at => occurs_at(at, run, input, end))
}

// The positions from..to are those of the run's first place among the symbols in start..end.
pub spec fn is_first_place(
  from: Int,
  to: Int,
  run: [Symbol],
  input: Sequence,
  start: Int,
  end: Int,
) -> Bool {
  any at in start..end {
    occurs_at(at, run, input, end)
      and from == input.offset(at)
      and to == input.offset(at + run.size)
      and range_list(start, at).count(earlier => occurs_at(earlier, run, input, end)) == 0
  }
}

// The symbols from this one on are the run's, stop by `end`, and have some width in the source.
pub spec fn occurs_at(at: Int, run: [Symbol], input: Sequence, end: Int) -> Bool {
  0 <= at
    and at + run.size <= end <= input.symbols.size
    and input.symbols[at..at + run.size] == run
    and input.offset(at) < input.offset(at + run.size)
}
