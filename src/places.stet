// Counts the places where some runs of symbols occur, and finds the first of each.

import ./sequence { Sequence, Symbol }

// How often a run occurs. It first does so in this row, and start and end are positions in that
// row's source.
pub data Places { count: Size = 0, row: Size = 0, start: Size = 0, end: Size = 0 }

// All the runs of one size are looked for at once, so that the time doesn't grow with their number.
pub type Search {
  pub readonly found: Map<List<Symbol>, Places>,
  sizes: Set<Size>,
  // Whether each slot has a run. That rules out most places, far sooner than a lookup does.
  slots: [Bool; 256],
}
  claim every run, _ in @found { @sizes.has(run.size) and @slots[slot_of(run)] }

fn slot_of(run: [Symbol]) -> u8 {
  u8.wrap(31 * Int(run.first() else 0) + Int(run.last() else 0))
}

pub fn Search.new(runs: [List<Symbol>]) -> Search {
  claim every run: List<Symbol> { result.found.has(run) == runs.has(run) }
  claim every _, places in result.found { places.count == 0 }

  var found = Map<List<Symbol>, Places>(), sizes = Set<Size>(), slots = [false; 256]
  for run in runs {
    found[run] = Places {}
    sizes.add(run.size)
    slots[slot_of(run)] = true
  }

  Search { found, sizes, slots }
}

// Adds the places in start..end. The rows are to be scanned in order.
pub fn Search.scan(edit self, row: Size, input: Sequence, start: Size, end: Size) {
  require start <= end <= input.symbols.size

  for size in @sizes {
    for first in start..end + 1 - size {
      run = input.symbols[first..first + size]
      if not @slots[slot_of(run)] { continue }

      edit places = @found.get(run) else continue
      (from, to) = (input.offset(first), input.offset(first + size))

      // The space that's added at each end of a text has no width, so by itself it has no place.
      if from == to { continue }

      if places.count == 0 { places = Places { row, start: from, end: to } }
      places.count += 1
    }
  }
}
