// Finds the fragments of the input that did most to bring about a verdict.

import ./places { Search, count_in, is_first_place, occurs_at }
import ./profile { Order }
import ./sequence { Sequence, Symbol }

// A short run of the input. Its weight, in thousandths of a bit, is how much its last symbol spoke
// for the verdict after the ones before it, wherever it's the longest run that ends with that
// symbol.
pub data Fragment {
  // Where it first occurs, as positions in the source.
  start: Size,
  end: Size,
  // In how many places its symbols occur, even as part of a longer run.
  count: Size,
  weight: Int,
}

// The weight of each run of symbols.
pub type Totals = Map<List<Symbol>, Int>

// Lists the heaviest fragments of the symbols in start..end, heaviest first, and in a tie the
// earliest first. `weight_at` says how much the symbol at an index spoke for the verdict.
pub fn most_telling(
  input: Sequence,
  start: Size,
  end: Size,
  order: Order,
  limit: Size,
  weight_at: pure fn(Int) -> Int,
) -> List<Fragment> {
  require start <= end <= input.symbols.size

  claim result.size <= limit
  claim are_telling(result, input.offset(start), input.offset(end))
  claim any weights: List<Int> {
    weights.size == end - start
      and (every at in start..end {
        weigh(at, weight_at) returns _ and weights[at - start] == weigh(at, weight_at)
      })
      and are_heaviest(result, input, start, order, limit, weights)
  }

  var totals = Totals()
  add_weights(edit totals, input, start, end, order, weight_at)

  // The totals are in the order of their first places, since a short run is at the very start.
  numbered = List.filled_by(totals.size, at => (at, totals.value_at(at)))
  chosen = heaviest(numbered, limit, each => each.1)
  var search = Search.new(chosen.map(each => totals.key_at(each.0)))
  search.scan(0, input, start, end)
  telling = chosen.map(((at, weight)) => {
    places = search.found[totals.key_at(at)]
    Fragment { start: places.start, end: places.end, count: places.count, weight }
  })

  prove every index, fragment in telling {
    shows(fragment, totals.key_at(chosen[index].0), input, start, end)
  }

  prove every run, weight in totals {
    weight <= 0
      or (telling.size == limit and every fragment in telling { fragment.weight >= weight })
      or any fragment in telling { shows(fragment, run, input, start, end) }
  } by {
    if totals.position(run) is some(at) {
      prove numbered[at] == (at, weight)
      if chosen.find((at, weight)) is some(index) {
        prove shows(telling[index], run, input, start, end)
      }
    }
  }

  prove every weights: List<Int> {
    if weights.size == end - start and are_added(Totals(), totals, input, start, order, weights) {
      are_heaviest(telling, input, start, order, limit, weights)
    }
  }

  telling
}

// Adds the weight of each symbol in start..end to the run that leads up to it. New runs go at the
// end, in the order in which they're weighed.
pub fn add_weights(
  edit totals: Totals,
  input: Sequence,
  start: Size,
  end: Size,
  order: Order,
  weight_at: pure fn(Int) -> Int,
) {
  require start <= end <= input.symbols.size

  claim every run, _ in totals {
    (old totals).has(run) or count_in(run, input, start, end) > 0
  }

  claim any weights: List<Int> {
    weights.size == end - start
      and (every at in start..end {
        weigh(at, weight_at) returns _ and weights[at - start] == weigh(at, weight_at)
      })
      and are_added(old totals, totals, input, start, order, weights)
  }

  spec var weights = List<Int>()
  for last in start..end {
    invariant weights.size == last - start and every at in start..last {
      weigh(at, weight_at) returns _ and weights[at - start] == weigh(at, weight_at)
    }

    invariant every run, _ in totals {
      (old totals).has(run) or any at in start..end { occurs_at(at, run, input, end) }
    }

    invariant are_added(old totals, totals, input, start, order, weights)

    weight = weigh(last, weight_at)
    proof weight_grows(input, start, order, weights, weight)
    spec weights = weights + [weight]

    // In a short text, the space that's added at the end leaves the fragment where it was.
    is_repeat = last > start
      and input.offset(last) == input.offset(last + 1)
      and input.offset(max(start, last - order)) == input.offset(max(start, last + 1 - order))
    shown = if is_repeat { last - 1 } else { last }
    first = max(start, shown + 1 - order)

    // The space that's added at each end of a text has no width, so by itself it shows nothing.
    if input.offset(first) == input.offset(shown + 1) { continue }

    totals.get_or_insert(input.symbols[first..shown + 1], 0) += weight
  }
}

// A claim can say that a call of a named function returns, but can't say that of a closure.
fn weigh(at: Int, weight_at: pure fn(Int) -> Int) -> Int { weight_at(at) }

// Keeps the heaviest of those that have any weight. A tie keeps its order.
pub fn heaviest<T: Copy + Equal>(
  fragments: [T],
  limit: Size,
  weight: pure fn(T) -> Int,
) -> List<T> {
  claim result.size <= limit
  claim every fragment in result { fragments.has(fragment) and weight(fragment) > 0 }
  claim every late in 0..result.size {
    every early in 0..late { weight(result[early]) >= weight(result[late]) }
  }

  claim every fragment in fragments {
    weight(fragment) <= 0
      or result.has(fragment)
      or (result.size == limit and every other in result { weight(other) >= weight(fragment) })
  }

  var telling = fragments.filter(fragment => weight(fragment) > 0)
  telling.sort_with((a, b) => weight(a) > weight(b))
  copy telling.first_items(limit)
}

// `weights` has one for each symbol from start on. Each run has gained the weight of the symbols
// whose own run it is, which is the longest that ends with them. One that's new is some symbol's.
spec fn are_added(
  before: Totals,
  after: Totals,
  input: Sequence,
  start: Int,
  order: Int,
  weights: [Int],
) -> Bool {
  (every key: List<Symbol> {
    (after.get(key) else 0)
      == (before.get(key) else 0) + weight_of(key, input, start, order, weights)
  })
    and every key, _ in after {
      before.has(key) or any at in start..start + weights.size {
        not key.is_empty() and key == run_to(at, input, start, order)
      }
    }
}

// Each fragment is a part of start..end that isn't empty and has weight, and the heaviest is first.
pub spec fn are_telling(fragments: [Fragment], start: Int, end: Int) -> Bool {
  (every fragment in fragments {
    start <= fragment.start < fragment.end <= end and fragment.weight > 0
  })
    and every late in 0..fragments.size {
      every early in 0..late { fragments[early].weight >= fragments[late].weight }
    }
}

// `weights` has one for each symbol from start on. Each fragment has the weight of the symbols
// whose own run it is, and the count of all the places where it occurs. A run that has weight is
// only left out if the list is full of others that are at least as heavy.
pub spec fn are_heaviest(
  fragments: [Fragment],
  input: Sequence,
  start: Int,
  order: Int,
  limit: Int,
  weights: [Int],
) -> Bool {
  opaque
  end = start + weights.size
  (every fragment in fragments {
    any last in start..end {
      shows(fragment, run_to(last, input, start, order), input, start, end)
        and fragment.weight
          == weight_of(run_to(last, input, start, order), input, start, order, weights)
    }
  })
    and every last in start..end {
      run = run_to(last, input, start, order)
      weight = weight_of(run, input, start, order, weights)
      weight <= 0
        or (fragments.size == limit and every fragment in fragments { fragment.weight >= weight })
        or any fragment in fragments { shows(fragment, run, input, start, end) }
    }
}

// Adds up the weights of the symbols whose own run this is.
spec fn weight_of(run: [Symbol], input: Sequence, start: Int, order: Int, weights: [Int]) -> Int {
  if run.is_empty() { return 0 }
  range_list(0, weights.size)
    .sum(at => if run_to(start + at, input, start, order) == run { weights[at] } else { 0 })
}

// A symbol's own run: the symbols that lead up to it. It's empty if they have no width in the
// source.
spec fn run_to(at: Int, input: Sequence, start: Int, order: Int) -> [Symbol] {
  last = last_shown(at, input, start, order)
  first = max(start, last + 1 - order)
  if 0 <= first <= last < input.symbols.size and input.offset(first) < input.offset(last + 1) {
    input.symbols[first..last + 1]
  } else {
    []
  }
}

// The fragment is at the run's first place in start..end, and its count is that of all its places.
spec fn shows(fragment: Fragment, run: [Symbol], input: Sequence, start: Int, end: Int) -> Bool {
  is_first_place(fragment.start, fragment.end, run, input, start, end)
    and fragment.count == count_in(run, input, start, end)
}

// A symbol's weight goes to the fragment before, if its own would be the same part of the source.
spec fn last_shown(at: Int, input: Sequence, start: Int, order: Int) -> Int {
  if not (0 <= start < at < input.symbols.size and order >= 1) { return at }
  place = (input.offset(max(start, at + 1 - order)), input.offset(at + 1))
  if place == (input.offset(max(start, at - order)), input.offset(at)) { at - 1 } else { at }
}

// One more symbol only adds to the weight of the run that ends with it.
proof fn weight_grows(input: Sequence, start: Int, order: Int, weights: [Int], next: Int) {
  claim every run: List<Symbol> {
    weight_of(run, input, start, order, weights + [next])
      == weight_of(run, input, start, order, weights)
        + if not run.is_empty() and run_to(start + weights.size, input, start, order) == run {
          next
        } else {
          0
        }
  }
}
