// Finds the fragments of the input that did most to bring about a verdict.

import ./profile { Order }
import ./sequence { Sequence, Symbol }

// A short run of the input. Its weight, in thousandths of a bit, is how much its last symbol spoke
// for the verdict after the ones before it, over all the times that it occurs.
pub data Fragment {
  // Where it first occurs, as positions in the source.
  start: Size,
  end: Size,
  count: Size,
  weight: Int,
}

// Lists the heaviest fragments of the symbols in start..end, heaviest first, and in a tie the
// earliest first. `weight_at` says how much the symbol at an index spoke for the verdict.
pub fn most_telling(
  input: Sequence,
  start: Size,
  end: Size,
  order: Order,
  limit: Size,
  weight_at: pure fn(Int) -> Int,
) -> List<Fragment> {
  require start <= end <= input.symbols.size

  claim result.size <= limit
  claim are_telling(result, input.offset(start), input.offset(end))

  var fragments = Map<List<Symbol>, Fragment>()
  for last in start..end {
    invariant every _, fragment in fragments {
      input.offset(start) <= fragment.start < fragment.end <= input.offset(end)
    }

    first = max(start, last + 1 - order)
    unseen = Fragment {
      start: input.offset(first),
      end: input.offset(last + 1),
      count: 0,
      weight: 0,
    }

    // The space that's added at each end of a text has no width, so by itself it shows nothing.
    if unseen.start == unseen.end { continue }

    edit fragment = fragments.get_or_insert(input.symbols[first..last + 1], unseen)
    fragment.count += 1
    fragment.weight += weight_at(last)
  }

  var telling = fragments.values().filter(fragment => fragment.weight > 0)
  telling.sort_with((a, b) => a.weight > b.weight)
  copy telling.first_items(limit)
}

// Each fragment is a part of start..end that isn't empty and has weight, and the heaviest is first.
pub spec fn are_telling(fragments: [Fragment], start: Int, end: Int) -> Bool {
  (every fragment in fragments {
    start <= fragment.start < fragment.end <= end and fragment.weight > 0
  })
    and every late in 0..fragments.size {
      every early in 0..late { fragments[early].weight >= fragments[late].weight }
    }
}
