// Counts the short runs of symbols in a set of samples.

import ./sequence { Sequence, Symbol }

// How many symbols the longest counted fragment has.
pub type Order = Int where it >= 1

pub const default_order: Order = 4

// A profile holds nothing but counts, and is only smoothed when a classifier is made from it. That
// is what lets two of them be merged exactly.
pub type Profile { pub readonly order: Order, pub readonly counts: Map<List<Symbol>, Int> }
  claim every fragment, count in @counts { 1 <= fragment.size <= @order and count >= 1 }

pub Profile is Equal

// Profiles of different orders can't be merged, since the lower one lacks the longer fragments.
pub data DifferentOrders { first: Order, second: Order }

pub DifferentOrders is Shown {
  fn text(self) -> Text {
    "can't merge a profile of order {@first} with one of order {@second}"
  }
}

pub fn Profile.new(order: Order = default_order) -> Profile {
  claim result.order == order and result.counts.is_empty()

  Profile { order, counts: Map() }
}

// Makes a profile that has learned each of the samples.
pub fn Profile.of(samples: [Sequence], order: Order = default_order) -> Profile {
  claim result.order == order
  claim every fragment: List<Symbol> {
    result.count(fragment) == samples.sum(sample => occurrences(fragment, sample, order))
  }

  var profile = Profile.new(order)
  for sample in samples { profile.learn(sample) }

  profile
}

// How often a fragment was seen. That's 0 for one that's longer than the order.
pub fn Profile.count(self, fragment: [Symbol]) -> Int { @counts.get(fragment) else 0 }

// The size of the longest fragment that was seen. It's the order, unless each sample was shorter.
pub fn Profile.reach(self) -> Order {
  claim result <= @order and every fragment, _ in @counts { fragment.size <= result }
  claim @counts.is_empty() or @counts.any((fragment, _) => fragment.size == result)

  @counts.map((fragment, _) => fragment.size).max() else 1
}

// Counts each fragment of the sample. No fragment runs on from one sample into the next.
pub fn Profile.learn(edit self, sample: Sequence) {
  claim @order == old @order
  claim every fragment: List<Symbol> {
    @count(fragment) == (old self).count(fragment) + occurrences(fragment, sample, @order)
  }

  symbols = sample.symbols

  // Blank text is a single space, and a column's empty cells could outweigh all that it does hold.
  if sample.length(0, symbols.size) == 0 { return }

  for start in 0..symbols.size {
    invariant every fragment: List<Symbol> {
      @count(fragment)
        == (old self).count(fragment)
          + if 1 <= fragment.size <= @order {
            range_list(0, start).count(at => is_at(fragment, symbols, at))
          } else {
            0
          }
    }

    @count_prefixes(symbols[start..].first_items(@order))
  }
}

fn Profile.count_prefixes(edit self, run: [Symbol]) {
  proved require run.size <= @order

  claim @order == old @order
  claim every fragment: List<Symbol> {
    @count(fragment)
      == (old self).count(fragment) + Int(fragment.size >= 1 and is_at(fragment, run, 0))
  }

  for last in 0..run.size {
    invariant every fragment: List<Symbol> {
      @count(fragment)
        == (old self).count(fragment) + Int(1 <= fragment.size <= last and is_at(fragment, run, 0))
    }

    @counts.get_or_insert(run[..last + 1], 0) += 1
  }
}

// Returns the profile that learning the samples of both would have made.
pub fn Profile.merged(self, other: Profile) -> Profile fails DifferentOrders {
  claim fails == (@order != other.order)
  claim if succeeds { result.order == @order }
  claim if succeeds {
    every fragment: List<Symbol> {
      result.count(fragment) == @count(fragment) + other.count(fragment)
    }
  }

  if @order != other.order { fail DifferentOrders { first: @order, second: other.order } }

  var counts = @counts
  for fragment, count in other.counts { counts.get_or_insert(fragment, 0) += count }
  Profile { order: @order, counts }
}

// What one sample should add to a fragment's count. A blank one adds nothing.
pub spec fn occurrences(fragment: [Symbol], sample: Sequence, order: Int) -> Int {
  symbols = sample.symbols
  if not (1 <= fragment.size <= order) or sample.length(0, symbols.size) == 0 { return 0 }
  range_list(0, symbols.size).count(at => is_at(fragment, symbols, at))
}

spec fn is_at(fragment: [Symbol], symbols: [Symbol], at: Int) -> Bool {
  0 <= at and at + fragment.size <= symbols.size and symbols[at..at + fragment.size] == fragment
}
