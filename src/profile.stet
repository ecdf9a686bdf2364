// Counts the short runs of symbols in a set of samples.

part proofs/profile

import ./sequence { Sample, Sequence, Symbol }

// How many symbols the longest counted fragment has.
pub type Order = Int where it >= 1

pub const default_order: Order = 4

type Counts = Map<List<Symbol>, Int>

// A profile is only smoothed when a classifier is made from it, which lets two be merged exactly.
// It keeps its samples so as to count each once. One that was counted twice would be its own
// evidence when it's held out, and the profile would then expect all input to repeat its samples.
pub type Profile {
  pub readonly order: Order,
  pub readonly counts: Map<List<Symbol>, Int>,
  samples: Set<Sample>,
}
  claim are_sound(@counts, @order)
  // However a profile was made, its counts are those of each of its samples, once.
  claim every fragment: List<Symbol> {
    count_in(@counts, fragment) == total(fragment, @samples.keys(), @order)
  }

pub Profile is Equal

// Profiles of different orders can't be merged, since the lower one lacks the longer fragments.
pub data DifferentOrders { first: Order, second: Order }

pub DifferentOrders is Shown {
  fn text(self) -> Text {
    "can't merge a profile of order {@first} with one of order {@second}"
  }
}

pub fn Profile.new(order: Order = default_order) -> Profile {
  claim result.order == order and result.counts.is_empty() and result.is_of([])

  Profile { order, counts: Map(), samples: Set() }
}

// Makes a profile that has learned each of the samples.
pub fn Profile.of(samples: [Sequence], order: Order = default_order) -> Profile {
  claim result.order == order and result.is_of(samples)

  var profile = Profile.new(order)
  for sample in samples { profile.learn(sample) }

  profile
}

// How often a fragment was seen. That's 0 for one that's longer than the order.
pub fn Profile.count(self, fragment: [Symbol]) -> Int { count_in(@counts, fragment) }

// The size of the longest fragment that was seen. It's the order, unless each sample was shorter.
pub fn Profile.reach(self) -> Order {
  claim result <= @order and every fragment, _ in @counts { fragment.size <= result }
  claim @counts.is_empty() or @counts.any((fragment, _) => fragment.size == result)

  @counts.map((fragment, _) => fragment.size).max() else 1
}

// Whether non-Latin letters are more than half of the symbols that were counted, apart from a
// text's white space.
internal fn Profile.is_mostly_non_latin(self) -> Bool {
  var lead = 0
  for sample in @samples { lead += sample.non_latin_lead() }

  lead > 0
}

// Counts each fragment of the sample, unless it's been learned before. No fragment runs on from one
// sample into the next.
pub fn Profile.learn(edit self, sample: Sequence) {
  spec is_new = not sample.is_blank() and not (old self).has_learned(sample.sample())

  claim @order == old @order
  claim is_new or identical(self, old self)
  claim every other: Sample {
    @has_learned(other) == ((old self).has_learned(other) or (is_new and other == sample.sample()))
  }

  claim every fragment: List<Symbol> {
    @count(fragment)
      == (old self).count(fragment)
        + if is_new { occurrences(fragment, sample.symbols, @order) } else { 0 }
  }

  // Blank text is a single space, and a column's empty cells say nothing of what it does hold.
  if sample.is_blank() { return }

  if @samples.add(sample.sample()) { count_fragments(edit @counts, sample.symbols, @order) }
}

fn count_fragments(edit counts: Counts, symbols: [Symbol], order: Order) {
  proved require are_sound(counts, order)

  claim are_sound(counts, order)
  claim every fragment: List<Symbol> {
    count_in(counts, fragment)
      == count_in(old counts, fragment) + occurrences(fragment, symbols, order)
  }

  for start in 0..symbols.size {
    invariant every fragment: List<Symbol> {
      count_in(counts, fragment)
        == count_in(old counts, fragment)
          + if 1 <= fragment.size <= order {
            range_list(0, start).count(at => is_at(fragment, symbols, at))
          } else {
            0
          }
    }

    count_prefixes(edit counts, symbols[start..].first_items(order))
  }
}

fn count_prefixes(edit counts: Counts, run: [Symbol]) {
  claim every order: Order {
    if run.size <= order and are_sound(old counts, order) { are_sound(counts, order) }
  }

  claim every fragment: List<Symbol> {
    count_in(counts, fragment)
      == count_in(old counts, fragment) + Int(fragment.size >= 1 and is_at(fragment, run, 0))
  }

  for last in 0..run.size {
    invariant every fragment: List<Symbol> {
      count_in(counts, fragment)
        == count_in(old counts, fragment)
          + Int(1 <= fragment.size <= last and is_at(fragment, run, 0))
    }

    counts.get_or_insert(run[..last + 1], 0) += 1
  }
}

fn count_in(counts: Counts, fragment: [Symbol]) -> Int { counts.get(fragment) else 0 }

// Returns the profile that learning the samples of both would have made.
pub fn Profile.merged(take self, other: Profile) -> Profile fails DifferentOrders {
  claim fails == (old @order != other.order)
  claim if succeeds { result.order == other.order }
  claim if succeeds {
    every sample: Sample {
      result.has_learned(sample) == ((old self).has_learned(sample) or other.has_learned(sample))
    }
  }

  if @order != other.order { fail DifferentOrders { first: @order, second: other.order } }

  // Only the samples that both have are counted again, which is far quicker than learning the rest.
  var counts = @counts, samples = @samples, twice = Counts()
  for done in 0..other.samples.size {
    invariant are_sound(twice, other.order)
    invariant every each: Sample {
      samples.has(each) == ((old self).samples.has(each) or other.samples.keys()[..done].has(each))
    }

    invariant every fragment: List<Symbol> {
      total(fragment, samples.keys(), other.order) + count_in(twice, fragment)
        == (old self).count(fragment) + total(fragment, other.samples.keys()[..done], other.order)
    }

    sample = other.samples.key_at(done)
    if not samples.add(sample) { count_fragments(edit twice, sample.symbols, other.order) }
  }

  proof totals_grow_with_samples(old @samples, samples, other.order)
  proof totals_grow_with_samples(other.samples, samples, other.order)
  for fragment, count in other.counts {
    invariant are_sound(counts, other.order)
    invariant every each: List<Symbol> {
      count_in(counts, each)
        == if _rest.has(each) {
          (old self).count(each)
        } else {
          total(each, samples.keys(), other.order)
        }
    }

    counts.get_or_insert(fragment, 0) += count - count_in(twice, fragment)
  }

  Profile { order: other.order, counts, samples }
}

spec fn Profile.has_learned(self, sample: Sample) -> Bool { @samples.has(sample) }

// The profile has learned just these samples, apart from the blank ones.
pub spec fn Profile.is_of(self, samples: [Sequence]) -> Bool {
  every learned: Sample {
    @has_learned(learned) == samples.any(each => not each.is_blank() and each.sample() == learned)
  }
}

spec fn are_sound(counts: Counts, order: Int) -> Bool {
  every fragment, count in counts { 1 <= fragment.size <= order and count >= 1 }
}

// How often a fragment occurs in all of the samples.
spec fn total(fragment: [Symbol], samples: [Sample], order: Int) -> Int {
  samples.sum(sample => occurrences(fragment, sample.symbols, order))
}

// What one sample adds to a fragment's count.
spec fn occurrences(fragment: [Symbol], symbols: [Symbol], order: Int) -> Int {
  if not (1 <= fragment.size <= order) { return 0 }
  range_list(0, symbols.size).count(at => is_at(fragment, symbols, at))
}

spec fn is_at(fragment: [Symbol], symbols: [Symbol], at: Int) -> Bool {
  0 <= at and at + fragment.size <= symbols.size and symbols[at..at + fragment.size] == fragment
}

// So no chain of learning and merging matters, but only the samples that went into it.
pub proof fn same_samples_make_equal_profiles(first: Profile, second: Profile) {
  require first.order == second.order
  require every sample: Sample { first.has_learned(sample) == second.has_learned(sample) }

  claim first == second

  totals_grow_with_samples(first.samples, second.samples, first.order)
  totals_grow_with_samples(second.samples, first.samples, first.order)
}
