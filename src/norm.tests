import ./sequence { Sequence }

// The arguments are the cost in context, the cost alone, and the mean cost alone.
fn scores(cost: Int, lone_cost: Int, mean: Int) -> (Int, Int) {
  oddness = Oddness.of(cost, lone_cost, mean)
  (oddness.misplacement, oddness.rarity)
}

test scores {
  3000, 4000, 4500   => (0, 0)
  3500, 4000, 4500   => (500, 0)
  1000, 9000, 4500   => (0, 4500)
  30000, 15000, 4500 => (8000, 8000)
}

test "each symbol of the samples is held out once" (samples: List<List<u8>>) {
  profile = Profile.of(samples.map(sample => Sequence.of_bytes(sample)), 3)
  var expected = Map<List<Symbol>, Int>()
  for sample in samples {
    for end in 1..=sample.size {
      expected.increment(sample[..end].last_items(3).map(byte => Symbol(byte)))
    }
  }

  expect longest_fragments(profile) == expected
}

test "a profile that finds its own samples odd still has a limit" {
  profile = Profile.of([Sequence.of_bytes("abc")])
  expect Norm.new(Smoothing.new(profile), 1.0).rarity == Limit { allowance: 2500, slack: 1500 }
}

test "input fits up to the limit on each measure, and no further" {
  limit = Limit { allowance: 500, slack: 1500 }
  lone_costs = Map<Symbol, Cost>.of_pairs([('a', 1000), ('y', 3500), ('z', 3501)])
  norm = Norm { lone_costs, mean_lone_cost: 1000, misplacement: limit, rarity: limit }
  expect norm.fits(['a', 'a'], [2000, 500]) and not norm.fits(['a', 'a'], [2000, 501])
  expect norm.fits(['a', 'y'], [0, 0]) and not norm.fits(['a', 'z'], [0, 0])
}
