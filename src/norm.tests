import ./sequence { Sequence }

// The arguments are the cost in context, the cost alone, and the mean cost alone.
fn scores(cost: Int, lone_cost: Int, mean: Int) -> (Int, Int) {
  oddness = Oddness.of(cost, lone_cost, mean)
  (oddness.misplacement, oddness.rarity)
}

test scores {
  3000, 4000, 4500   => (0, 0)
  3500, 4000, 4500   => (500, 0)
  1000, 9000, 4500   => (0, 4500)
  30000, 15000, 4500 => (8000, 8000)
}

test "each symbol of the different samples is held out once" (samples: List<List<u8>>) {
  profile = Profile.of(samples.map(sample => Sequence.of_bytes(sample)), 3)
  var expected = Map<List<Symbol>, Int>()
  for sample in Set.of(samples) {
    for end in 1..=sample.size {
      expected.increment(sample[..end].last_items(3).map(byte => Symbol(byte)))
    }
  }

  expect longest_fragments(profile) == expected
}

test "a profile that finds its own samples odd still has a limit" {
  profile = Profile.of([Sequence.of_bytes("abc")])
  expect Norm.new(Smoothing.new(profile), 1.0).rarity == Limit { allowance: 2500, slack: 1500 }
}

fn Norm.score_of(self, symbols: [Symbol], costs: [Cost]) -> Score {
  @score(Sequence.of_symbols(symbols), 0, symbols.size, costs)
}

fn Norm.fits(self, symbols: [Symbol], costs: [Cost]) -> Bool { @accepts(@score_of(symbols, costs)) }

test "input fits up to the limit on each measure, and no further" {
  limit = Limit { allowance: 500, slack: 1500 }
  lone_costs = Map<Symbol, Cost>.of_pairs([('a', 1000), ('y', 3500), ('z', 3501)])
  norm = Norm {
    lone_costs,
    mean_lone_cost: 1000,
    misplacement: limit,
    rarity: limit,
    is_mostly_non_latin: false,
  }

  expect norm.fits(['a', 'a'], [2000, 500]) and not norm.fits(['a', 'a'], [2000, 501])
  expect norm.fits(['a', 'y'], [0, 0]) and not norm.fits(['a', 'z'], [0, 0])
}

test "the overrun is how far input is past the limit, on the worse measure" {
  limit = Limit { allowance: 500, slack: 1500 }
  lone_costs = Map<Symbol, Cost>.of_pairs([('a', 1000), ('y', 3500)])
  norm = Norm {
    lone_costs,
    mean_lone_cost: 1000,
    misplacement: limit,
    rarity: limit,
    is_mostly_non_latin: false,
  }

  expect norm.score_of(['a', 'y'], [3000, 0]).excess == Excess { misplacement: 2000, rarity: 1500 }
  expect norm.overrun(Excess { misplacement: 2000, rarity: 1500 }) == 500
  expect norm.overrun(Excess { misplacement: -9000, rarity: 1400 }) == -100
}

// The profile's limit on rarity has a slack of 1,500.
fn is_accepted(rarity: Int, knows_any: Bool, is_barred: Bool) -> Bool {
  profile = Profile.of([Sequence.of_bytes("abc")])
  score = Score { cost: 0, excess: Excess { misplacement: 0, rarity }, knows_any, is_barred }
  Norm.new(Smoothing.new(profile), 1.0).accepts(score)
}

test is_accepted {
  1500, true, false  => true
  1501, true, false  => false
  1500, false, false => false
  1500, true, true   => false
}

test "the empty score adds nothing to a sum" (score: Score) {
  expect Score.empty().plus(score) == score
}

// Scores each symbol of the samples by itself, as (misplacement, rarity), and gives the mean cost
// alone.
fn plain_scores(samples: [List<Symbol>], smoothing: Smoothing) -> (List<(Int, Int)>, Int) {
  all = samples.flat_map(sample => copy sample)
  fragments = samples.flat_map(
    sample => List.filled_by(sample.size, at => copy sample[..at + 1].last_items(3))
  )
  lone_costs = all.map(symbol => Int(cost_of(smoothing.held_out_chance([symbol]))))
  mean = lone_costs.sum() / all.size
  scores = List.filled_by(all.size, at => {
    if all.count(symbol => symbol == all[at]) == 1 { return (1000, 8000) }
    cost = Int(cost_of(smoothing.held_out_chance(fragments[at])))
    ((cost + 1000 - lone_costs[at]).clamp(0, 8000), (lone_costs[at] - mean).clamp(0, 8000))
  })

  (scores, mean)
}

// At a tolerance of 0.5.
fn plain_limit(values: [Int]) -> Limit {
  mean = values.sum() / values.size
  spread = (values.sum(value => (value - mean).pow(2)) / values.size).isqrt().clamp(500, 2000)
  Limit { allowance: min(mean, 2000) + spread / 2, slack: 3 * spread }
}

// With this many, some letters are common, and others occur once or twice.
type Letter = u32 where it < 8

test "the limits are those of scoring each symbol of the samples" (
  first: List<Letter>,
  second: List<Letter>,
) {
  samples = [first + [0], second].map(sample => sample.map(letter => Symbol(letter)))
  profile = Profile.of(samples.map(sample => Sequence.of_symbols(sample)), 3)
  smoothing = Smoothing.new(profile)
  (all_scores, mean_lone_cost) = plain_scores(Set.of(samples).keys(), smoothing)

  norm = Norm.new(smoothing, 0.5)
  expect norm.mean_lone_cost == mean_lone_cost
  expect norm.misplacement == plain_limit(all_scores.map(score => score.0))
  expect norm.rarity == plain_limit(all_scores.map(score => score.1))
  expect norm.lone_costs == Map.of(
    samples.flat_map(sample => copy sample),
    symbol => (symbol, cost_of(smoothing.chance([symbol]))),
  )
}
