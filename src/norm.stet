// Measures how odd a profile finds a symbol, and how much oddness is normal for that profile.
//
// A cost alone can't say whether input fits. Chinese costs more than French does under their own
// profiles, and a long row of digits is cheap under any profile that has seen a year. So input is
// measured in two ways, each against what the profile's own samples score. Misplacement catches
// familiar symbols in a strange order, and rarity catches a strange mix of symbols. They're tested
// apart, since in one sum a row of digits makes up in order for what it lacks in mix.
//
// The constants were chosen by trials on translated program messages, and on made-up codes.

part score

import ./profile { Profile }
import ./sequence { Sequence, Symbol }
import ./smoothing { Cost, Smoothing, bit, cost_of }

// A symbol is misplaced as far as its context fails to take this much off its cost.
const expected_help = 1 * bit

// No symbol scores more on either measure, so that one stray symbol doesn't condemn a sentence.
const max_score = 8 * bit

// A profile of a few symbols finds even its own samples odd, and without these two limits it would
// put up with anything.
const max_mean = 2 * bit
const max_spread = 2 * bit

// Samples of a rigid format hardly vary, and without this it would put up with nothing else.
const min_spread = bit / 2

// However short the input is, it may be this many spreads over its allowance.
const slack_spreads = 3

// How far above the samples' mean an input may score, in standard deviations of one symbol's score.
// At 16, everything fits.
pub type Tolerance = F64 where 0.0 <= it <= 16.0

pub type Norm {
  // The cost of each symbol that was seen, with no context.
  lone_costs: Map<Symbol, Cost>,
  mean_lone_cost: Int,
  misplacement: Limit,
  rarity: Limit,
  is_mostly_non_latin: Bool,
}

// Input may score the allowance for each of its symbols, and the slack once on top of that.
data Limit { allowance: Int, slack: Int }

data Oddness { misplacement: Int, rarity: Int }

// How far some symbols are over their allowances in all, on each measure. It's negative if they're
// under. The slack isn't in it, so those of several inputs can be added up.
pub data Excess { misplacement: Int, rarity: Int }

// The symbols of the samples that come with the same context, each as if it had been left out.
data HeldOut { cost: Cost, lone_cost: Cost, is_seen: Bool, count: Int }

pub fn Norm.new(smoothing: Smoothing, tolerance: Tolerance) -> Norm {
  require not smoothing.profile.counts.is_empty()

  // However odd the samples are, no tolerance near the default waives the rule on non-Latin
  // letters.
  claim if tolerance <= 2.5 and smoothing.profile.is_mostly_non_latin() {
    every input: Sequence, start: Int, end: Int {
      result.is_wrong_script(input, start, end) == input.is_text_without_non_latin(start, end)
    }
  }

  var lone_costs = Map<Symbol, Cost>()
  for fragment, _ in smoothing.profile.counts {
    if fragment is [symbol] { lone_costs[symbol] = cost_of(smoothing.chance(fragment)) }
  }

  samples = held_out(smoothing)
  mean_lone_cost = average(samples, sample => sample.lone_cost)
  Norm {
    lone_costs,
    mean_lone_cost,
    misplacement: Limit.of(
      samples,
      tolerance,
      sample => sample.oddness(mean_lone_cost).misplacement,
    ),
    rarity: Limit.of(samples, tolerance, sample => sample.oddness(mean_lone_cost).rarity),
    is_mostly_non_latin: smoothing.profile.is_mostly_non_latin(),
  }
}

// How far an input with this excess is over the limit, on the measure where it does worse.
pub fn Norm.overrun(self, excess: Excess) -> Int {
  max(excess.misplacement - @misplacement.slack, excess.rarity - @rarity.slack)
}

// Whether the profile is mostly non-Latin letters, and start..end is text that has none. The limits
// can't tell, since a few Latin words make their letters as common as those of a large alphabet.
fn Norm.bars(self, input: Sequence, start: Size, end: Size) -> Bool {
  claim result == @is_wrong_script(input, start, end)

  @is_mostly_non_latin and not @allows_any_symbol() and input.lacks_non_latin(start, end)
}

fn Norm.allows_any_symbol(self) -> Bool { @rarity.allowance >= max_score }

// How far a symbol is over its allowance, on the measure where it does worse.
pub fn Norm.excess(self, symbol: Symbol, cost: Cost) -> Int {
  claim result == max(@misplacement_excess(symbol, cost), @rarity_excess(symbol))

  oddness = @oddness(@lone_costs.get(symbol), cost)
  max(oddness.misplacement - @misplacement.allowance, oddness.rarity - @rarity.allowance)
}

// Prices each symbol three ways: as familiar, as part of something out of order, and as part of
// something rare. The last two pay a measure's allowance in place of its score, so they're cheaper
// just where the symbols are over that allowance.
pub fn Norm.explanations(self, symbols: [Symbol], costs: [Cost]) -> [List<Cost>; 3] {
  require costs.size == symbols.size

  claim every list in result { list.size == symbols.size }
  claim every at, symbol in symbols {
    result[0][at] - result[1][at] == @misplacement_excess(symbol, costs[at])
      and result[0][at] - result[2][at] == @rarity_excess(symbol)
  }

  var familiar = List<Cost>(), misplaced = List<Cost>(), rare = List<Cost>()
  for at, symbol in symbols {
    oddness = @oddness(@lone_costs.get(symbol), costs[at])
    familiar.push(Cost(oddness.misplacement + oddness.rarity))
    misplaced.push(Cost(@misplacement.allowance + oddness.rarity))
    rare.push(Cost(oddness.misplacement + @rarity.allowance))
  }

  [familiar, misplaced, rare]
}

// A symbol has no lone cost if it was never seen.
fn Norm.oddness(self, lone_cost: Cost?, cost: Cost) -> Oddness {
  Oddness.of(cost, lone_cost else return Oddness.unseen(), @mean_lone_cost)
}

fn HeldOut.oddness(self, mean_lone_cost: Int) -> Oddness {
  if @is_seen { Oddness.of(@cost, @lone_cost, mean_lone_cost) } else { Oddness.unseen() }
}

fn Oddness.of(cost: Int, lone_cost: Int, mean_lone_cost: Int) -> Oddness {
  Oddness {
    misplacement: (cost + expected_help - lone_cost).clamp(0, max_score),
    rarity: (lone_cost - mean_lone_cost).clamp(0, max_score),
  }
}

// A symbol that was never seen is as rare as can be, and no context helps it.
fn Oddness.unseen() -> Oddness { Oddness { misplacement: expected_help, rarity: max_score } }

fn Limit.of(samples: [HeldOut], tolerance: Tolerance, score: fn(HeldOut) -> Int) -> Limit {
  claim if tolerance <= 2.5 { result.allowance < max_score }

  mean = average(samples, score)
  variance = average(samples, sample => (score(sample) - mean).pow(2))
  spread = variance.isqrt().clamp(min_spread, max_spread)
  leeway = (tolerance * F64(spread)).to_int() else panic("a tolerance is a small number")
  Limit { allowance: min(mean, max_mean) + leeway, slack: slack_spreads * spread }
}

// This works from the counts, so a merged profile has the norm of one that learned all the samples.
fn held_out(smoothing: Smoothing) -> List<HeldOut> {
  longest_fragments(smoothing.profile).map((fragment, count) => {
    last = fragment.last_items(1)
    HeldOut {
      cost: cost_of(smoothing.held_out_chance(fragment)),
      lone_cost: cost_of(smoothing.held_out_chance(last)),
      is_seen: smoothing.profile.count(last) > 1,
      count,
    }
  })
}

// Counts each symbol of the samples once, under the longest fragment that ends with it. That's
// shorter than the order at the start of a sample, which in a short format is much of it.
fn longest_fragments(profile: Profile) -> Map<List<Symbol>, Int> {
  var counts = profile.counts
  for fragment, count in profile.counts {
    if fragment.size > 1 { counts[fragment[1..]] -= count }
  }

  counts.retain((_, count) => count > 0)
  counts
}

fn average(samples: [HeldOut], measure: fn(HeldOut) -> Int) -> Int {
  weighted = samples.sum(sample => i128(measure(sample)) * sample.count)
  Int(weighted / samples.sum(sample => i128(sample.count)))
}

// On each measure, the symbols are over their allowance by no more than the slack, in all.
pub spec fn Norm.is_within_limits(self, symbols: [Symbol], costs: [Cost]) -> Bool {
  opaque
  costs.size == symbols.size
    and range_list(0, symbols.size).sum(at => @misplacement_excess(symbols[at], costs[at]))
      <= @misplacement.slack
    and symbols.sum(symbol => @rarity_excess(symbol)) <= @rarity.slack
}

// An input with this excess is over one of the limits by at least the amount.
pub spec fn Norm.is_over_by(self, misplacement: Int, rarity: Int, amount: Int) -> Bool {
  misplacement >= @misplacement.slack + amount or rarity >= @rarity.slack + amount
}

pub spec fn Norm.has_common_ground(self, input: Sequence, start: Int, end: Int) -> Bool {
  opaque
  0 <= start <= end <= input.symbols.size
    and (@rarity.allowance >= max_score or any at in start..end {
      not input.is_space(at) and @lone_costs.has(input.symbols[at])
    })
}

pub spec fn Norm.is_wrong_script(self, input: Sequence, start: Int, end: Int) -> Bool {
  opaque
  @is_mostly_non_latin
    and @rarity.allowance < max_score
    and input.is_text_without_non_latin(start, end)
}

// How far a symbol's misplacement is over the allowance, when it has this cost in its context.
pub spec fn Norm.misplacement_excess(self, symbol: Symbol, cost: Int) -> Int {
  help = if @lone_costs.get(symbol) is some(lone_cost) { lone_cost - cost } else { 0 }
  min(max(expected_help - help, 0), max_score) - @misplacement.allowance
}

// How far a symbol's rarity is over the allowance.
pub spec fn Norm.rarity_excess(self, symbol: Symbol) -> Int {
  lone_cost = @lone_costs.get(symbol) else return max_score - @rarity.allowance
  min(max(lone_cost - @mean_lone_cost, 0), max_score) - @rarity.allowance
}
