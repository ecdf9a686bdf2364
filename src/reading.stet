// Reads one input with every profile, so that any part of it can then be judged.

part cuts, summary, proofs/cuts, proofs/reading, proofs/summary

import ./evidence { Fragment, are_heaviest, are_telling, most_telling }
import ./model { Model }
import ./norm { Norm, Score }
import ./profile { Order }
import ./ranking { Ranked, rank }
import ./route { Leg, cheapest_route, is_cheapest, pays }
import ./sequence { Sequence, Symbol }
import ./settings { Settings }
import ./smoothing { Cost }

// The last two are the reasons that input can be unknown.
pub type Verdict = known(Text) | too_short | unfamiliar

// The label, or none if the input is unknown for either reason.
pub fn Verdict.label(self) -> Str? {
  match self {
    :known(label) => label
    :too_short | :unfamiliar => none
  }
}

// All that a classifier keeps of a profile. No cost depends on more symbols than the reach, so no
// telling fragment is longer.
pub data Entry { label: Text, reach: Order, model: Model, norm: Norm }

// The verdict on symbols that are long enough, and that rank this entry first.
fn Entry.verdict(self, score: Score) -> Verdict {
  if @norm.accepts(score) { :known(@label) } else { :unfamiliar }
}

// How much a symbol with this cost speaks for a verdict. For unfamiliar input, that's how odd the
// profile finds it. For a label, it's what the profile saves over its rival, or with no rival, over
// itself without its contexts.
pub fn Entry.weight(
  self,
  symbol: Symbol,
  cost: Cost,
  rival_cost: Cost?,
  is_unfamiliar: Bool,
) -> Int {
  if is_unfamiliar { return @norm.excess(symbol, cost) }
  Int(rival_cost else @model.lone_cost(symbol)) - cost
}

pub type Reading {
  entries: [Entry],
  pub readonly settings: Settings,
  pub readonly input: read Sequence,
  // For each entry, the cost of each symbol.
  pub readonly costs: List<List<Cost>>,
}
  claim @costs.size == @entries.size
  claim every list in @costs { list.size == @input.symbols.size }
  claim every index, entry in @entries { @costs[index] == entry.model.costs(@input.symbols) }

pub fn Reading.new(entries: [Entry], settings: Settings, input: Sequence) -> Reading {
  claim identical(result.entries, entries)
    and identical(result.settings, settings)
    and identical(result.input, input)

  Reading {
    entries,
    settings,
    input,
    costs: entries.map(entry => entry.model.costs(input.symbols)),
  }
}

// Ranks the entries by the symbols in start..end.
pub fn Reading.ranking(self, start: Size, end: Size) -> List<Ranked> { rank(@costs, start, end) }

pub fn Reading.is_too_short(self, start: Size, end: Size) -> Bool {
  @input.length(start, end) < @settings.min_length
}

pub fn Reading.verdict(self, start: Size, end: Size) -> Verdict {
  claim @deserves(start, end, result)

  if @is_too_short(start, end) { return :too_short }

  // Only the best is asked. A vaguer profile might put up with the input, but it isn't the answer.
  best = @ranking(start, end).first() else return :unfamiliar
  @entries[best.index].verdict(@score(best.index, start, end))
}

// Lists the fragments in start..end that did most for the verdict on it.
pub fn Reading.telling(self, start: Size, end: Size, verdict: Verdict) -> List<Fragment> {
  require start <= end <= @input.symbols.size

  claim result.size <= @settings.max_fragments
  claim are_telling(result, @input.offset(start), @input.offset(end))
  claim @speak_for(result, start, end, verdict)

  ranking = @ranking(start, end)
  if verdict is :too_short or ranking.is_empty() { return [] }

  best = ranking[0].index
  rival = (ranking.get(1) else ranking[0]).index
  entry = @entries[best]
  best_costs = @costs[best]

  // These are the two entries that the claim on the fragments is about.
  prove @is_best(best, start, end)
  prove @entries.size == 1 or @is_runner_up(rival, best, start, end)

  is_unfamiliar = verdict is :unfamiliar
  has_rival = rival != best and not is_unfamiliar
  telling = most_telling(@input, start, end, entry.reach, @settings.max_fragments, at => {
    rival_cost: Cost? = if has_rival { @costs[rival][at] } else { none }
    entry.weight(@input.symbols[at], best_costs[at], rival_cost, is_unfamiliar)
  })

  prove @are_best_support(telling, start, end, verdict, best, rival)
  telling
}

// Whether the profile puts up with the input as a whole, whose symbols have these costs. This is
// for the claims on `identify`, so it doesn't call Norm.accepts, which they check.
pub spec fn Entry.fits(self, input: Sequence, costs: [Cost]) -> Bool {
  @norm.is_within_limits(input.symbols, costs)
    and @norm.has_common_ground(input, 0, input.symbols.size)
    and not @norm.is_wrong_script(input, 0, input.symbols.size)
}

// The symbols in start..end get a label exactly if there are enough of them and they fit their best
// profile, and then it's that profile's.
pub spec fn Reading.deserves(self, start: Int, end: Int, verdict: Verdict) -> Bool {
  opaque
  if not (0 <= start <= end <= @input.symbols.size) { return false }
  if @input.length(start, end) < @settings.min_length { return verdict is :too_short }
  if @entries.is_empty() { return verdict is :unfamiliar }

  any best, entry in @entries {
    is_fit = entry.norm.is_within_limits(@input.symbols[start..end], @costs[best][start..end])
      and entry.norm.has_common_ground(@input, start, end)
      and not entry.norm.is_wrong_script(@input, start, end)
    @is_best(best, start, end)
      and if is_fit {
        verdict is :known(label) and label == entry.label
      } else {
        verdict is :unfamiliar
      }
  }
}

// No entry finds the symbols in start..end cheaper than this one does, and no earlier one as cheap.
spec fn Reading.is_best(self, best: Int, start: Int, end: Int) -> Bool {
  0 <= best < @entries.size
    and 0 <= start <= end <= @input.symbols.size
    and every other in 0..@entries.size {
      gap = @costs[other][start..end].sum() - @costs[best][start..end].sum()
      if other < best { gap > 0 } else { gap >= 0 }
    }
}

// The fragments are the heaviest in start..end, as weighed by the profiles that do best there.
pub spec fn Reading.speak_for(
  self,
  fragments: [Fragment],
  start: Int,
  end: Int,
  verdict: Verdict,
) -> Bool {
  opaque
  if verdict is :too_short or @entries.is_empty() { return fragments.is_empty() }

  any best in 0..@entries.size {
    any rival in 0..@entries.size {
      @is_best(best, start, end)
        and (@entries.size == 1 or @is_runner_up(rival, best, start, end))
        and @are_best_support(fragments, start, end, verdict, best, rival)
    }
  }
}

spec fn Reading.are_best_support(
  self,
  fragments: [Fragment],
  start: Int,
  end: Int,
  verdict: Verdict,
  best: Int,
  rival: Int,
) -> Bool {
  opaque
  0 <= best < @entries.size and any weights: List<Int> {
    weights.size == end - start
      and (every at in start..end { weights[at - start] == @support(verdict, best, rival, at) })
      and are_heaviest(
        fragments,
        @input,
        start,
        @entries[best].reach,
        @settings.max_fragments,
        weights,
      )
  }
}

// Of the entries other than the best, none finds the symbols in start..end cheaper than this one.
spec fn Reading.is_runner_up(self, rival: Int, best: Int, start: Int, end: Int) -> Bool {
  0 <= rival < @entries.size
    and rival != best
    and 0 <= start <= end <= @input.symbols.size
    and every other in 0..@entries.size {
      other == best or @costs[rival][start..end].sum() <= @costs[other][start..end].sum()
    }
}

// How much one symbol speaks for a verdict: by being odd on either measure, or by favoring the best
// profile over its rival. A profile that has no rival but itself is compared with itself without
// its contexts.
spec fn Reading.support(self, verdict: Verdict, best: Int, rival: Int, at: Int) -> Int {
  if not (0 <= best < @entries.size
      and 0 <= rival < @entries.size
      and 0 <= at < @input.symbols.size) {
    return 0
  }

  (entry, symbol, cost) = (@entries[best], @input.symbols[at], @costs[best][at])
  if verdict is :unfamiliar {
    max(entry.norm.misplacement_excess(symbol, cost), entry.norm.rarity_excess(symbol))
  } else if rival == best {
    entry.model.cost_with_no_context(symbol) - cost
  } else {
    @costs[rival][at] - cost
  }
}
