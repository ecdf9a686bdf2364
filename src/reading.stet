// Reads one input with every profile, so that any part of it can then be judged.

part proofs/reading

import ./evidence { Fragment, are_heaviest, are_telling, most_telling }
import ./model { Model }
import ./norm { Norm }
import ./profile { Order }
import ./ranking { Standing, rank }
import ./route { Leg, cheapest_route, is_cheapest, pays }
import ./sequence { Sequence }
import ./settings { Settings }
import ./smoothing { Cost }

// The last two are the reasons that input can be unknown.
pub type Verdict = known(Text) | too_short | unfamiliar

// The label, or none if the input is unknown for either reason.
pub fn Verdict.label(self) -> Str? {
  match self {
    :known(label) => label
    :too_short | :unfamiliar => none
  }
}

// All that a classifier keeps of a profile.
pub data Entry { label: Text, order: Order, model: Model, norm: Norm }

// Whether the profile puts up with the input as a whole. This is for the claims on `identify`.
pub fn Entry.fits(self, input: Sequence) -> Bool {
  @norm.fits(input.symbols, @model.costs(input.symbols))
}

pub type Reading {
  entries: [Entry],
  pub readonly settings: Settings,
  pub readonly input: read Sequence,
  // For each entry, the cost of each symbol.
  columns: List<List<Cost>>,
}
  claim @columns.size == @entries.size
  claim every column in @columns { column.size == @input.symbols.size }
  claim every index, entry in @entries { @columns[index] == entry.model.costs(@input.symbols) }

pub fn Reading.new(entries: [Entry], settings: Settings, input: Sequence) -> Reading {
  claim identical(result.entries, entries)
    and identical(result.settings, settings)
    and identical(result.input, input)

  Reading {
    entries,
    settings,
    input,
    columns: entries.map(entry => entry.model.costs(input.symbols)),
  }
}

// Ranks the entries by the symbols in start..end.
pub fn Reading.standings(self, start: Size, end: Size) -> List<Standing> {
  rank(@columns, start, end)
}

pub fn Reading.is_too_short(self, start: Size, end: Size) -> Bool {
  @input.length(start, end) < @settings.min_length
}

pub fn Reading.verdict(self, start: Size, end: Size) -> Verdict {
  claim @deserves(start, end, result)

  if @is_too_short(start, end) { return :too_short }

  // Only the best is asked. A vaguer profile might put up with the input, but it isn't the answer.
  best = @standings(start, end).first() else return :unfamiliar
  entry = @entries[best.index]
  is_fit = entry.norm.fits(@input.symbols[start..end], @columns[best.index][start..end])
  if is_fit { :known(entry.label) } else { :unfamiliar }
}

// Lists the fragments in start..end that did most for the verdict on it.
pub fn Reading.telling(self, start: Size, end: Size, verdict: Verdict) -> List<Fragment> {
  require start <= end <= @input.symbols.size

  claim result.size <= @settings.max_fragments
  claim are_telling(result, @input.offset(start), @input.offset(end))
  claim @speak_for(result, start, end, verdict)

  standings = @standings(start, end)
  if verdict is :too_short or standings.is_empty() { return [] }

  best = standings[0].index
  rival = (standings.get(1) else standings[0]).index
  entry = @entries[best]
  costs = @columns[best]
  prove @is_best(best, start, end)
  prove @entries.size == 1 or @is_runner_up(rival, best, start, end)

  telling = most_telling(@input, start, end, entry.order, @settings.max_fragments, at => {
    symbol = @input.symbols[at]
    if verdict is :unfamiliar { return entry.norm.excess(symbol, costs[at]) }

    // With no runner-up, a profile is compared with itself without its contexts.
    rival_cost = if rival == best { entry.model.lone_cost(symbol) } else { @columns[rival][at] }
    Int(rival_cost) - costs[at]
  })

  prove @are_best_support(telling, start, end, verdict, best, rival)
  telling
}

// Cuts the input where the best profile changes, and then where that profile starts or stops
// fitting. Returns the index at which each piece ends.
//
// One route can't do both. Profiles are compared by their costs, but each has its own idea of a
// poor fit, so there's no one cost that could stand for unfamiliar material.
pub fn Reading.piece_ends(self) -> List<Size> {
  claim rise_to(result, @input.symbols.size)
  claim every end in result { end == @input.symbols.size or @is_paid_for(end) }

  // The ends are those of the pieces of each leg of a cheapest route among the profiles.
  claim if not @entries.is_empty() and not @input.symbols.is_empty() {
    any legs: List<Leg> {
      is_cheapest(legs, @columns, @penalties()) and every at in 0..=@input.symbols.size {
        result.has(at) == legs.any(leg => @piece_ends_in(leg, @penalties()).has(at))
      }
    }
  }

  if @entries.is_empty() or @input.symbols.is_empty() { return [@input.symbols.size] }

  penalties = @penalties()
  legs = cheapest_route(@columns, penalties)
  var ends = List<Size>()
  for done, leg in legs {
    invariant if done == 0 { ends.is_empty() } else { rise_to(ends, legs[done - 1].end) }
    invariant every end in ends { end == @input.symbols.size or @is_paid_for(end) }
    invariant every at in 0..=@input.symbols.size {
      ends.has(at) == legs[..done].any(each => @piece_ends_in(each, penalties).has(at))
    }

    prove if done + 1 < legs.size { @pays_for_another_profile(leg.end) } by {
      prove pays(
        @columns[leg.choice],
        @columns[legs[done + 1].choice],
        leg.start,
        leg.end,
        legs[done + 1].end,
        @penalty_at(leg.end),
      )
    }

    ends.append(@piece_ends_in(leg, penalties))
  }

  ends
}

// What a switch is charged just before each symbol.
fn Reading.penalties(self) -> List<Size> {
  claim result.size == @input.symbols.size
  claim every at, charge in result { charge == @penalty_at(at) }

  penalty = @settings.switch_penalty
  List<Size>.filled_by(@input.symbols.size, at => if @input.is_clean_cut(at) {
    penalty
  } else {
    2 * penalty
  })
}

fn Reading.piece_ends_in(self, leg: Leg, penalties: [Size]) -> List<Size> {
  require leg.start < leg.end
  proved require every at, charge in penalties { charge == @penalty_at(at) }

  claim rise_to(result, leg.end) and result.all(end => end >= leg.start)
  claim every end in result { end == leg.end or @pays_for_another_fit(end) }

  // The ends are those of a cheapest route among the explanations that the leg's profile has for
  // its symbols, with the penalties for those same places.
  claim any pieces: List<Leg> {
    is_cheapest(
      pieces,
      @entries[leg.choice].norm.explanations(
        @input.symbols[leg.start..leg.end],
        @columns[leg.choice][leg.start..leg.end],
      ),
      penalties[leg.start..leg.end],
    )
      and result.size == pieces.size
      and every index, piece in pieces { result[index] == leg.start + piece.end }
  }

  Leg { start, end, choice } = leg
  explanations =
    @entries[choice].norm.explanations(@input.symbols[start..end], @columns[choice][start..end])
  pieces = cheapest_route(explanations, penalties[start..end])
  prove every index in 1..pieces.size { @pays_for_another_fit(start + pieces[index].start) } by {
    @fit_pays(choice, start, end, explanations, pieces[index - 1], pieces[index])
  }

  pieces.map(piece => start + piece.end)
}

// A cut just before this symbol saves its penalty, in one of two ways.
pub spec fn Reading.is_paid_for(self, at: Int) -> Bool {
  @pays_for_another_profile(at) or @pays_for_another_fit(at)
}

// One profile is the cheaper just before the cut, and another just after it.
spec fn Reading.pays_for_another_profile(self, at: Int) -> Bool {
  opaque
  any before in @columns {
    any after in @columns {
      any start in 0..at {
        any end in at + 1..=@input.symbols.size {
          pays(before, after, start, at, end, @penalty_at(at))
        }
      }
    }
  }
}

// The same for two of a profile's explanations, as where its own kind of material gives way to
// something that it finds odd.
spec fn Reading.pays_for_another_fit(self, at: Int) -> Bool {
  opaque
  any index in 0..@entries.size {
    any before in 0..3 {
      any after in 0..3 {
        any start in 0..at {
          any end in at + 1..=@input.symbols.size {
            @saving(index, before, start, at) - @saving(index, after, start, at) >= @penalty_at(at)
              and @saving(index, after, at, end) - @saving(index, before, at, end)
                >= @penalty_at(at)
          }
        }
      }
    }
  }
}

// What a profile saves on the symbols in start..end by one of its three explanations for them: as
// familiar, as out of order, or as rare.
spec fn Reading.saving(self, index: Int, explanation: Int, start: Int, end: Int) -> Int {
  range_list(start, end).sum(at => @saving_at(index, explanation, at))
}

spec fn Reading.saving_at(self, index: Int, explanation: Int, at: Int) -> Int {
  if not (0 <= index < @entries.size and 0 <= at < @input.symbols.size) { return 0 }
  norm = @entries[index].norm
  match explanation {
    1 => norm.misplacement_excess(@input.symbols[at], @columns[index][at])
    2 => norm.rarity_excess(@input.symbols[at])
    else => 0
  }
}

// A switch is charged twice in the middle of a word, and once anywhere else.
spec fn Reading.penalty_at(self, at: Int) -> Int {
  @settings.switch_penalty * if @input.is_mid_word(at) { 2 } else { 1 }
}

// The symbols in start..end get a label exactly if there are enough of them and they fit their best
// profile, and then it's that profile's.
pub spec fn Reading.deserves(self, start: Int, end: Int, verdict: Verdict) -> Bool {
  opaque
  if not (0 <= start <= end <= @input.symbols.size) { return false }
  if @input.length(start, end) < @settings.min_length { return verdict is :too_short }
  if @entries.is_empty() { return verdict is :unfamiliar }

  any best, entry in @entries {
    @is_best(best, start, end)
      and if entry.norm.is_within_limits(@input.symbols[start..end], @columns[best][start..end]) {
        verdict is :known(label) and label == entry.label
      } else {
        verdict is :unfamiliar
      }
  }
}

// No entry finds the symbols in start..end cheaper than this one does, and no earlier one as cheap.
spec fn Reading.is_best(self, best: Int, start: Int, end: Int) -> Bool {
  0 <= best < @entries.size
    and 0 <= start <= end <= @input.symbols.size
    and every other in 0..@entries.size {
      gap = @columns[other][start..end].sum() - @columns[best][start..end].sum()
      if other < best { gap > 0 } else { gap >= 0 }
    }
}

// The fragments are the heaviest in start..end, as weighed by the profiles that do best there.
pub spec fn Reading.speak_for(
  self,
  fragments: [Fragment],
  start: Int,
  end: Int,
  verdict: Verdict,
) -> Bool {
  opaque
  if verdict is :too_short or @entries.is_empty() { return fragments.is_empty() }

  any best in 0..@entries.size {
    any rival in 0..@entries.size {
      @is_best(best, start, end)
        and (@entries.size == 1 or @is_runner_up(rival, best, start, end))
        and @are_best_support(fragments, start, end, verdict, best, rival)
    }
  }
}

spec fn Reading.are_best_support(
  self,
  fragments: [Fragment],
  start: Int,
  end: Int,
  verdict: Verdict,
  best: Int,
  rival: Int,
) -> Bool {
  opaque
  0 <= best < @entries.size and any weights: List<Int> {
    weights.size == end - start
      and (every at in start..end { weights[at - start] == @support(verdict, best, rival, at) })
      and are_heaviest(
        fragments,
        @input,
        start,
        @entries[best].order,
        @settings.max_fragments,
        weights,
      )
  }
}

// Of the entries other than the best, none finds the symbols in start..end cheaper than this one.
spec fn Reading.is_runner_up(self, rival: Int, best: Int, start: Int, end: Int) -> Bool {
  0 <= rival < @entries.size
    and rival != best
    and 0 <= start <= end <= @input.symbols.size
    and every other in 0..@entries.size {
      other == best or @columns[rival][start..end].sum() <= @columns[other][start..end].sum()
    }
}

// How much one symbol speaks for a verdict: by being odd on either measure, or by favoring the best
// profile over its rival. A profile that has no rival but itself is compared with itself without
// its contexts.
spec fn Reading.support(self, verdict: Verdict, best: Int, rival: Int, at: Int) -> Int {
  if not (0 <= best < @entries.size
      and 0 <= rival < @entries.size
      and 0 <= at < @input.symbols.size) {
    return 0
  }

  (entry, symbol, cost) = (@entries[best], @input.symbols[at], @columns[best][at])
  if verdict is :unfamiliar {
    max(entry.norm.misplacement_excess(symbol, cost), entry.norm.rarity_excess(symbol))
  } else if rival == best {
    entry.model.cost_with_no_context(symbol) - cost
  } else {
    @columns[rival][at] - cost
  }
}

pub spec fn rise_to(ends: [Size], last: Int) -> Bool {
  ends.last() == last
    and (every end in ends { end <= last })
    and every at in 1..ends.size { ends[at - 1] <= ends[at] }
}
