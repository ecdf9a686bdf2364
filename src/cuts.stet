// Finds where a reading's input is cut into pieces, and says what makes a cut worth its penalty.

part of reading

// Cuts the input where the best profile changes, and then where that profile starts or stops
// fitting. Returns the index at which each piece ends.
//
// One route can't do both. Profiles are compared by their costs, but each has its own idea of a
// poor fit, so there's no one cost that could stand for unfamiliar material.
pub fn Reading.piece_ends(self) -> List<Size> {
  claim rise_to(result, @input.symbols.size)
  claim every end in result { end == @input.symbols.size or @is_paid_for(end) }

  // The ends are those of the pieces of each leg of a cheapest route among the profiles.
  claim if not @entries.is_empty() and not @input.symbols.is_empty() {
    any legs: List<Leg> {
      is_cheapest(legs, @costs, @penalties()) and every at in 0..=@input.symbols.size {
        result.has(at) == legs.any(leg => @piece_ends_in(leg, @penalties()).has(at))
      }
    }
  }

  if @entries.is_empty() or @input.symbols.is_empty() { return [@input.symbols.size] }

  penalties = @penalties()
  legs = cheapest_route(@costs, penalties)
  var ends = List<Size>()
  for done, leg in legs {
    invariant if done == 0 { ends.is_empty() } else { rise_to(ends, legs[done - 1].end) }
    invariant every at in 0..=@input.symbols.size {
      ends.has(at) == legs[..done].any(each => @piece_ends_in(each, penalties).has(at))
    }

    ends.append(@piece_ends_in(leg, penalties))
  }

  ends
}

// What a switch is charged just before each symbol.
fn Reading.penalties(self) -> List<Size> {
  claim result.size == @input.symbols.size
  claim every at, charge in result { charge == @penalty_at(at) }

  penalty = @settings.switch_penalty
  List<Size>.filled_by(@input.symbols.size, at => if @input.is_clean_cut(at) {
    penalty
  } else {
    2 * penalty
  })
}

fn Reading.piece_ends_in(self, leg: Leg, penalties: [Size]) -> List<Size> {
  require leg.start < leg.end
  proved require every at, charge in penalties { charge == @penalty_at(at) }

  claim rise_to(result, leg.end) and result.all(end => end >= leg.start)
  claim every end in result { end == leg.end or @pays_for_another_fit(end) }

  // The ends are those of a cheapest route among the explanations that the leg's profile has for
  // its symbols, with the penalties for those same places.
  claim any pieces: List<Leg> {
    is_cheapest(
      pieces,
      @entries[leg.choice].norm.explanations(
        @input.symbols[leg.start..leg.end],
        @costs[leg.choice][leg.start..leg.end],
      ),
      penalties[leg.start..leg.end],
    )
      and result.size == pieces.size
      and every index, piece in pieces { result[index] == leg.start + piece.end }
  }

  Leg { start, end, choice } = leg
  explanations =
    @entries[choice].norm.explanations(@input.symbols[start..end], @costs[choice][start..end])
  pieces = cheapest_route(explanations, penalties[start..end])
  prove every index in 1..pieces.size { @pays_for_another_fit(start + pieces[index].start) } by {
    @fit_pays(choice, start, end, explanations, pieces[index - 1], pieces[index])
  }

  pieces.map(piece => start + piece.end)
}

// A cut just before this symbol saves its penalty, in one of two ways.
pub spec fn Reading.is_paid_for(self, at: Int) -> Bool {
  @pays_for_another_profile(at) or @pays_for_another_fit(at)
}

// One profile is the cheaper just before the cut, and another just after it.
spec fn Reading.pays_for_another_profile(self, at: Int) -> Bool {
  opaque
  any before in @costs {
    any after in @costs {
      any start in 0..at {
        any end in at + 1..=@input.symbols.size {
          pays(before, after, start, at, end, @penalty_at(at))
        }
      }
    }
  }
}

// The same for two of a profile's explanations, as where its own kind of material gives way to
// something that it finds odd.
spec fn Reading.pays_for_another_fit(self, at: Int) -> Bool {
  opaque
  any index in 0..@entries.size {
    any before in 0..3 {
      any after in 0..3 {
        any start in 0..at {
          any end in at + 1..=@input.symbols.size {
            @saving(index, before, start, at) - @saving(index, after, start, at) >= @penalty_at(at)
              and @saving(index, after, at, end) - @saving(index, before, at, end)
                >= @penalty_at(at)
          }
        }
      }
    }
  }
}

// What a profile saves on the symbols in start..end by one of its three explanations for them: as
// familiar, as out of order, or as rare.
spec fn Reading.saving(self, index: Int, explanation: Int, start: Int, end: Int) -> Int {
  range_list(start, end).sum(at => @saving_at(index, explanation, at))
}

spec fn Reading.saving_at(self, index: Int, explanation: Int, at: Int) -> Int {
  if not (0 <= index < @entries.size and 0 <= at < @input.symbols.size) { return 0 }
  norm = @entries[index].norm
  match explanation {
    1 => norm.misplacement_excess(@input.symbols[at], @costs[index][at])
    2 => norm.rarity_excess(@input.symbols[at])
    else => 0
  }
}

// A switch is charged twice in the middle of a word, and once anywhere else.
spec fn Reading.penalty_at(self, at: Int) -> Int {
  @settings.switch_penalty * if @input.is_mid_word(at) { 2 } else { 1 }
}

pub spec fn rise_to(ends: [Size], last: Int) -> Bool {
  ends.last() == last
    and (every end in ends { end <= last })
    and every at in 1..ends.size { ends[at - 1] <= ends[at] }
}
