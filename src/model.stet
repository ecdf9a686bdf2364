// A smoothed profile, compiled into a state machine that takes about one lookup for each symbol.

import ./profile { Profile }
import ./sequence { Symbol }
import ./smoothing { Cost, Smoothing, blind_chance, cost_of }

// A state stands for the longest run of the latest symbols that the profile has as a context. The
// states are numbered by their fragments' positions in the profile, after this one for no context.
const no_context: Size = 0

// What it costs to go to another state.
data Move { cost: Cost, state: Size }

pub type Model {
  // For each state, the symbols that followed it in the samples.
  moves: Map<(Size, Symbol), Move>,
  // For any other symbol, a state falls back on its context without the first symbol.
  fallbacks: List<Move>,
}

pub fn Model.new(smoothing: Smoothing) -> Model {
  profile = smoothing.profile
  var moves = Map<(Size, Symbol), Move>()
  var fallbacks: List<Move> = [
    Move { cost: cost_of(smoothing.share_left([]) * blind_chance), state: no_context },
  ]
  for fragment, _ in profile.counts {
    last = fragment.size - 1
    moves[(state_of(profile, fragment[..last]), fragment[last])] = Move {
      cost: cost_of(smoothing.chance(fragment)),
      state: state_of(profile, fragment.last_items(profile.order - 1)),
    }

    fallbacks.push(Move {
      cost: cost_of(smoothing.share_left(fragment)),
      state: state_of(profile, fragment[1..]),
    })
  }

  Model { moves, fallbacks }
}

fn state_of(profile: Profile, context: [Symbol]) -> Size {
  if context.is_empty() { return no_context }
  1 + (profile.counts.position(context) else panic("each part of a fragment is counted too"))
}

// The cost of each symbol, after those before it.
pub fn Model.costs(self, symbols: [Symbol]) -> List<Cost> {
  claim result.size == symbols.size

  var costs = List<Cost>(), state = no_context
  costs.reserve(symbols.size)
  for symbol in symbols {
    move = @read(state, symbol)
    costs.push(move.cost)
    state = move.state
  }

  costs
}

// The cost of a symbol with nothing before it.
pub fn Model.lone_cost(self, symbol: Symbol) -> Cost {
  claim result == @cost_with_no_context(symbol)

  @read(no_context, symbol).cost
}

// This is for claims, which can't add up the results of a loop that might not end.
pub spec fn Model.cost_with_no_context(self, symbol: Symbol) -> Int {
  move = @moves.get((no_context, symbol)) else return @fallbacks.get(no_context)?.cost else 0
  move.cost
}

fn Model.read(self, from: Size, symbol: Symbol) -> Move {
  var state = from, cost: Cost = 0
  loop {
    if @moves.get((state, symbol)) is some(move) {
      return Move { cost: cost + move.cost, state: move.state }
    }

    fallback = @fallbacks[state]
    cost += fallback.cost
    if state == no_context { return Move { cost, state } }
    state = fallback.state
  }
}
