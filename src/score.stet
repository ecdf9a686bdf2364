// The test of fit, which every label has to pass, whether it's for an input, a stretch or a column.

part of norm

// How some symbols do under one profile. Scores add up, so that the parts of an input, or the
// values of a column, can be tested as one.
pub data Score {
  cost: Int,
  excess: Excess,
  // Whether the profile has seen any of them, other than white space. The limits can't tell, since
  // the spaces around a strange letter or two make up for them. A tolerance that allows for any
  // symbol allows for these too.
  knows_any: Bool,
  // Whether the rule on non-Latin letters bars them.
  is_barred: Bool,
}

// Whether symbols with this score pass the test of fit.
pub fn Norm.accepts(self, score: Score) -> Bool {
  @overrun(score.excess) <= 0 and score.knows_any and not score.is_barred
}

// Scores the symbols in start..end, which have these costs.
pub fn Norm.score(self, input: Sequence, start: Size, end: Size, costs: [Cost]) -> Score {
  require start <= end <= input.symbols.size and costs.size == end - start

  claim result.cost == costs.sum()
  claim result.excess.misplacement == range_list(0, costs.size)
    .sum(at => @misplacement_excess(input.symbols[start..end][at], costs[at]))
  claim result.excess.rarity == input.symbols[start..end].sum(symbol => @rarity_excess(symbol))
  claim result.knows_any == @has_common_ground(input, start, end)
  claim result.is_barred == @is_wrong_script(input, start, end)

  symbols = input.symbols[start..end]
  var cost = 0, misplacement = 0, rarity = 0, knows_any = @allows_any_symbol()
  for at, symbol in symbols {
    invariant misplacement == range_list(0, at).sum(i => @misplacement_excess(symbols[i], costs[i]))

    // One lookup serves both, so input with no known symbol takes no second pass.
    lone_cost = @lone_costs.get(symbol)
    knows_any = knows_any or (lone_cost is not none and not input.is_space(start + at))
    oddness = @oddness(lone_cost, costs[at])
    cost += costs[at]
    misplacement += oddness.misplacement - @misplacement.allowance
    rarity += oddness.rarity - @rarity.allowance
  }

  Score {
    cost,
    excess: Excess { misplacement, rarity },
    knows_any,
    is_barred: @bars(input, start, end),
  }
}

// Where a sum starts. It's barred because a sum is only barred if all of its parts are.
pub fn Score.empty() -> Score {
  Score {
    cost: 0,
    excess: Excess { misplacement: 0, rarity: 0 },
    knows_any: false,
    is_barred: true,
  }
}

pub fn Score.plus(self, other: Score) -> Score {
  Score {
    cost: @cost + other.cost,
    excess: Excess {
      misplacement: @excess.misplacement + other.excess.misplacement,
      rarity: @excess.rarity + other.excess.rarity,
    },
    knows_any: @knows_any or other.knows_any,
    is_barred: @is_barred and other.is_barred,
  }
}
