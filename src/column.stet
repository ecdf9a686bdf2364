// Judges a column of cells as a whole, by what each of its values gets alone.

import ./evidence { Fragment, Fragments, add_fragments, heaviest }
import ./norm { Excess }
import ./profile { Order }
import ./reading { Entry, Verdict }
import ./sequence { Sequence }
import ./settings { Margin, Percent, Settings }
import ./values { Layout, Value }

// A column is mixed if it gets no label, and two labels each have more than the allowed share of
// it.
pub type ColumnVerdict = known(Text) | too_short | mixed | unfamiliar

// The label, or none if the column has none for any reason.
pub fn ColumnVerdict.label(self) -> Str? {
  match self {
    :known(label) => label
    :too_short | :mixed | :unfamiliar => none
  }
}

// A profile's place in a column's ranking: how many values rank it first, and what they all cost.
pub data ColumnCandidate { label: Text, votes: Size, cost: Int }

// A row fits if its cell gets the leader's label alone, and is odd if it clearly doesn't belong.
pub type RowStanding = blank | fits | odd | doubtful

// The verdict is the one that the row's cell gets alone.
pub data Row { verdict: Verdict, standing: RowStanding }

// Like a Fragment, but with its count and weight summed over the values. It first occurs in this
// row, and start and end are positions in that row's cell.
pub data ColumnFragment { row: Size, start: Size, end: Size, count: Size, weight: Int }

pub data ColumnJudgment {
  verdict: ColumnVerdict,
  // Every profile, by most votes, then lowest cost, then label. The first is the leader.
  ranking: List<ColumnCandidate>,
  // One for each cell, whatever the column's verdict.
  rows: List<Row>,
  // The fragments that most favored the label over the second in the ranking, or that were
  // strangest to the leader if the column is unfamiliar.
  telling: List<ColumnFragment>,
}

// The same as a ColumnCandidate, for an entry by its index.
data Tally { index: Size, votes: Size, cost: Int }

pub fn judge(cells: [Sequence], entries: [Entry], settings: Settings) -> ColumnJudgment {
  layout = Layout.of(cells)
  values = layout.first_rows.map(row => Value.of(cells[row], entries, settings))
  tallies = rank_by_votes(values, entries.size)
  leader = tallies.first()?.index
  verdict = verdict_of(values, leader, entries, settings)
  rows = layout.values.map(held => {
    value = values[held else return Row { verdict: :too_short, standing: :blank }]
    Row { verdict: value.verdict, standing: standing_of(value, leader, entries, settings.margin) }
  })

  ranking = tallies.map(tally => ColumnCandidate {
    label: entries[tally.index].label,
    votes: tally.votes,
    cost: tally.cost,
  })

  if tallies.is_empty() or verdict is :too_short | :mixed {
    return ColumnJudgment { verdict, ranking, rows, telling: [] }
  }

  best = entries[tallies[0].index]
  limit = settings.max_fragments
  telling = if verdict is :unfamiliar {
    most_telling(cells, layout.first_rows, best.reach, limit, cell => oddities(cell, best))
  } else {
    others = layout.first_rows.filter(row => rows[row].standing is not :odd)
    rival: read Entry? = if tallies.get(1) is some(second) { entries[second.index] } else { none }
    most_telling(cells, others, best.reach, limit, cell => savings(cell, best, rival))
  }

  ColumnJudgment { verdict, ranking, rows, telling }
}

// In a tie, the earlier entry comes first.
fn rank_by_votes(values: [Value], entry_count: Size) -> List<Tally> {
  var tallies = List.filled_by(entry_count, index => Tally {
    index,
    votes: values.count(value => value.vote == index),
    cost: values.sum(value => value.scores[index].cost),
  })

  tallies.sort_with((a, b) => a.votes > b.votes or (a.votes == b.votes and a.cost < b.cost))
  tallies
}

fn standing_of(value: Value, leader: Size?, entries: [Entry], margin: Margin) -> RowStanding {
  index = leader else return :doubtful
  (entry, score) = (entries[index], value.scores[index])
  if value.verdict.label() == entry.label { return :fits }

  is_another_kind = value.verdict is :known(_)
    and value.vote is some(best)
    and score.cost - value.scores[best].cost >= margin
  overrun = entry.norm.overrun(score.excess)
  if is_another_kind or (overrun > 0 and overrun >= margin) { :odd } else { :doubtful }
}

fn verdict_of(
  values: [Value],
  leader: Size?,
  entries: [Entry],
  settings: Settings,
) -> ColumnVerdict {
  if values.sum(value => value.length) < settings.min_length { return :too_short }

  if leader is some(index) and earns_label(values, index, entries, settings) {
    return :known(entries[index].label)
  }

  common_labels = entries.count(entry => {
    given = values.count(value => value.verdict.label() == entry.label)
    is_over_share(given, values.size, settings.allowed_share)
  })

  if common_labels >= 2 { :mixed } else { :unfamiliar }
}

// Few enough values are odd, and the others pass the leader's test of fit as one input.
fn earns_label(values: [Value], leader: Size, entries: [Entry], settings: Settings) -> Bool {
  others = values.filter(value => standing_of(value, leader, entries, settings.margin) is not :odd)
  excess = Excess {
    misplacement: others.sum(value => value.scores[leader].excess.misplacement),
    rarity: others.sum(value => value.scores[leader].excess.rarity),
  }

  not is_over_share(values.size - others.size, values.size, settings.allowed_share)
    and others.sum(value => value.length) >= settings.min_length
    and entries[leader].norm.overrun(excess) <= 0
    and others.any(value => value.scores[leader].knows_any)
}

fn is_over_share(part: Size, whole: Size, share: Percent) -> Bool { 100 * part > share * whole }

// Lists the heaviest fragments of the cells in these rows, heaviest first, and in a tie the
// earliest first. `weigh` says how much each of a cell's symbols spoke for the verdict.
fn most_telling(
  cells: [Sequence],
  rows: [Size],
  order: Order,
  limit: Size,
  weigh: pure fn(Sequence) -> List<Int>,
) -> List<ColumnFragment> {
  var fragments = Fragments(), first_rows = List<Size>()
  for row in rows {
    cell = cells[row]
    weights = weigh(cell)
    add_fragments(edit fragments, cell, 0, cell.symbols.size, order, at => weights[at])
    first_rows.grow_to(fragments.size, row)
  }

  placed = List.filled_by(fragments.size, at => {
    Fragment { start, end, count, weight } = fragments.value_at(at)
    ColumnFragment { row: first_rows[at], start, end, count, weight }
  })

  heaviest(placed, limit, fragment => fragment.weight)
}

// How strange the leader finds each symbol.
fn oddities(cell: Sequence, leader: Entry) -> List<Int> {
  costs = leader.model.costs(cell.symbols)
  List.filled_by(costs.size, at => leader.norm.excess(cell.symbols[at], costs[at]))
}

// What the leader saves on each symbol over its rival.
fn savings(cell: Sequence, leader: Entry, rival: read Entry?) -> List<Int> {
  costs = leader.model.costs(cell.symbols)
  rival_costs = rival.map(entry => entry.model.costs(cell.symbols))
  List.filled_by(
    costs.size,
    at => leader.saving(cell.symbols[at], costs[at], rival_costs.map(all => all[at])),
  )
}
