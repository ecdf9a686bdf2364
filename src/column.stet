// Judges a column of cells as a whole, by what each of its values gets alone.

import ./evidence { Fragment, Fragments, add_fragments, heaviest }
import ./norm { Excess }
import ./profile { Order }
import ./reading { Entry, Verdict }
import ./sequence { Sequence }
import ./settings { Margin, Percent, Settings }
import ./values { Layout, Value, is_verdict_alone, same_samples_get_one_verdict, value_rows }

// A column is mixed if it gets no label, and two labels each have more than the allowed share of
// it.
pub type ColumnVerdict = known(Text) | too_short | mixed | unfamiliar

// The label, or none if the column has none for any reason.
pub fn ColumnVerdict.label(self) -> Str? {
  match self {
    :known(label) => label
    :too_short | :mixed | :unfamiliar => none
  }
}

// A profile's place in a column's ranking: how many values rank it first, and what they all cost.
pub data ColumnCandidate { label: Text, votes: Size, cost: Int }

// A row fits if its cell gets the leader's label alone, and is odd if it clearly doesn't belong.
pub type RowStanding = blank | fits | odd | doubtful

// The verdict is the one that the row's cell gets alone.
pub data Row { verdict: Verdict, standing: RowStanding }

// Like a Fragment, but with its count and weight summed over the values. It first occurs in this
// row, and start and end are positions in that row's cell.
pub data ColumnFragment { row: Size, start: Size, end: Size, count: Size, weight: Int }

pub data ColumnJudgment {
  verdict: ColumnVerdict,
  // Every profile, by most votes, then lowest cost, then label. The first is the leader.
  ranking: List<ColumnCandidate>,
  // One for each cell, whatever the column's verdict.
  rows: List<Row>,
  // The fragments that most favored the label over the second in the ranking, or that were
  // strangest to the leader if the column is unfamiliar.
  telling: List<ColumnFragment>,
}

// The same as a ColumnCandidate, for an entry by its index.
data Tally { index: Size, votes: Size, cost: Int }

pub fn judge(cells: [Sequence], entries: [Entry], settings: Settings) -> ColumnJudgment {
  proved require are_in_label_order(entries)

  claim ranks_all(result, entries)
  claim has_rows_of(result, cells)
  claim every row, cell in cells {
    is_verdict_alone(result.rows[row].verdict, cell, entries, settings)
  }

  claim has_fair_label(result, cells, settings.allowed_share)
  claim shows_parts_of(result, cells) and result.telling.size <= settings.max_fragments

  layout = Layout.of(cells)
  values = layout.first_rows.map(row => Value.of(cells[row], entries, settings))
  tallies = rank_by_votes(values, entries.size)
  leader = tallies.first()?.index
  verdict = verdict_of(values, leader, entries, settings)
  rows = layout.values.map(held => {
    value = values[held else return Row { verdict: :too_short, standing: :blank }]
    Row { verdict: value.verdict, standing: standing_of(value, leader, entries, settings.margin) }
  })

  prove every row, cell in cells {
    is_verdict_alone(rows[row].verdict, cell, entries, settings)
  } by {
    if layout.values[row] is some(value) {
      same_samples_get_one_verdict(cells[layout.first_rows[value]], cell, entries, settings)
    }
  }

  prove every value, row in layout.first_rows {
    rows[row].standing == standing_of(values[value], leader, entries, settings.margin)
  }

  prove layout.first_rows.count(row => rows.get(row)?.standing == :odd)
    == values.count(value => standing_of(value, leader, entries, settings.margin) is :odd)

  ranking = tallies.map(tally => ColumnCandidate {
    label: entries[tally.index].label,
    votes: tally.votes,
    cost: tally.cost,
  })

  witnesses = layout.first_rows.filter(row => is_witness(rows[row].standing, verdict))
  telling = telling_of(cells, witnesses, verdict, tallies, entries, settings.max_fragments)
  ColumnJudgment { verdict, ranking, rows, telling }
}

// In a tie, the earlier entry comes first.
fn rank_by_votes(values: [Value], entry_count: Size) -> List<Tally> {
  claim result.size == entry_count
  claim every index in 0..entry_count { result.any(tally => tally.index == index) }
  claim every tally in result { tally.index < entry_count }
  claim every late in 0..result.size {
    every early in 0..late {
      (one, other) = (result[early], result[late])
      one.votes > other.votes
        or (one.votes == other.votes
          and (one.cost < other.cost or (one.cost == other.cost and one.index < other.index)))
    }
  }

  var tallies = List.filled_by(entry_count, index => Tally {
    index,
    votes: values.count(value => value.vote == index),
    cost: values.sum(value => value.scores[index].cost),
  })

  tallies.sort_with((a, b) => a.votes > b.votes or (a.votes == b.votes and a.cost < b.cost))
  tallies
}

fn standing_of(value: Value, leader: Size?, entries: [Entry], margin: Margin) -> RowStanding {
  index = leader else return :doubtful
  (entry, score) = (entries[index], value.scores[index])
  if value.verdict.label() == entry.label { return :fits }

  is_another_kind = value.verdict is :known(_)
    and value.vote is some(best)
    and score.cost - value.scores[best].cost >= margin
  overrun = entry.norm.overrun(score.excess)
  if is_another_kind or (overrun > 0 and overrun >= margin) { :odd } else { :doubtful }
}

fn verdict_of(
  values: [Value],
  leader: Size?,
  entries: [Entry],
  settings: Settings,
) -> ColumnVerdict {
  if values.sum(value => value.length) < settings.min_length { return :too_short }

  if leader is some(index) and earns_label(values, index, entries, settings) {
    return :known(entries[index].label)
  }

  common_labels = entries.count(entry => {
    given = values.count(value => value.verdict.label() == entry.label)
    is_over_share(given, values.size, settings.allowed_share)
  })

  if common_labels >= 2 { :mixed } else { :unfamiliar }
}

// Few enough values are odd, and the others pass the leader's test of fit as one input.
fn earns_label(values: [Value], leader: Size, entries: [Entry], settings: Settings) -> Bool {
  others = values.filter(value => standing_of(value, leader, entries, settings.margin) is not :odd)
  excess = Excess {
    misplacement: others.sum(value => value.scores[leader].excess.misplacement),
    rarity: others.sum(value => value.scores[leader].excess.rarity),
  }

  not is_over_share(values.size - others.size, values.size, settings.allowed_share)
    and others.sum(value => value.length) >= settings.min_length
    and entries[leader].norm.overrun(excess) <= 0
    and others.any(value => value.scores[leader].knows_any)
}

fn is_over_share(part: Size, whole: Size, share: Percent) -> Bool { 100 * part > share * whole }

// Whether the fragments of a value with this standing count toward the telling ones.
table is_witness(standing: RowStanding, verdict: ColumnVerdict) -> Bool {
  _    | :too_short or :mixed => false
  _    | :unfamiliar          => true
  :odd | :known(_)            => false
  _    | :known(_)            => true
}

// Lists the fragments of the cells in these rows that did most for the verdict.
fn telling_of(
  cells: [Sequence],
  rows: [Size],
  verdict: ColumnVerdict,
  tallies: [Tally],
  entries: [Entry],
  limit: Size,
) -> List<ColumnFragment> {
  claim result.size <= limit and are_telling_parts(result, cells)
  claim every fragment in result { rows.has(fragment.row) }

  leader = entries[tallies.first()?.index else return []]
  rival: read Entry? = if tallies.get(1) is some(second) { entries[second.index] } else { none }
  most_telling(cells, rows, leader.reach, limit, cell => if verdict is :unfamiliar {
    oddities(cell, leader)
  } else {
    savings(cell, leader, rival)
  })
}

// Lists the heaviest fragments of the cells in these rows, heaviest first, and in a tie the
// earliest first. `weigh` says how much each of a cell's symbols spoke for the verdict.
fn most_telling(
  cells: [Sequence],
  rows: [Size],
  order: Order,
  limit: Size,
  weigh: pure fn(Sequence) -> List<Int>,
) -> List<ColumnFragment> {
  claim result.size <= limit and are_telling_parts(result, cells)
  claim every fragment in result { rows.has(fragment.row) }

  var fragments = Fragments(), first_rows = List<Size>()
  for row in rows {
    invariant first_rows.size == fragments.size and every at, first in first_rows {
      rows.has(first)
        and first < cells.size
        and fragments.value_at(at).start < fragments.value_at(at).end <= cells[first].source_size()
    }

    cell = cells[row]
    weights = weigh(cell)
    add_fragments(edit fragments, cell, 0, cell.symbols.size, order, at => weights[at])
    first_rows.grow_to(fragments.size, row)
  }

  placed = List.filled_by(fragments.size, at => {
    Fragment { start, end, count, weight } = fragments.value_at(at)
    ColumnFragment { row: first_rows[at], start, end, count, weight }
  })

  heaviest(placed, limit, fragment => fragment.weight)
}

// How strange the leader finds each symbol.
fn oddities(cell: Sequence, leader: Entry) -> List<Int> {
  costs = leader.model.costs(cell.symbols)
  List.filled_by(costs.size, at => leader.norm.excess(cell.symbols[at], costs[at]))
}

// What the leader saves on each symbol over its rival.
fn savings(cell: Sequence, leader: Entry, rival: read Entry?) -> List<Int> {
  costs = leader.model.costs(cell.symbols)
  rival_costs = rival.map(entry => entry.model.costs(cell.symbols))
  List.filled_by(
    costs.size,
    at => leader.saving(cell.symbols[at], costs[at], rival_costs.map(all => all[at])),
  )
}

pub spec fn are_in_label_order(entries: [Entry]) -> Bool {
  every late in 0..entries.size {
    every early in 0..late { entries[early].label < entries[late].label }
  }
}

// The ranking has every entry once, by most votes, then lowest cost, then label.
pub spec fn ranks_all(column: ColumnJudgment, entries: [Entry]) -> Bool {
  column.ranking.size == entries.size
    and (every entry in entries {
      column.ranking.any(candidate => candidate.label == entry.label)
    })
    and every late in 0..column.ranking.size {
      every early in 0..late {
        (one, other) = (column.ranking[early], column.ranking[late])
        one.votes > other.votes
          or (one.votes == other.votes
            and (one.cost < other.cost or (one.cost == other.cost and one.label < other.label)))
      }
    }
}

// Each cell has a row, which is blank just if the cell is, and fits just if its own label is the
// leader's.
pub spec fn has_rows_of(column: ColumnJudgment, cells: [Sequence]) -> Bool {
  column.rows.size == cells.size and every at, row in column.rows {
    (row.standing is :blank) == cells[at].is_blank()
      and (row.standing is :fits)
        == (row.verdict is :known(label) and column.ranking.first()?.label == label)
  }
}

// If there's a label, it's the leader's, and no more than this percentage of the values are odd.
pub spec fn has_fair_label(column: ColumnJudgment, cells: [Sequence], share: Int) -> Bool {
  :known(label) = column.verdict else return true
  firsts = value_rows(cells, cells.size)
  column.ranking.first()?.label == label
    and 100 * firsts.count(row => column.rows.get(row)?.standing == :odd) <= share * firsts.size
}

// The fragments are from rows that the verdict rests on.
pub spec fn shows_parts_of(column: ColumnJudgment, cells: [Sequence]) -> Bool {
  are_telling_parts(column.telling, cells) and every fragment in column.telling {
    column.verdict is :unfamiliar
      or (column.verdict is :known(_) and column.rows.get(fragment.row)?.standing != :odd)
  }
}

// Each fragment is a part of its row's cell that isn't empty and has weight, and the heaviest is
// first.
spec fn are_telling_parts(fragments: [ColumnFragment], cells: [Sequence]) -> Bool {
  (every fragment in fragments {
    fragment.row < cells.size
      and fragment.start < fragment.end <= cells[fragment.row].source_size()
      and fragment.weight > 0
  })
    and every late in 0..fragments.size {
      every early in 0..late { fragments[early].weight >= fragments[late].weight }
    }
}
