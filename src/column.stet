// Judges a column of cells as a whole, by what each of its values gets alone.

part proofs/column

import ./evidence { Totals, add_weights, heaviest }
import ./norm { Score }
import ./places { Places, are_places_in, count_in_row, places_in }
import ./reading { Entry, Verdict }
import ./sequence { Sequence, Symbol }
import ./settings { Margin, Percent, Settings }
import ./values {
  Layout, Value, are_values, has_values_of, same_cells_give_same_values, value_samples,
  is_verdict_alone, same_samples_get_one_verdict, value_rows,
}

// A column is mixed if it gets no label, and more than the allowed share of it has labels other
// than its commonest. Unless two labels each have that much, no more than that may be unfamiliar.
pub type ColumnVerdict = known(Text) | too_short | mixed | unfamiliar

// The label, or none if the column has none for any reason.
pub fn ColumnVerdict.label(self) -> Str? {
  match self {
    :known(label) => label
    :too_short | :mixed | :unfamiliar => none
  }
}

// A profile's place in a column's ranking: how many values rank it first, and what they all cost.
pub data ColumnCandidate { label: Text, votes: Size, cost: Int }

// A row fits if its cell gets the leader's label alone, and is odd if it clearly doesn't belong.
pub type RowStanding = blank | fits | odd | doubtful

// The verdict is the one that the row's cell gets alone.
pub data Row { verdict: Verdict, standing: RowStanding }

// Like a Fragment, but with its count and weight summed over the values. It first occurs in this
// row, and start and end are positions in that row's cell.
pub data ColumnFragment { row: Size, start: Size, end: Size, count: Size, weight: Int }

pub data ColumnJudgment {
  verdict: ColumnVerdict,
  // Every profile, by most votes, then lowest cost, then label. The first is the leader.
  ranking: List<ColumnCandidate>,
  // One for each cell, whatever the column's verdict.
  rows: List<Row>,
  // The fragments that most favored the label over the second in the ranking, or that were
  // strangest to the leader if the column is unfamiliar.
  telling: List<ColumnFragment>,
}

// The same as a ColumnCandidate, for an entry by its index.
data Tally { index: Size, votes: Size, cost: Int }

pub fn judge(cells: [Sequence], entries: [Entry], settings: Settings) -> ColumnJudgment {
  proved require are_in_label_order(entries)

  claim is_judgment(result, cells, entries, settings)
  claim ranks_all(result, entries)
  claim has_rows_of(result, cells)
  claim every row, cell in cells {
    is_verdict_alone(result.rows[row].verdict, cell, entries, settings)
  }

  claim has_fair_label(result, cells, settings.allowed_share)
  claim agrees_with_lone_value(result, cells)
  claim shows_parts_of(result, cells) and result.telling.size <= settings.max_fragments
  claim has_true_fragments(result, cells)

  layout = Layout.of(cells)
  values = layout.first_rows.map(row => Value.of(cells[row], entries, settings))
  tallies = rank_by_votes(values, entries.size)
  leader = tallies.first()?.index
  verdict = verdict_of(values, leader, entries, settings)
  rows = layout.values.map(held => {
    value = values[held else return Row { verdict: :too_short, standing: :blank }]
    Row { verdict: value.verdict, standing: standing_of(value, leader, entries, settings.margin) }
  })

  prove every row, cell in cells {
    is_verdict_alone(rows[row].verdict, cell, entries, settings)
  } by {
    if layout.values[row] is some(value) {
      same_samples_get_one_verdict(cells[layout.first_rows[value]], cell, entries, settings)
    }
  }

  prove verdict is not :known(_) or has_few_odd(rows, cells, settings.allowed_share) by {
    if leader is some(index) {
      prove every value, row in layout.first_rows {
        (rows[row].standing is :odd)
          == is_odd(values[value], index, entries[index], settings.margin)
      }

      prove layout.first_rows.count(row => rows.get(row)?.standing == :odd)
        == values.count(value => is_odd(value, index, entries[index], settings.margin))
    }
  }

  proof if values.size == 1 {
    one_value_keeps_its_verdict(values, leader, entries, settings)
  }

  ranking = tallies.map(tally => ColumnCandidate {
    label: entries[tally.index].label,
    votes: tally.votes,
    cost: tally.cost,
  })

  prove every index in 0..entries.size {
    ranking.any(candidate => candidate.label == entries[index].label)
  }

  witnesses = layout.first_rows.filter(row => is_witness(rows[row].standing, verdict))
  telling = telling_of(cells, witnesses, verdict, tallies, entries, settings.max_fragments)
  column = ColumnJudgment { verdict, ranking, rows, telling }
  proof if column.verdict is not :too_short | :mixed {
    witnesses_are_witness_rows(layout.first_rows, column, cells)
  }

  prove follows_from(column, cells, values, entries, settings)
  column
}

// In a tie, the earlier entry comes first.
fn rank_by_votes(values: [Value], entry_count: Size) -> List<Tally> {
  claim result.size == entry_count
  claim every index in 0..entry_count { result.any(tally => tally.index == index) }
  claim every tally in result {
    tally.index < entry_count and tally.votes == values.count(value => value.vote == tally.index)
  }

  claim every late in 0..result.size {
    every early in 0..late {
      (one, other) = (result[early], result[late])
      one.votes > other.votes
        or (one.votes == other.votes
          and (one.cost < other.cost or (one.cost == other.cost and one.index < other.index)))
    }
  }

  var tallies = List.filled_by(entry_count, index => Tally {
    index,
    votes: values.count(value => value.vote == index),
    cost: values.sum(value => value.scores[index].cost),
  })

  tallies.sort_with((a, b) => a.votes > b.votes or (a.votes == b.votes and a.cost < b.cost))
  tallies
}

fn standing_of(value: Value, leader: Size?, entries: [Entry], margin: Margin) -> RowStanding {
  claim (result is :odd) == (leader is some(index) and is_odd(value, index, entries[index], margin))

  index = leader else return :doubtful
  (entry, score) = (entries[index], value.scores[index])
  if value.verdict.label() == entry.label { return :fits }
  if score.is_barred and value.verdict is not :too_short { return :odd }

  is_another_kind = value.verdict is :known(_)
    and value.vote is some(best)
    and score.cost - value.scores[best].cost >= margin
  overrun = entry.norm.overrun(score.excess)
  if is_another_kind or (overrun > 0 and overrun >= margin) { :odd } else { :doubtful }
}

fn verdict_of(
  values: [Value],
  leader: Size?,
  entries: [Entry],
  settings: Settings,
) -> ColumnVerdict {
  claim if result is :known(label) {
    leader is some(index)
      and label == entries[index].label
      and 100 * values.count(value => is_odd(value, index, entries[index], settings.margin))
        <= settings.allowed_share * values.size
  }

  if values.sum(value => value.length) < settings.min_length { return :too_short }

  if leader is some(index) and earns_label(values, index, entries, settings) {
    return :known(entries[index].label)
  }

  if is_mixed(values, entries, settings.allowed_share) { :mixed } else { :unfamiliar }
}

// Two labels are each over the share. Or all but the commonest are over it together, and the
// unfamiliar values aren't.
fn is_mixed(values: [Value], entries: [Entry], share: Percent) -> Bool {
  given = entries.map(entry => values.count(value => value.verdict.label() == entry.label))
  if given.count(count => is_over_share(count, values.size, share)) >= 2 { return true }

  labeled = values.count(value => value.verdict is :known(_))
  unfamiliar = values.count(value => value.verdict is :unfamiliar)
  commonest = given.max() else return false
  is_over_share(labeled - commonest, values.size, share)
    and not is_over_share(unfamiliar, values.size, share)
}

// Few enough values are odd, and the others pass the leader's test of fit as one input.
fn earns_label(values: [Value], leader: Size, entries: [Entry], settings: Settings) -> Bool {
  claim result == deserves_label(values, leader, entries[leader], settings)

  entry = entries[leader]
  var odd_count: Size = 0, length = 0, others = Score.empty()
  for done, value in values {
    invariant odd_count
      == values[..done].count(each => is_odd(each, leader, entry, settings.margin))
    invariant length
      == others_of(values[..done], leader, entry, settings.margin).sum(each => each.length)
    invariant others.excess.misplacement
      == others_of(values[..done], leader, entry, settings.margin)
        .sum(each => each.scores.get(leader)?.excess.misplacement else 0)
    invariant others.excess.rarity == others_of(values[..done], leader, entry, settings.margin)
      .sum(each => each.scores.get(leader)?.excess.rarity else 0)
    invariant others.knows_any == others_of(values[..done], leader, entry, settings.margin)
      .any(each => each.scores.get(leader)?.knows_any == true)
    invariant others.is_barred == others_of(values[..done], leader, entry, settings.margin)
      .all(each => each.scores.get(leader)?.is_barred == true)

    if standing_of(value, leader, entries, settings.margin) is :odd {
      odd_count += 1
      continue
    }

    length += value.length
    others = others.plus(value.scores[leader])
  }

  not is_over_share(odd_count, values.size, settings.allowed_share)
    and length >= settings.min_length
    and entry.norm.accepts(others)
}

fn is_over_share(part: Size, whole: Size, share: Percent) -> Bool { 100 * part > share * whole }

// Whether the fragments of a value with this standing count toward the telling ones.
table is_witness(standing: RowStanding, verdict: ColumnVerdict) -> Bool {
  _    | :too_short or :mixed => false
  _    | :unfamiliar          => true
  :odd | :known(_)            => false
  _    | :known(_)            => true
}

// Lists the fragments of the cells in these rows that did most for the verdict.
fn telling_of(
  cells: [Sequence],
  rows: [Size],
  verdict: ColumnVerdict,
  tallies: [Tally],
  entries: [Entry],
  limit: Size,
) -> List<ColumnFragment> {
  claim result.size <= limit and are_telling_parts(result, cells)
  claim every fragment in result { rows.has(fragment.row) and is_true_in(fragment, cells, rows) }

  leader = entries[tallies.first()?.index else return []]
  is_unfamiliar = verdict is :unfamiliar
  rival: read Entry? = if not is_unfamiliar and tallies.get(1) is some(second) {
    entries[second.index]
  } else {
    none
  }

  var totals = Totals()
  for done, row in rows {
    invariant all_occur_in(totals, cells, rows[..done])

    cell = cells[row]
    costs = leader.model.costs(cell.symbols)
    rival_costs = rival.map(entry => entry.model.costs(cell.symbols))
    add_weights(edit totals, cell, 0, cell.symbols.size, leader.reach, at => {
      leader.weight(cell.symbols[at], costs[at], rival_costs.map(all => all[at]), is_unfamiliar)
    })
  }

  place_heaviest(totals, cells, rows, limit)
}

// Finds where the heaviest runs occur in these rows. They're listed heaviest first, and in a tie
// the earliest first.
fn place_heaviest(
  take totals: Totals,
  cells: [Sequence],
  rows: [Size],
  limit: Size,
) -> List<ColumnFragment> {
  proved require all_occur_in(totals, cells, rows)

  claim result.size <= limit and are_telling_parts(result, cells)
  claim every fragment in result { rows.has(fragment.row) and is_true_in(fragment, cells, rows) }

  // Unlike in a single input, a run's first place may be before any where it was weighed. So the
  // totals' order can't settle a tie, and all the runs that tie are looked for.
  lightest = heaviest(totals.values(), limit, weight => weight).last() else return []
  totals.retain((_, weight) => weight >= lightest)
  found = places_in(totals.keys(), cells, rows)
  var placed = totals.map((run, weight) => {
    Places { count, row, start, end } = found[run]
    ColumnFragment { row, start, end, count, weight }
  })

  prove every fragment in placed {
    is_true_in(fragment, cells, rows)
      and rows.has(fragment.row)
      and fragment.row < cells.size
      and fragment.start < fragment.end <= cells[fragment.row].source_size()
  }

  placed.sort_by(fragment => (fragment.row, fragment.end, fragment.start))
  heaviest(placed, limit, fragment => fragment.weight)
}

pub spec fn are_in_label_order(entries: [Entry]) -> Bool {
  every late in 0..entries.size {
    every early in 0..late { entries[early].label < entries[late].label }
  }
}

// The ranking has every entry once, by most votes, then lowest cost, then label.
pub spec fn ranks_all(column: ColumnJudgment, entries: [Entry]) -> Bool {
  column.ranking.size == entries.size
    and (every entry in entries {
      column.ranking.any(candidate => candidate.label == entry.label)
    })
    and every late in 0..column.ranking.size {
      every early in 0..late {
        (one, other) = (column.ranking[early], column.ranking[late])
        one.votes > other.votes
          or (one.votes == other.votes
            and (one.cost < other.cost or (one.cost == other.cost and one.label < other.label)))
      }
    }
}

// Each cell has a row, which is blank just if the cell is, and fits just if its own label is the
// leader's.
pub spec fn has_rows_of(column: ColumnJudgment, cells: [Sequence]) -> Bool {
  column.rows.size == cells.size and every at, row in column.rows {
    (row.standing is :blank) == cells[at].is_blank()
      and (row.standing is :fits)
        == (row.verdict is :known(label) and column.ranking.first()?.label == label)
  }
}

// If there's a label, it's the leader's, and no more than this percentage of the values are odd.
pub spec fn has_fair_label(column: ColumnJudgment, cells: [Sequence], share: Int) -> Bool {
  :known(label) = column.verdict else return true
  column.ranking.first()?.label == label and has_few_odd(column.rows, cells, share)
}

// If the column has just one value, its verdict is the one that the value gets alone.
pub spec fn agrees_with_lone_value(column: ColumnJudgment, cells: [Sequence]) -> Bool {
  [row] = value_rows(cells, cells.size) else return true
  column.rows.get(row) is some(only) and is_same_verdict(column.verdict, only.verdict)
}

spec fn is_same_verdict(verdict: ColumnVerdict, alone: Verdict) -> Bool {
  match alone {
    :known(label) => verdict is :known(same) and same == label
    :too_short => verdict is :too_short
    :unfamiliar => verdict is :unfamiliar
  }
}

spec fn has_few_odd(rows: [Row], cells: [Sequence], share: Int) -> Bool {
  opaque
  firsts = value_rows(cells, cells.size)
  100 * firsts.count(row => rows.get(row)?.standing == :odd) <= share * firsts.size
}

// The value doesn't get the leader's label alone. It's clear of it by the margin in one of two
// ways, or is long enough and barred from it.
spec fn is_odd(value: Value, leader: Int, entry: Entry, margin: Int) -> Bool {
  score = value.scores.get(leader) else return false
  if value.verdict is :known(label) {
    if label == entry.label { return false }
    if value.vote is some(best)
        and value.scores.get(best) is some(own)
        and own.cost + margin <= score.cost {
      return true
    }
  }

  entry.norm.is_over_by(score.excess.misplacement, score.excess.rarity, max(margin, 1))
    or (score.is_barred and value.verdict is not :too_short)
}

spec fn others_of(values: [Value], leader: Int, entry: Entry, margin: Int) -> [Value] {
  values.filter(value => not is_odd(value, leader, entry, margin))
}

spec fn deserves_label(values: [Value], leader: Int, entry: Entry, settings: Settings) -> Bool {
  odd_count = values.count(value => is_odd(value, leader, entry, settings.margin))
  others = others_of(values, leader, entry, settings.margin)
  misplacement = others.sum(value => value.scores.get(leader)?.excess.misplacement else 0)
  rarity = others.sum(value => value.scores.get(leader)?.excess.rarity else 0)
  100 * odd_count <= settings.allowed_share * values.size
    and others.sum(value => value.length) >= settings.min_length
    and not entry.norm.is_over_by(misplacement, rarity, 1)
    and others.any(value => value.scores.get(leader)?.knows_any == true)
    and not others.all(value => value.scores.get(leader)?.is_barred == true)
}

// The fragments are from rows that the verdict rests on.
pub spec fn shows_parts_of(column: ColumnJudgment, cells: [Sequence]) -> Bool {
  are_telling_parts(column.telling, cells) and every fragment in column.telling {
    column.verdict is :unfamiliar
      or (column.verdict is :known(_) and column.rows.get(fragment.row)?.standing != :odd)
  }
}

// Each fragment has its true count and first place among the values that aren't odd, or among all
// of them if the column is unfamiliar.
pub spec fn has_true_fragments(column: ColumnJudgment, cells: [Sequence]) -> Bool {
  every fragment in column.telling { is_true_in(fragment, cells, witness_rows(column, cells)) }
}

spec fn all_occur_in(totals: Totals, cells: [Sequence], rows: [Int]) -> Bool {
  every run, _ in totals { rows.sum(row => count_in_row(run, cells, row)) > 0 }
}

spec fn witness_rows(column: ColumnJudgment, cells: [Sequence]) -> [Int] {
  value_rows(cells, cells.size)
    .filter(row => column.verdict is :unfamiliar or column.rows.get(row)?.standing != :odd)
}

spec fn is_true_in(fragment: ColumnFragment, cells: [Sequence], rows: [Int]) -> Bool {
  opaque
  ColumnFragment { row, start, end, count, .. } = fragment
  count > 0 and any run: List<Symbol> {
    are_places_in(Places { count, row, start, end }, run, cells, rows)
  }
}

// Each fragment is a part of its row's cell that isn't empty and has weight, and the heaviest is
// first.
spec fn are_telling_parts(fragments: [ColumnFragment], cells: [Sequence]) -> Bool {
  (every fragment in fragments {
    fragment.row < cells.size
      and fragment.start < fragment.end <= cells[fragment.row].source_size()
      and fragment.weight > 0
  })
    and every late in 0..fragments.size {
      every early in 0..late { fragments[early].weight >= fragments[late].weight }
    }
}

// The judgment depends on the cells only through their values.
pub spec fn is_judgment(
  column: ColumnJudgment,
  cells: [Sequence],
  entries: [Entry],
  settings: Settings,
) -> Bool {
  any values: List<Value> { follows_from(column, cells, values, entries, settings) }
}

spec fn follows_from(
  column: ColumnJudgment,
  cells: [Sequence],
  values: [Value],
  entries: [Entry],
  settings: Settings,
) -> Bool {
  if not (rank_by_votes(values, entries.size) returns _) { return false }
  tallies = rank_by_votes(values, entries.size)
  leader = tallies.first()?.index
  are_values(values, cells, entries, settings)
    and column.ranking.size == tallies.size
    and (every at, tally in tallies {
      candidate = column.ranking[at]
      candidate.label == entries.get(tally.index)?.label
        and candidate.votes == tally.votes
        and candidate.cost == tally.cost
    })
    and verdict_of(values, leader, entries, settings) returns _
    and column.verdict == verdict_of(values, leader, entries, settings)
    and column.rows.size == cells.size
    and every row, cell in cells {
      if cell.is_blank() {
        column.rows[row].standing is :blank
      } else {
        any at, sample in value_samples(cells) {
          sample == cell.sample()
            and standing_of(values[at], leader, entries, settings.margin) returns _
            and column.rows[row].standing
              == standing_of(values[at], leader, entries, settings.margin)
        }
      }
    }
}

// They have the same verdict and ranking, and cells that are the same have the same standing.
pub spec fn are_alike(
  one: ColumnJudgment,
  first: [Sequence],
  other: ColumnJudgment,
  second: [Sequence],
) -> Bool {
  one.verdict == other.verdict
    and one.ranking == other.ranking
    and one.rows.size == first.size
    and other.rows.size == second.size
    and every left in 0..first.size {
      every right in 0..second.size {
        if first[left].sample() == second[right].sample() {
          one.rows[left].standing == other.rows[right].standing
        }
      }
    }
}
