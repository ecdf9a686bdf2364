// Gives a column its verdict, from its values and its leader.

part of column

fn verdict_of(
  values: [Value],
  leader: Size?,
  entries: [Entry],
  settings: Settings,
) -> ColumnVerdict {
  claim if result is :known(label) {
    leader is some(index)
      and label == entries[index].label
      and 100 * values.count(value => is_odd(value, index, entries[index], settings.margin))
        <= settings.allowed_share * values.size
  }

  if values.sum(value => value.length) < settings.min_length { return :too_short }

  if leader is some(index) and earns_label(values, index, entries, settings) {
    return :known(entries[index].label)
  }

  if is_mixed(values, entries, settings.allowed_share) { :mixed } else { :unfamiliar }
}

// Few enough values are odd, and the others pass the leader's test of fit as one input.
fn earns_label(values: [Value], leader: Size, entries: [Entry], settings: Settings) -> Bool {
  claim result == deserves_label(values, leader, entries[leader], settings)

  entry = entries[leader]
  var odd_count: Size = 0, length = 0, others = Score.empty()
  for done, value in values {
    invariant odd_count
      == values[..done].count(each => is_odd(each, leader, entry, settings.margin))
    invariant length
      == others_of(values[..done], leader, entry, settings.margin).sum(each => each.length)
    invariant others.excess.misplacement
      == others_of(values[..done], leader, entry, settings.margin)
        .sum(each => each.scores.get(leader)?.excess.misplacement else 0)
    invariant others.excess.rarity == others_of(values[..done], leader, entry, settings.margin)
      .sum(each => each.scores.get(leader)?.excess.rarity else 0)
    invariant others.knows_any == others_of(values[..done], leader, entry, settings.margin)
      .any(each => each.scores.get(leader)?.knows_any == true)
    invariant others.is_barred == others_of(values[..done], leader, entry, settings.margin)
      .all(each => each.scores.get(leader)?.is_barred == true)

    if standing_of(value, leader, entries, settings.margin) is :odd {
      odd_count += 1
      continue
    }

    length += value.length
    others = others.plus(value.scores[leader])
  }

  not is_over_share(odd_count, values.size, settings.allowed_share)
    and length >= settings.min_length
    and entry.norm.accepts(others)
}

// Two labels are each over the share. Or all but the commonest are over it together, and the
// unfamiliar values aren't.
fn is_mixed(values: [Value], entries: [Entry], share: Percent) -> Bool {
  given = entries.map(entry => values.count(value => value.verdict.label() == entry.label))
  if given.count(count => is_over_share(count, values.size, share)) >= 2 { return true }

  labeled = values.count(value => value.verdict is :known(_))
  unfamiliar = values.count(value => value.verdict is :unfamiliar)
  commonest = given.max() else return false
  is_over_share(labeled - commonest, values.size, share)
    and not is_over_share(unfamiliar, values.size, share)
}

fn is_over_share(part: Size, whole: Size, share: Percent) -> Bool { 100 * part > share * whole }

// If there's a label, it's the leader's, and no more than this percentage of the values are odd.
pub spec fn has_fair_label(column: ColumnJudgment, cells: [Sequence], share: Int) -> Bool {
  :known(label) = column.verdict else return true
  column.ranking.first()?.label == label and has_few_odd(column.rows, cells, share)
}

spec fn has_few_odd(rows: [Row], cells: [Sequence], share: Int) -> Bool {
  opaque
  firsts = value_rows(cells, cells.size)
  100 * firsts.count(row => rows.get(row)?.standing == :odd) <= share * firsts.size
}

// If the column has just one value, its verdict is the one that the value gets alone.
pub spec fn agrees_with_lone_value(column: ColumnJudgment, cells: [Sequence]) -> Bool {
  [row] = value_rows(cells, cells.size) else return true
  column.rows.get(row) is some(only) and is_same_verdict(column.verdict, only.verdict)
}

spec fn is_same_verdict(verdict: ColumnVerdict, alone: Verdict) -> Bool {
  match alone {
    :known(label) => verdict is :known(same) and same == label
    :too_short => verdict is :too_short
    :unfamiliar => verdict is :unfamiliar
  }
}

spec fn deserves_label(values: [Value], leader: Int, entry: Entry, settings: Settings) -> Bool {
  odd_count = values.count(value => is_odd(value, leader, entry, settings.margin))
  others = others_of(values, leader, entry, settings.margin)
  misplacement = others.sum(value => value.scores.get(leader)?.excess.misplacement else 0)
  rarity = others.sum(value => value.scores.get(leader)?.excess.rarity else 0)
  100 * odd_count <= settings.allowed_share * values.size
    and others.sum(value => value.length) >= settings.min_length
    and not entry.norm.is_over_by(misplacement, rarity, 1)
    and others.any(value => value.scores.get(leader)?.knows_any == true)
    and not others.all(value => value.scores.get(leader)?.is_barred == true)
}

spec fn others_of(values: [Value], leader: Int, entry: Entry, margin: Int) -> [Value] {
  values.filter(value => not is_odd(value, leader, entry, margin))
}
