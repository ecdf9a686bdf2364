// Says how a value stands with its column's leader.

part of column

fn standing_of(value: Value, leader: Size?, entries: [Entry], margin: Margin) -> RowStanding {
  claim (result is :odd) == (leader is some(index) and is_odd(value, index, entries[index], margin))

  index = leader else return :doubtful
  (entry, score) = (entries[index], value.scores[index])
  if value.verdict.label() == entry.label { return :fits }
  if score.is_barred and value.verdict is not :too_short { return :odd }

  is_another_kind = value.verdict is :known(_)
    and value.vote is some(best)
    and score.cost - value.scores[best].cost >= margin
  overrun = entry.norm.overrun(score.excess)
  if is_another_kind or (overrun > 0 and overrun >= margin) { :odd } else { :doubtful }
}

// Each cell has a row, which is blank just if the cell is, and fits just if its own label is the
// leader's.
pub spec fn has_rows_of(column: ColumnJudgment, cells: [Sequence]) -> Bool {
  column.rows.size == cells.size and every at, row in column.rows {
    (row.standing is :blank) == cells[at].is_blank()
      and (row.standing is :fits)
        == (row.verdict is :known(label) and column.ranking.first()?.label == label)
  }
}

// The value doesn't get the leader's label alone. It's clear of it by the margin in one of two
// ways, or is long enough and barred from it.
spec fn is_odd(value: Value, leader: Int, entry: Entry, margin: Int) -> Bool {
  score = value.scores.get(leader) else return false
  if value.verdict is :known(label) {
    if label == entry.label { return false }
    if value.vote is some(best)
        and value.scores.get(best) is some(own)
        and own.cost + margin <= score.cost {
      return true
    }
  }

  entry.norm.is_over_by(score.excess.misplacement, score.excess.rarity, max(margin, 1))
    or (score.is_barred and value.verdict is not :too_short)
}
