// Judges a column of cells as a whole, by what each of its values gets alone.

import ./reading { Entry, Verdict }
import ./sequence { Sequence }
import ./settings { Margin, Settings }
import ./values { Layout, Value }

// A profile's place in a column's ranking: how many values rank it first, and what they all cost.
pub data ColumnCandidate { label: Text, votes: Size, cost: Int }

// A row fits if its cell gets the leader's label alone, and is odd if it clearly doesn't belong.
pub type RowStanding = blank | fits | odd | doubtful

// The verdict is the one that the row's cell gets alone.
pub data Row { verdict: Verdict, standing: RowStanding }

pub data ColumnJudgment {
  // Every profile, by most votes, then lowest cost, then label. The first is the leader.
  ranking: List<ColumnCandidate>,
  // One for each cell, whatever the column's verdict.
  rows: List<Row>,
}

// The same as a ColumnCandidate, for an entry by its index.
data Tally { index: Size, votes: Size, cost: Int }

pub fn judge(cells: [Sequence], entries: [Entry], settings: Settings) -> ColumnJudgment {
  layout = Layout.of(cells)
  values = layout.first_rows.map(row => Value.of(cells[row], entries, settings))
  tallies = rank_by_votes(values, entries.size)
  leader = tallies.first()?.index
  ColumnJudgment {
    ranking: tallies.map(tally => ColumnCandidate {
      label: entries[tally.index].label,
      votes: tally.votes,
      cost: tally.cost,
    }),
    rows: layout.values.map(held => {
      value = values[held else return Row { verdict: :too_short, standing: :blank }]
      Row { verdict: value.verdict, standing: standing_of(value, leader, entries, settings.margin) }
    }),
  }
}

// In a tie, the earlier entry comes first.
fn rank_by_votes(values: [Value], entry_count: Size) -> List<Tally> {
  var tallies = List.filled_by(entry_count, index => Tally {
    index,
    votes: values.count(value => value.vote == index),
    cost: values.sum(value => value.scores[index].cost),
  })

  tallies.sort_with((a, b) => a.votes > b.votes or (a.votes == b.votes and a.cost < b.cost))
  tallies
}

fn standing_of(value: Value, leader: Size?, entries: [Entry], margin: Margin) -> RowStanding {
  index = leader else return :doubtful
  (entry, score) = (entries[index], value.scores[index])
  if value.verdict.label() == entry.label { return :fits }

  is_another_kind = value.verdict is :known(_)
    and value.vote is some(best)
    and score.cost - value.scores[best].cost >= margin
  overrun = entry.norm.overrun(score.excess)
  if is_another_kind or (overrun > 0 and overrun >= margin) { :odd } else { :doubtful }
}
