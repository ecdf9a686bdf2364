// Judges columns of a million short cells, whose answers are known.

import profilefit { Classifier, ColumnJudgment, Sequence, Settings }
import random
import ./support/samples { sample_classifier }
import ./support/wrong { Wrong }

const row_count = 1_000_000

fn timed(classifier: Classifier, name: Str, cells: [Sequence]) -> ColumnJudgment {
  started = Clock.monotonic()
  column = classifier.judge_column(cells)
  Console.print("judged {cells.size} {name} in {Clock.monotonic() - started}")
  column
}

// Each part number is different, and every hundredth row has one of a few Russian phrases.
fn judge_part_numbers(classifier: Classifier) {
  prefixes = ["KT", "AB", "ZX", "QX", "MN", "RS", "LP", "TR", "BX", "DK"]
  cells = List.filled_by(
    row_count,
    row => Sequence.of_text(
      if row % 100 == 0 {
        "Спасибо за заказ {row % 700}"
      } else {
        "{prefixes[row / 100_000]}-{(row % 100_000).zero_pad(5)}"
      }
    ),
  )

  column = timed(classifier, "part numbers", cells)
  votes = column.ranking.sum(candidate => candidate.votes)
  if column.verdict.label() != "parts" or votes != row_count - row_count / 100 + 7 {
    fail Wrong { what: "the part numbers were ranked {column.ranking}" }
  }

  for at, row in column.rows {
    if (row.standing is :odd) != (at % 100 == 0) { fail Wrong { what: "row {at} is {row}" } }
  }
}

// Hardly a fragment is repeated here, which is the most work for the telling fragments.
// Each one that's listed is searched for, which mustn't take a pass of its own.
fn judge_noise(max_fragments: Size) {
  classifier = sample_classifier(Settings { max_fragments })
  var rng = random.new(1)
  cells = List.filled_by(row_count, _ => {
    Sequence.of_symbols(List.filled_by(6, _ => u32(1000 + rng.below(1000))))
  })

  column = timed(classifier, "cells of noise", cells)
  if column.verdict is not :unfamiliar or column.telling.size != max_fragments {
    fail Wrong { what: "the noise was {column.verdict}, by {column.telling.size} fragments" }
  }
}

fn main() {
  judge_part_numbers(sample_classifier())
  judge_noise(5)
  judge_noise(100_000)
}
