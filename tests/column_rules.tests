// The rules that hold for every column.

import profilefit { Classifier, ColumnJudgment, Sequence, Settings }
import random
import /test/support/samples { sample_profiles }
import ./helpers { invisibles, judged }

const texts: List<Text> = [
  "Nous avons votre colis",
  "Merci pour votre commande",
  "facture",
  "Facture",
  "oui",
  "Wir haben die Rechnung erhalten",
  "Das Paket wird morgen geliefert",
  "und",
  "KT-4471",
  "KT-1234",
  "Спасибо за заказ",
  "Ж",
]

type TextIndex = Int where 0 <= it < 12
type Column = List<TextIndex> where it.size <= 10

const classifiers = trained_classifiers()

fn trained_classifiers() -> List<Classifier> {
  profiles = sample_profiles()
  [
    Classifier.new(profiles),
    Classifier.new(profiles, Settings { margin: 0, allowed_share: 50, min_length: 1 }),
    Classifier.new(profiles.filter((label, _) => label == "french"), Settings {
      allowed_share: 100,
    }),
    Classifier.new(Map()),
  ]
}

test "reordering, repeating and adding blanks change no verdict, ranking or standing" (
  column: Column,
  seed: u64,
) {
  var rng = random.new(seed)
  cells = column.map(at => texts[at])
  var changed =
    cells.flat_map(cell => List.filled(1 + rng.below(4), cell)) + ["", " \t", "\u{feff}"]
  rng.shuffle(edit changed)

  for classifier in classifiers {
    (before, after) = (judged(classifier, cells), judged(classifier, changed))
    expect after.verdict == before.verdict and after.ranking == before.ranking
    for row, cell in changed {
      if cells.find(cell) is some(first) {
        expect after.rows[row] == before.rows[first]
      } else {
        expect after.rows[row].standing == :blank
      }
    }
  }
}

test "a label is the leader's, and never comes with too many odd values" (column: Column) {
  cells = column.map(at => texts[at])
  for classifier in classifiers {
    found = judged(classifier, cells)
    label = found.verdict.label() else continue
    var odd = Set<Text>()
    for row, cell in cells {
      if found.rows[row].standing == :odd { odd.add(cell) }
    }

    expect label == found.ranking[0].label
    expect 100 * odd.size <= classifier.settings.allowed_share * Set.of(cells).size
  }
}

test "a column of one value gets what the value gets alone" (drawn: Text) {
  for classifier in classifiers {
    for text in texts + [drawn] {
      alone = classifier.identify(Sequence.of_text(text))
      found = judged(classifier, ["", text, text])
      expect found.verdict == match alone.verdict {
        :known(label) => :known(label)
        :too_short => :too_short
        :unfamiliar => :unfamiliar
      }

      expect found.telling.map(each => (each.row, each.start, each.end, each.count, each.weight))
        == alone.telling.map(each => (Size(1), each.start, each.end, each.count, each.weight))
    }
  }
}

test "invisible characters in a column change only its fragments' positions" (column: Column) {
  cells = column.map(at => texts[at])
  marked = List.filled_by(cells.size, row => {
    mark = invisibles[row % invisibles.size]
    "{mark}{cells[row].replace("e", "e{mark}")}"
  })

  for classifier in classifiers {
    (plain, found) = (judged(classifier, cells), judged(classifier, marked))
    expect ColumnJudgment { ..found, telling: plain.telling } == plain
    expect found.telling.map(each => (each.row, each.count, each.weight))
      == plain.telling.map(each => (each.row, each.count, each.weight))
  }
}
