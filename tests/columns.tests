import profilefit {
  Classifier, ColumnFragment, ColumnJudgment, Row, RowStanding, Sequence, Settings,
}
import /test/support/samples { sample_classifier }
import ./helpers { first_lines, judged }

const mostly_french: List<Text> = [
  "Nous avons votre colis",
  "La facture est dans le colis",
  "",
  "Wir haben die Rechnung erhalten",
  "Merci pour votre commande",
  "oui",
  "Le moteur est froid",
]

fn ranking(column: ColumnJudgment) -> List<(Text, Int, Int)> {
  column.ranking.map(candidate => (candidate.label, Int(candidate.votes), candidate.cost))
}

fn standings(column: ColumnJudgment) -> List<RowStanding> { column.rows.map(row => row.standing) }

// The first telling fragment's text, row, start and end.
fn first_telling(texts: [Text]) -> (Text, Int, Int, Int) {
  first = judged(sample_classifier(), texts).telling[0]
  (texts[first.row][first.start..first.end], first.row, first.start, first.end)
}

test "a French column with a German row" {
  column = judged(sample_classifier(), mostly_french)
  expect column.verdict == :known("french") and column.verdict.label() == "french"
  expect ranking(column)
    == [("french", 5, 378_170), ("german", 1, 538_888), ("parts", 0, 1_021_581)]
  expect standings(column) == [:fits, :fits, :blank, :odd, :fits, :doubtful, :fits]
  expect column.rows[3].verdict == :known("german")
  expect column.rows[each(2, 5)].verdict == :too_short
  expect first_telling(mostly_french) == ("e co", 0, 15, 19) and column.telling[0].count == 3
}

test "with a wide margin, the German row is only doubtful" {
  column =
    judged(sample_classifier(Settings { margin: each(200_000, Int.max_value()) }), mostly_french)
  expect column.verdict == :known("french")
  expect standings(column) == [:fits, :fits, :blank, :doubtful, :fits, :doubtful, :fits]
}

test "with a small allowed share, the German row makes the column mixed" {
  column = judged(sample_classifier(Settings { allowed_share: 10 }), mostly_french)
  expect column.verdict == :mixed and column.verdict.label() is none
  expect column.ranking == judged(sample_classifier(), mostly_french).ranking
  expect column.rows == judged(sample_classifier(), mostly_french).rows
  expect column.telling == []
}

test "words that are each too short add up to a language" {
  texts: List<Text> = ["und", "der", "mit", "KT-4471", "ist", "wir", "das"]
  column = judged(sample_classifier(), texts)
  expect column.verdict == :known("german")
  expect ranking(column) == [("german", 6, 180_334), ("parts", 1, 208_721), ("french", 0, 245_310)]
  expect first_telling(texts) == ("wi", 5, 0, 2)
  for at, row in column.rows {
    expect row
      == if at == 3 {
        Row { verdict: :known("parts"), standing: :odd }
      } else {
        Row { verdict: :too_short, standing: :doubtful }
      }
  }
}

test "one odd value in four is just allowed" {
  column =
    judged(sample_classifier(), ["KT-4471", "AB-1234", "ZX-9021-B", "Merci pour votre commande"])
  expect column.verdict == :known("parts")
  expect standings(column) == [:fits, :fits, :fits, :odd]
}

test "repeated cells are one value, so they don't outweigh an odd one" {
  column = judged(sample_classifier(), [
    "KT-4471",
    "KT-4471",
    "KT-4471",
    "AB-1234",
    "Merci pour votre commande",
  ])
  expect column.verdict == :mixed
  expect ranking(column) == [("parts", 2, 247_221), ("french", 1, 286_297), ("german", 0, 366_073)]
}

test "half French and half German" {
  column = judged(sample_classifier(), [
    "Nous avons votre colis",
    "Wir haben die Rechnung erhalten",
    "Merci pour votre commande",
    "Das Paket wird morgen geliefert",
  ])

  expect column.verdict == :mixed
  expect ranking(column) == [("german", 2, 358_075), ("french", 2, 432_190), ("parts", 0, 865_083)]
  expect standings(column) == [:odd, :fits, :odd, :fits]
}

fn some_of_each(french: Size, german: Size, parts: Size) -> List<Text> {
  first_lines("french", french) + first_lines("german", german) + first_lines("parts", parts)
}

test "several small minorities make a column mixed, if together they're over the share" {
  column = judged(sample_classifier(), some_of_each(14, 3, 3))
  expect column.verdict == :mixed and column.telling == []
  expect judged(sample_classifier(), some_of_each(15, 3, 2)).verdict == :known("french")
}

test "unless too many of its values are unfamiliar" {
  russian: List<Text> = [
    "Спасибо за заказ",
    "Посылка уже в пути",
    "Счёт лежит в коробке",
    "Добрый день",
    "Где мой заказ",
  ]

  expect judged(sample_classifier(), some_of_each(9, 3, 3) + russian).verdict == :mixed
  expect judged(sample_classifier(), some_of_each(8, 3, 3) + russian + ["Всего хорошего"]).verdict
    == :unfamiliar
}

test "a language that has no profile" {
  texts: List<Text> = ["Спасибо за заказ", "Посылка уже в пути", "Счёт оплачен"]
  column = judged(sample_classifier(), texts)
  expect column.verdict == :unfamiliar
  expect column.ranking[0].label == "parts" and column.ranking[0].votes == 3
  expect standings(column) == [:odd, :odd, :odd]
  expect first_telling(texts) == ("С", 0, 0, 2) and column.telling[0].count == 2
}

test "one short word, however often it comes" {
  column = judged(sample_classifier(), ["ja", " ", "ja", "ja"])
  expect column.verdict == :too_short
  expect ranking(column) == [("french", 1, 14_299), ("parts", 0, 14_694), ("german", 0, 17_413)]
  expect standings(column) == [:doubtful, :blank, :doubtful, :doubtful]
  expect column.telling == []
}

test "a column with no rows" {
  column = judged(sample_classifier(), [])
  expect column.verdict == :too_short
  expect ranking(column) == [("french", 0, 0), ("german", 0, 0), ("parts", 0, 0)]
  expect column.rows == []
}

test "three rows of one sentence" {
  column = judged(sample_classifier(), List.filled(3, "Nous avons votre colis"))
  expect column.verdict == :known("french")
  expect ranking(column) == [("french", 1, 43_191), ("german", 0, 113_004), ("parts", 0, 202_633)]
  expect standings(column) == [:fits, :fits, :fits]

  alone = sample_classifier().identify(Sequence.of_text("Nous avons votre colis")).telling
  expect alone.size == 5
    and column.telling == alone.map(fragment => ColumnFragment {
      row: 0,
      start: fragment.start,
      end: fragment.end,
      count: fragment.count,
      weight: fragment.weight,
    })
}

test "cells are one value just when they'd be one sample" {
  classifier = sample_classifier()
  cells = [
    Sequence.of_text("colis"),
    Sequence.of_text("Colis"),
    Sequence.of_text("colis "),
    Sequence.of_exact_text("colis"),
    Sequence.of_bytes("colis"),
    Sequence.of_symbols("colis".bytes.map(byte => u32(byte))),
    Sequence.of_bytes(" "),
    // These add nothing.
    Sequence.of_text("\u{feff}co\u{ad}lis"),
    Sequence.of_bytes("colis"),
    Sequence.of_text("\u{200b} "),
    Sequence.of_bytes(""),
  ]

  expect classifier.judge_column(cells).ranking.sum(candidate => candidate.votes) == 7
  expect classifier.judge_column(cells).ranking == classifier.judge_column(cells[..7]).ranking
}

test "a cell that's too short is odd if it's far over the leader's limits" {
  expect judged(sample_classifier(), mostly_french + ["猫が寝る"]).rows[7]
    == Row { verdict: :too_short, standing: :odd }
}

test "with no profiles, each cell that isn't blank is doubtful" {
  column = judged(Classifier.new(Map()), ["Nous avons votre colis", " ", "ja"])
  expect column.verdict == :unfamiliar and column.ranking == [] and column.telling == []
  expect standings(column) == [:doubtful, :blank, :doubtful]
}

test "the values that aren't odd have to be long enough by themselves" {
  texts: List<Text> = ["le", "la", "Wir haben die Rechnung erhalten"]
  classifier = sample_classifier(Settings { allowed_share: 50 })
  expect judged(classifier, texts).verdict == :unfamiliar
  expect judged(classifier, texts + ["les"]).verdict == :known("french")
}

test "strange values that are each only doubtful don't pass together" {
  column = judged(sample_classifier(), ["Ж", "猫", "Я", "犬", "Ю", "鳥"])
  expect standings(column) == List.filled(6, RowStanding.doubtful)
  expect column.verdict == :unfamiliar
}

test "a column gets no label from a profile that has seen none of its letters" {
  expect judged(sample_classifier(Settings { min_length: 1 }), [each("Ж", "猫", "🎁")]).verdict
    == :unfamiliar
}

test "a label's fragments aren't counted or placed in an odd row" {
  texts: List<Text> = ["Wir haben die Rechnung für die Schule comme erhalten"]
    + mostly_french[..3]
    + mostly_french[4..]
  column = judged(sample_classifier(), texts)
  expect column.verdict == :known("french") and column.rows[0].standing == :odd
  expect first_telling(texts) == ("e co", 1, 15, 19) and column.telling[0].count == 3
}

test "a fragment is placed in its value's first row, as that row was written" {
  expect first_telling(["", "\u{feff}Nous avons votre colis"] + mostly_french)
    == ("e co", 1, 18, 22)
}

test "a fragment that starts a cell is also found in the middle of an earlier one" {
  expect judged(sample_classifier(), [
    "pour le colis", "la facture", "les prix", "le client",
  ]).telling[3] == ColumnFragment { row: 0, start: 4, end: 6, count: 4, weight: 8307 }
}

test "two fragments that differ only in the space at a cell's end are listed at one place" {
  column = judged(sample_classifier(), ["und", "und wir"])
  expect column.verdict == :known("german")
  expect column.telling[1] == ColumnFragment { row: 0, start: 0, end: 3, count: 2, weight: 15_073 }
  expect column.telling[4] == ColumnFragment { row: 0, start: 0, end: 3, count: 2, weight: 2265 }
}

// README.md gives these as limits.
test "with few samples, a close relative's column gets a label" {
  dutch: List<Text> = [
    "Wij hebben uw bestelling ontvangen",
    "Het pakket wordt morgen geleverd",
    "De rekening is betaald",
    "Bedankt voor uw bericht",
  ]
  expect judged(sample_classifier(), dutch).verdict == :known("german")
}

test "a near miss in a format is only doubtful, or even fits" {
  texts: List<Text> = ["KT-4471", "AB-1234", "ZX-9021-B", "QX-90210-B", "KT-44", "KT4471"]
  expect standings(judged(sample_classifier(), texts))
    == [:fits, :fits, :fits, :fits, :doubtful, :fits]

  many = judged(sample_classifier(), texts + ["KT 4471", "4471-KT", "KT-44O1", "KT_4471"])
  expect many.verdict == :unfamiliar and not standings(many).has(:odd)
}

test "short values outvote a long one, though its profile costs less" {
  column = judged(sample_classifier(), ["und", "der", "mit", "Merci pour votre commande"])
  expect column.verdict == :known("german")
  expect ranking(column) == [("german", 3, 156_490), ("french", 1, 100_097), ("parts", 0, 281_201)]
  expect standings(column) == [:doubtful, :doubtful, :doubtful, :odd]
}

test "a column may get a label though every row is doubtful" {
  column = judged(sample_classifier(), ["FR", "DE", "ES", "IT", "NL", "BE", "AT", "CH"])
  expect column.verdict == :known("german")
  expect column.rows == List.filled(8, Row { verdict: :too_short, standing: :doubtful })
}

test "a column's label may be wrong for most of its rows, since repeats count once" {
  texts = first_lines("french", 3) + List.filled(100, "Wir haben die Rechnung erhalten")
  column = judged(sample_classifier(), texts)
  expect column.verdict == :known("french")
  expect standings(column) == List.filled(3, RowStanding.fits) + List.filled(100, RowStanding.odd)
}

test "a date, a phone number and a price pass for part numbers" {
  texts: List<Text> = ["KT-4471", "AB-1234", "01.02.2024", "555-123-4567", "12,50 €"]
  column = judged(sample_classifier(), texts)
  expect column.verdict == :known("parts")
  expect standings(column) == List.filled(5, RowStanding.fits)
}
