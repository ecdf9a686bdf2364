// A profile that's mostly non-Latin letters, and text that has none.

import profilefit { Classifier, Profile, Row, Sequence, Settings, Verdict }
import ./helpers { divided, first_lines, judged, profile_of, verdict }

const chinese: List<Text> = [
  "这款 iPhone 已经停产，请选择更新的型号。",
  "请把 Samsung 手机和发票一起寄回。",
  "可以用 Mastercard 或支付宝付款。",
  "请先打开 Bluetooth 再连接耳机。",
]

const german = "Wir haben Ihre Bestellung erhalten."

fn only_chinese(settings: Settings = Settings {}) -> Classifier {
  Classifier.new(Map.of_pairs([("chinese", profile_of(chinese))]), settings)
}

test "a Chinese profile with some Latin words doesn't take Latin text" {
  expect verdict(only_chinese(), each(german, "asdf sdfg hjkl", "Bluetooth")) == :unfamiliar
  expect verdict(only_chinese(), "请打开 Bluetooth。") == :known("chinese")
}

test "that text keeps its cost, and is one unfamiliar stretch" {
  input = Sequence.of_text(german)
  expect only_chinese().identify(input).ranking[0].cost == 238_004
  expect divided(only_chinese(), german) == [(0, 35, :unfamiliar)]
}

test "at the highest tolerance, it's still taken" {
  expect verdict(only_chinese(Settings { tolerance: 16.0 }), german) == :known("chinese")
}

test "a Latin row is odd in a Chinese column" {
  column = judged(only_chinese(), chinese + [german])
  expect column.verdict == :known("chinese")
  expect column.rows[..4].all(row => row.standing == :fits)
  expect column.rows[4] == Row { verdict: :unfamiliar, standing: :odd }
}

test "a French column isn't Chinese" {
  column = judged(only_chinese(), first_lines("french", 30))
  expect column.verdict == :unfamiliar
  expect column.rows.all(row => row.standing == :odd)
}

// Letters on each side of the rule's bounds, some with marks that compose and some that don't.
const non_latin: List<Text> = [
  "猫",
  "Ж",
  "и\u{306}",
  "कि",
  "\u{1112}\u{1161}",
  "\u{370}",
  "\u{1dbf}",
  "\u{1f00}",
  "μ",
  "\u{20000}",
]

// The micro sign folds to a Greek letter, and the angstrom sign is another way to encode Å.
const others: List<Text> = [
  "a",
  "b",
  "é",
  "q\u{301}",
  "\u{2c6}",
  "\u{1e00}",
  "\u{1eff}",
  "\u{b5}",
  "\u{212b}",
  "。",
  "٤",
  "🇫🇷",
]

type NonLatinIndex = Int where 0 <= it < 10
type OtherIndex = Int where 0 <= it < 12
type Character = non_latin(NonLatinIndex) | other(OtherIndex) | space
type Line = List<Character> where it.size <= 12
type Lines = List<Line> where it.size <= 4

fn spelled(line: [Character]) -> Text {
  line
    .map(character => match character {
      :non_latin(index) => non_latin[index]
      :other(index) => others[index]
      :space => " "
    })
    .join("")
}

fn read(text: Str, is_exact: Bool) -> Sequence {
  if is_exact { Sequence.of_exact_text(text) } else { Sequence.of_text(text) }
}

fn has_non_latin(text: Str) -> Bool { non_latin.any(letter => text.contains(letter)) }

fn is_mostly_non_latin(lines: [List<Character>]) -> Bool {
  all = lines.flat_map(line => copy line)
  all.count(character => character is :non_latin(_))
    > all.count(character => character is :other(_))
}

fn lone(samples: [Sequence], settings: Settings) -> Classifier {
  Classifier.new(Map.of_pairs([("lone", Profile.of(samples))]), settings)
}

fn as_numbers(sequence: Sequence) -> Sequence { Sequence.of_symbols(sequence.symbols) }

test "a profile refuses text with no non-Latin letter just if it's mostly such letters" (
  drawn: Lines,
  line: Line,
) {
  // Their ends keep the samples apart, and none is blank.
  lines = List.filled_by(drawn.size, at => drawn[at] + [:other(at)]) + [[Character.non_latin(0)]]
  (is_exact, tolerance) = (each(false, true), each(0.35, 2.9, 16.0))
  samples = lines.map(sample => read(spelled(sample), is_exact))
  settings = Settings { min_length: 1, tolerance }
  classifier = lone(samples, settings)

  // This has the same counts, but numbers aren't letters.
  twin = lone(samples.map(as_numbers), settings)
  for text in [spelled(line), "a"] + others.map(other => "aa{other}") + non_latin {
    input = read(text, is_exact)
    (found, expected) = (classifier.identify(input), twin.identify(input))
    is_barred = tolerance < 3.0 and is_mostly_non_latin(lines) and not has_non_latin(text)
    expect (text, found.verdict)
      == (text, if is_barred and not text.is_blank() { :unfamiliar } else { expected.verdict })
    expect found.ranking == expected.ranking
    expect classifier.identify(as_numbers(input)) == twin.identify(as_numbers(input))
  }
}

test "no stretch or column gets such a profile's label without a non-Latin letter" (
  sample: Line,
  lines: Lines,
) {
  is_exact = each(false, true)
  classifier = lone(
    [read(spelled(sample) + "猫".repeat(sample.size + 3) + " ab", is_exact)],
    each(Settings {}, Settings { min_length: 1, switch_penalty: 0, allowed_share: 100 }),
  )

  texts = lines.map(line => spelled(line)) + ["ab"]
  text = texts.join(" ")
  for stretch in classifier.divide(read(text, is_exact)) {
    expect stretch.verdict is not :known(_) or has_non_latin(text[stretch.start..stretch.end])
  }

  column = classifier.judge_column(texts.map(cell => read(cell, is_exact)))
  expect column.verdict is not :known(_) or has_non_latin(text)
  for at, row in column.rows {
    if row.verdict is not :too_short and not has_non_latin(texts[at]) {
      expect row == Row { verdict: :unfamiliar, standing: :odd }
    }
  }
}

test "short Latin cells are only doubtful, and make no Chinese column together" {
  short: List<Text> = ["Blue", "Sam", "card"]
  column = judged(only_chinese(), short)
  expect column.verdict == :unfamiliar and column.rows.all(row => row.standing == :doubtful)
  expect judged(only_chinese(), short + ["请"]).verdict == :known("chinese")
}

// README.md gives this as a limit.
test "a Latin passage may be part of a Chinese stretch" {
  stretches = only_chinese().divide(Sequence.of_text("{chinese[0]} {german} {chinese[1]}"))
  expect stretches.map(stretch => stretch.verdict) == [:known("chinese")]
}
