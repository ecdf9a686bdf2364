// A profile that's mostly non-Latin letters, and text that has none.

import profilefit { Classifier, Row, Sequence, Settings, Verdict }
import ./samples { first_lines, profile_of }

const chinese: List<Text> = [
  "这款 iPhone 已经停产，请选择更新的型号。",
  "请把 Samsung 手机和发票一起寄回。",
  "可以用 Mastercard 或支付宝付款。",
  "请先打开 Bluetooth 再连接耳机。",
]

const german = "Wir haben Ihre Bestellung erhalten."

fn only_chinese(settings: Settings = Settings {}) -> Classifier {
  Classifier.new(Map.of_pairs([("chinese", profile_of(chinese))]), settings)
}

fn verdict(classifier: Classifier, text: Str) -> Verdict {
  classifier.identify(Sequence.of_text(text)).verdict
}

fn cells_of(texts: [Text]) -> List<Sequence> { texts.map(text => Sequence.of_text(text)) }

test "a Chinese profile with some Latin words doesn't take Latin text" {
  expect verdict(only_chinese(), each(german, "asdf sdfg hjkl", "Bluetooth")) == :unfamiliar
  expect verdict(only_chinese(), "请打开 Bluetooth。") == :known("chinese")
}

test "that text keeps its cost, and is one unfamiliar stretch" {
  input = Sequence.of_text(german)
  expect only_chinese().identify(input).ranking[0].cost == 238_004
  expect only_chinese().divide(input).map(stretch => (stretch.start, stretch.end, stretch.verdict))
    == [(0, 35, :unfamiliar)]
}

test "at the highest tolerance, it's still taken" {
  expect verdict(only_chinese(Settings { tolerance: 16.0 }), german) == :known("chinese")
}

test "a Latin row is odd in a Chinese column" {
  column = only_chinese().judge_column(cells_of(chinese + [german]))
  expect column.verdict == :known("chinese")
  expect column.rows[..4].all(row => row.standing == :fits)
  expect column.rows[4] == Row { verdict: :unfamiliar, standing: :odd }
}

test "a French column isn't Chinese" {
  column = only_chinese().judge_column(cells_of(first_lines("french", 30)))
  expect column.verdict == :unfamiliar
  expect column.rows.all(row => row.standing == :odd)
}
