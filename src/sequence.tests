fn spelled(sequence: Sequence) -> Text {
  var text = ""
  for symbol in sequence.symbols { text.push_char(Char.of(symbol) else '#') }
  text
}

fn folded(text: Str) -> Text { spelled(Sequence.of_text(text)) }

test folded {
  ""                 => " "
  " \t\r\n"          => " "
  "Été 2027"         => " été 0000 "
  "  a \r\n\u{a0}b " => " a b "
  "ΟΔΟΣ ٤٢"          => " οδοσ 00 "
  "e\u{301}"         => " é "
  "🇫🇷!"              => " #! "
}

test "exact text keeps its case and its digits" {
  expect spelled(Sequence.of_exact_text("E\u{301}té  27")) == " Été 27 "
}

test "a letter with an accent that doesn't compose is folded too" {
  expect Sequence.of_text("Q\u{301}").symbols == Sequence.of_text("q\u{301}").symbols
  expect Sequence.of_text("q\u{300}").symbols != Sequence.of_text("q\u{301}").symbols
}

test "positions in text are byte offsets" {
  expect Sequence.of_text(" é  e\u{301}x").offsets == [0, 1, 3, 5, 8, 9, 9]
}

test "how a text's accents are encoded makes no difference" (text: Text) {
  expect Sequence.of_text(unicode.nfd(text)).symbols == Sequence.of_text(text).symbols
}

test "only a text's white space is left out of its length" {
  expect Sequence.of_text("a b").length(0, 5) == 2
  expect Sequence.of_bytes("a b").length(0, 3) == 3
}

test "bytes are symbols as they are" (bytes: List<u8>) {
  sequence = Sequence.of_bytes(bytes)
  expect sequence.symbols.map(symbol => Int(symbol)) == bytes.map(byte => Int(byte))
  for at in 0..=bytes.size { expect sequence.offset(at) == at }
}

test "a capital that's written with a separate accent is its small letter" {
  expect folded("ΠΡΩΤΕ\u{399}\u{308}\u{301}ΝΗ J\u{30c}") == folded("πρωτεΐνη ǰ")
}

test "a digit with a mark is folded too" {
  expect Sequence.of_text("1\u{fe0f}\u{20e3}").symbols
    == Sequence.of_text("2\u{fe0f}\u{20e3}").symbols
}

const marks = [
  "",
  "\u{301}",
  "\u{307}",
  "\u{308}\u{301}",
  "\u{30c}",
  "\u{313}",
  "\u{331}",
  "\u{342}\u{345}",
]

fn marked(code: Int, mark: Str) -> Text {
  "{Char.of(u32(code)) else panic("it's a character")}{mark}"
}

test "every letter is the same symbol in each of its cases, whatever marks it has" {
  mark = marks[each(0..marks.size)]
  for pair in unicode.case_pairs().chunks(2) {
    texts = pair.map(code => marked(code, mark))

    // The Turkish İ has no small form of its own, and U+0345 is itself a mark.
    if pair.has(0x345) or texts.any(text => unicode.nfc(text) == "İ") { continue }
    expect (texts, Sequence.of_text(texts[0]).symbols)
      == (texts, Sequence.of_text(texts[1]).symbols)
  }
}

test "every digit is the same symbol, whatever marks it has" {
  mark = marks[each(0..marks.size)]
  for code in 0..0x20000 {
    if Char.of(u32(code)) is some(char) and unicode.is_digit(char) {
      expect Sequence.of_text("{char}{mark}").symbols == Sequence.of_text("0{mark}").symbols
    }
  }
}
