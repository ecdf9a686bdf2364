import profilefit { Classifier, Sequence }
import /test/support/samples { sample_classifier, sample_lines }
import ./helpers { divided, judged, profile_of }

const straight = "J'ai bien reçu l'appareil, c'est parfait."
const curly = "J’ai bien reçu l’appareil, c’est parfait."

test "curly apostrophes don't make French unfamiliar" {
  classifier = sample_classifier()
  found = classifier.identify(Sequence.of_text(curly))
  expect found.verdict == :known("french")
  expect found.ranking == classifier.identify(Sequence.of_text(straight)).ranking
  expect divided(classifier, curly) == [(0, 48, :known("french"))]
}

test "exact text still tells them apart" {
  profiles =
    profilefit.train(sample_lines().map(((label, line)) => (label, Sequence.of_exact_text(line))))
  expect Classifier.new(profiles).identify(Sequence.of_exact_text(curly)).verdict == :unfamiliar
}

const apostrophes: List<Char> = ['\'', '\u{2018}', '\u{2019}', '\u{2bc}']

type ApostropheIndex = Int where 0 <= it < 4
type Part = apostrophe(ApostropheIndex) | accent | other(Text)

fn text_of(parts: [Part]) -> Text {
  parts
    .map(part => match part {
      :apostrophe(index) => "{apostrophes[index]}"
      :accent => "\u{301}"
      :other(text) => text
    })
    .join("")
}

fn straightened(text: Str) -> Text {
  text.chars.map(char => if apostrophes.has(char) { "'" } else { "{char}" }).join("")
}

test "each apostrophe is read as a straight one, in its own place" (parts: List<Part>) {
  text = text_of(parts)
  plain = straightened(text)
  (input, expected) = (Sequence.of_text(text), Sequence.of_text(plain))
  expect input.symbols == expected.symbols
  for at in 0..=input.symbols.size {
    expect straightened(text[..input.offset(at)]) == plain[..expected.offset(at)]
  }
}

test "no other character is, and in exact text none is" {
  plain = Sequence.of_text("l'a").symbols
  for code in 0..0x110000 {
    char = Char.of(u32(code)) else continue
    text = "l{char}a"
    expect (code, Sequence.of_text(text).symbols == plain) == (code, apostrophes.has(char))
    expect (code, Sequence.of_exact_text(text).symbols == plain) == (code, char == '\'')
  }
}

test "texts that differ in their apostrophes are different samples, and different values" {
  texts = apostrophes.map(apostrophe => "l{apostrophe}appareil")
  expect profile_of(texts).count(['l', '\'']) == 4
  column = judged(sample_classifier(), texts)
  expect column.ranking[0].votes == 4
}
