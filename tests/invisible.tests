import profilefit {
  Classifier, EmptyProfile, Fragment, Identification, Sequence, Settings, Stretch,
}
import /test/support/samples { sample_classifier, sample_lines, sample_profiles }
import ./helpers { divided, invisibles, profile_of, without_invisibles }

test "a byte order mark doesn't make a date unfamiliar" {
  var profiles = sample_profiles()
  profiles["date"] = profile_of(List.filled_by(28, day => "2026-03-{(day + 1).zero_pad(2)}"))
  classifier = Classifier.new(profiles)
  found = classifier.identify(Sequence.of_text("\u{feff}2027-11-30"))
  expect found.verdict == :known("date")
  expect found.ranking == classifier.identify(Sequence.of_text("2027-11-30")).ranking
}

test "a byte order mark doesn't make a word long enough" {
  expect sample_classifier().identify(Sequence.of_text("\u{feff}nous")).verdict == :too_short
}

test "exact text still counts a byte order mark" {
  profiles =
    profilefit.train(sample_lines().map(((label, line)) => (label, Sequence.of_exact_text(line))))
  input = Sequence.of_exact_text("\u{feff}nous")
  expect input.length(0, input.symbols.size) == 5
  expect Classifier.new(profiles).identify(input).verdict == :known("french")
}

test "soft hyphens don't make German unfamiliar" {
  classifier = sample_classifier()
  found = classifier.identify(
    Sequence.of_text("Die Be\u{ad}stel\u{ad}lung wird mor\u{ad}gen ge\u{ad}lie\u{ad}fert.")
  )
  expect found.verdict == :known("german")
  expect found.ranking
    == classifier.identify(Sequence.of_text("Die Bestellung wird morgen geliefert.")).ranking
}

test "an invisible character is in the stretch of the one before it, or in the first" {
  text = "\u{feff}Nous avons livré votre commande. \u{200b}Wir haben die Rech\u{ad}nung erhalten."
  expect divided(sample_classifier(), text)
    == [(0, 40, :known("french")), (40, 74, :known("german"))]
}

test "a text of nothing but invisible characters is blank" {
  blank = Sequence.of_text("\u{200b}".repeat(6))
  expect sample_classifier().divide(blank)
    == [Stretch { start: 0, end: 18, verdict: :too_short, telling: [] }]
  expect Classifier.new(profilefit.train([("notes", blank)])) fails EmptyProfile { label: "notes" }
}

test "a first cell with a byte order mark is no new sample" {
  expect profile_of(["\u{feff}shipped", "pending", "shipped"]) == profile_of(["shipped", "pending"])
}

// These include characters that join their neighbors: accents, CR LF, flags, emoji and Hangul.
const phrases: List<Text> = [
  "merci beaucoup pour votre ",
  "ich weiß nicht ",
  "KT-4471",
  " ",
  "e\u{301}",
  "\u{302}",
  "\r\n",
  "🇫🇷",
  "👩\u{200d}🔧",
  "\u{1112}\u{1161}\u{11ab}",
]

type PhraseIndex = Int where 0 <= it < 10
type InvisibleIndex = Int where 0 <= it < 6
type Part = phrase(PhraseIndex) | other(Text)

// An invisible character, and how many characters come before it. That wraps around the text.
data Insertion { after: u8, which: InvisibleIndex }

// A text, the same with invisible characters put in, and where each position of the first went.
data Marked { plain: Text, text: Text, places: Map<Int, Size> }

fn Marked.new(parts: [Part], insertions: [Insertion]) -> Marked {
  plain = parts
    .map(part => match part {
      :phrase(index) => phrases[index]
      :other(text) => without_invisibles(text)
    })
    .join("")

  chars = plain.char_list()
  var text = "", places = Map<Int, Size>(), at = 0
  for done in 0..=chars.size {
    for insertion in insertions {
      if Int(insertion.after) % (chars.size + 1) == done {
        text.push_char(invisibles[insertion.which])
      }
    }

    places[at] = if at == 0 { 0 } else { text.size }
    if chars.get(done) is some(char) {
      text.push_char(char)
      at += char.utf8_size()
    }
  }

  Marked { plain, text, places }
}

fn Marked.moved(self, fragments: [Fragment]) -> List<Fragment> {
  fragments.map(old_place => Fragment {
    ..old_place,
    start: @places[old_place.start],
    end: @places[old_place.end],
  })
}

test "invisible characters move an answer's positions, and change nothing else" (
  parts: List<Part>,
  insertions: List<Insertion>,
) {
  marked = Marked.new(parts + [:phrase(each(0, 2, 4))], insertions)
  (plain, input) = (Sequence.of_text(marked.plain), Sequence.of_text(marked.text))
  for classifier in classifiers {
    whole = classifier.identify(plain)
    expect classifier.identify(input)
      == Identification { ..whole, telling: marked.moved(whole.telling) }
    expect classifier.divide(input) == classifier.divide(plain).map(stretch => Stretch {
      start: marked.places[stretch.start],
      end: marked.places[stretch.end],
      verdict: stretch.verdict,
      telling: marked.moved(stretch.telling),
    })
  }
}

// At the first's settings, a single symbol can be a stretch.
const classifiers = [
  sample_classifier(Settings { switch_penalty: 0, min_length: 1 }),
  sample_classifier(),
]

test "invisible characters make no difference to what's learned" (
  parts: List<Part>,
  insertions: List<Insertion>,
) {
  marked = Marked.new(parts, insertions)
  expect profile_of([marked.text]) == profile_of([marked.plain])
  expect profile_of([marked.text, marked.plain]) == profile_of([marked.plain])
}

test "no other character is skipped, and exact text skips none" {
  plain = Sequence.of_text("ab").symbols
  for code in 0..0x110000 {
    char = Char.of(u32(code)) else continue
    text = "a{char}b"
    expect (code, Sequence.of_text(text).symbols == plain) == (code, invisibles.has(char))
    expect Sequence.of_exact_text(text).symbols != plain
  }
}
