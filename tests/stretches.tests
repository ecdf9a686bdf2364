import profilefit { Classifier, Sequence, Settings, Verdict }
import unicode
import /test/support/samples { sample_classifier, sample_profiles }
import ./helpers { Outline, divided, outline, verdict, without_invisibles }

// Expects the text that these passages make to be divided into just them, with these verdicts.
fn expect_divided_into(classifier: Classifier, passages: [(Verdict, Text)]) {
  var text = "", expected: Outline = []
  for (answer, passage) in passages {
    expected.push((text.size, text.size + passage.size, answer))
    text.add(passage)
  }

  expect (text, divided(classifier, text)) == (text, expected)
}

fn with_penalty(switch_penalty: profilefit.Penalty) -> Classifier {
  sample_classifier(Settings { switch_penalty })
}

const french = "Le chat dort sous la table de la cuisine. "
const german = "Die Katze schläft unter dem Tisch. "

test "mixed input is divided where its language or format changes" {
  expect_divided_into(sample_classifier(), [
    (:known("french"), french),
    (:known("german"), german),
    (:known("parts"), "KT-4471-B ZX-209 "),
    (:known("french"), french),
  ])
}

test "unfamiliar material gets a stretch of its own" {
  stranger = each("Кошка спит под столом. ", "qwxz vbkj plmq zzxw kkjh ")
  expect_divided_into(sample_classifier(), [
    (:known("french"), french),
    (:unfamiliar, stranger),
    (:known("french"), french),
  ])
}

test "a foreign passage gets no label, however long it is and wherever it stands" {
  stranger = each("Кошка спит под столом. ", "qwxz vbkj plmq zzxw kkjh ").repeat(each(2, 40, 500))

  // One short sentence may fit too little better than the stranger does to pay for a switch.
  before = french.repeat(each(0, 3))
  after = german.repeat(each(0, 3))

  // German is the cheapest profile for this last word, which can't pay for a switch of its own.
  stray = if after != "" and stranger.ends_with("kkjh ") { "kkjh " } else { "" }
  passages: List<(Verdict, Text)> = [
    (:known("french"), before),
    (:unfamiliar, stranger.trim_suffix(stray)),
    (:known("german"), stray + after),
  ]
  expect_divided_into(sample_classifier(), passages.filter(passage => passage.1 != ""))
}

test "pieces that each just fit get no label if together they don't" {
  var profiles = sample_profiles()
  profiles.retain((label, _) => label == "french")
  classifier = Classifier.new(profiles, Settings { switch_penalty: 0, min_length: 1 })
  text = "casa vida ".repeat(each(1, 20))
  expect classifier.identify(Sequence.of_text(text)).verdict == :unfamiliar
  expect_divided_into(classifier, [(:unfamiliar, text)])

  // Such a stretch then joins its unknown neighbors.
  expect_divided_into(classifier, [(:unfamiliar, "ЖЖЖ{text}")])
}

test "a borrowed word doesn't pay for two switches, unless they're cheap" {
  text = "Nous avons mangé un bon Schnitzel avec des pommes de terre"
  expect_divided_into(sample_classifier(), [(:known("french"), text)])
  expect divided(with_penalty(4000), text)
    .any(((start, end, answer)) => answer == :known("german") and text[start..end] == "Schnitzel ")
}

test "empty input has no stretches, and blank or short input has one" {
  classifier = sample_classifier()
  expect divided(classifier, "") == []
  expect_divided_into(classifier, [(:too_short, " \n ")])
  expect_divided_into(classifier, [(:too_short, "oui")])
  expect_divided_into(Classifier.new(Map()), [(:unfamiliar, french)])
}

test "a sequence that isn't text is divided by its indexes" {
  rising = List.filled_by(40, at => u32(at % 4))
  falling = rising.reversed()
  classifier = Classifier.new(profilefit.train([
    ("rising", Sequence.of_symbols(rising)),
    ("falling", Sequence.of_symbols(falling)),
  ]))
  stretches = classifier.divide(Sequence.of_symbols(rising + falling))
  expect outline(stretches) == [(0, 40, :known("rising")), (40, 80, :known("falling"))]
}

// Random text is nearly all unfamiliar, so the input is built from words of each kind too.
type Word = merci | beaucoup | danke | nicht | part | accent | other(Text)

fn text_of(words: [Word]) -> Text {
  words
    .map(word => match word {
      :merci => "merci "
      :beaucoup => "beaucoup pour votre "
      :danke => "danke "
      :nicht => "ich weiß nicht "
      :part => "KT-4471 "
      :accent => "e\u{301}\u{302}"
      :other(text) => text
    })
    .join("")
}

const classifiers = [with_penalty(0), with_penalty(2000), sample_classifier()]
const never_switching = with_penalty(1 << 55)

test "stretches are whole characters, and only a long enough one has a label" (words: List<Word>) {
  text = text_of(words)
  var rebuilt = List<Text>()
  for stretch in classifiers[each(0..3)].divide(Sequence.of_text(text)) {
    shown = without_invisibles(text[stretch.start..stretch.end])
    characters = unicode.graphemes(shown).list()
    rebuilt.append(characters.map(character => "{character}"))
    visible = characters.count(character => not unicode.trim(character).is_empty())
    expect (stretch.verdict == :too_short) == (visible < 5)
  }

  all_shown = without_invisibles(text)
  expect rebuilt == unicode.graphemes(all_shown).map(character => "{character}")
}

test "with no switch, a stretch is judged as the whole input is" (words: List<Word>) {
  text = "{text_of(words)}."
  whole = never_switching.identify(Sequence.of_text(text))
  expect never_switching.divide(Sequence.of_text(text)) == [
    profilefit.Stretch { start: 0, end: text.size, verdict: whole.verdict, telling: whole.telling },
  ]
}

// Whether "aaaaaaaa{gap}bbbbbbbb" is cut in two.
fn is_cut(gap: Str, switch_penalty: profilefit.Penalty) -> Bool {
  profiles = profilefit.train(
    [("a", Sequence.of_text("a".repeat(99))), ("b", Sequence.of_text("b".repeat(99)))],
    order: 1,
  )
  classifier = Classifier.new(profiles, Settings { switch_penalty, tolerance: 16.0 })
  classifier.divide(Sequence.of_text("aaaaaaaa{gap}bbbbbbbb")).size == 2
}

// A switch saves just under 20 bits on each of eight letters, which is 160 in all.
test is_cut {
  " ", 150_000 => true
  " ", 170_000 => false
  "", 75_000   => true
  "", 85_000   => false
}

test "bytes and tokens have no words, so a switch among them is charged once" {
  kind = each(0, 1)
  sequences = ["a".repeat(99), "b".repeat(99), "aaaaaaaabbbbbbbb"].map(text => if kind == 0 {
    Sequence.of_bytes(text)
  } else {
    Sequence.of_symbols(text.bytes.map(byte => u32(byte)))
  })

  profiles = profilefit.train([("a", sequences[0]), ("b", sequences[1])], order: 1)
  (switch_penalty, count) = each((160_000, 2), (180_000, 1))
  classifier = Classifier.new(profiles, Settings { switch_penalty, tolerance: 16.0 })
  expect classifier.divide(sequences[2]).size == count
}

test "unfamiliar material is cut out at spaces, wherever its profile's part of the input starts" {
  before = "{german}{"ja ".repeat(each(0..4))}{german.repeat(3)}"
  stranger = "Кошка спит под столом. "
  after = german.repeat(3)
  expect_divided_into(sample_classifier(), [
    (:known("french"), french),
    (:known("german"), before),
    (:unfamiliar, stranger),
    (:known("german"), after),
  ])
}

test "each stretch has the fragments that tell of its own label" {
  text = "{french}{german}"
  stretches = sample_classifier().divide(Sequence.of_text(text))
  expect stretches.map(stretch => "{text[stretch.telling[0].start..stretch.telling[0].end]}")
    == [" la ", "ie K"]
}

test "a stretch is judged after what comes before it, and not as it would be alone" {
  classifier = sample_classifier()
  expect divided(classifier, "Nous avons livré votre commande. jetzt")
    == [(0, 34, :known("french")), (34, 39, :unfamiliar)]
  expect verdict(classifier, "jetzt") == :known("german")
}
