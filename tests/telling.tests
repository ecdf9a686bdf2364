import profilefit { Classifier, Fragment, Profile, Sequence, Settings }
import /test/support/samples { sample_classifier }

fn telling(classifier: Classifier, text: Str) -> List<Text> {
  found = classifier.identify(Sequence.of_text(text))
  found.telling.map(fragment => "{text[fragment.start..fragment.end]}")
}

fn classifier_of(samples: [(Text, Text)]) -> Classifier {
  Classifier.new(profilefit.train(samples.map(((label, text)) => (label, Sequence.of_text(text)))))
}

test "a label's fragments are those that set it apart from the runner-up" {
  classifier = classifier_of([
    ("british", "the colour of the harbour, the flavour of the month"),
    ("american", "the color of the harbor, the flavor of the month"),
    ("numbers", "12 345 6789"),
  ])

  expect telling(classifier, "the colour of the month")[0] == "olou"
  expect telling(classifier, "the color of the month")[0] == "olor"
}

test "with one profile, they're those whose ends it predicts best" {
  classifier = classifier_of([("tune", "do re mi fa sol, do re mi fa sol, la la ti")])

  // The samples don't have "a do", but they do show that its o is sure to follow its d.
  expect telling(classifier, "la do re mi") == ["o re", "do r", "re m", "e mi", "a do"]
}

test "unfamiliar input's fragments are those that were strangest" {
  text = "nous vous ЖЖЖЖЖЖЖЖ remercions"
  found = sample_classifier().identify(Sequence.of_text(text))
  expect found.verdict == :unfamiliar
  expect telling(sample_classifier(), text)[0] == "ЖЖЖЖ" and found.telling[0].count == 5
}

test "there are none if nothing was decided, or none were asked for" {
  expect telling(sample_classifier(), "oui") == []
  expect telling(Classifier.new(Map()), "merci beaucoup") == []
  expect telling(sample_classifier(Settings { max_fragments: 0 }), "merci beaucoup") == []
}

test "a stretch's fragments set it apart from its own runner-up, whatever else the input has" {
  classifier = classifier_of([
    ("british", "the colour of the harbour, the flavour of the month"),
    ("american", "the color of the harbor, the flavor of the month"),
    ("numbers", "12 345 6789"),
  ])

  text = "{"12 345 6789 ".repeat(each(1, 30))}the colour of the month"
  stretches = classifier.divide(Sequence.of_text(text))
  expect stretches.map(stretch => stretch.verdict) == [:known("numbers"), :known("british")]
  expect stretches[1].telling.map(fragment => "{text[fragment.start..fragment.end]}").first_items(3)
    == ["olou", "lour", "our "]
}

test "familiar letters in a strange order are shown as unfamiliar input's fragments" {
  classifier = classifier_of([("cycle", "abcd".repeat(50))])
  text = "abcdabcdabcdcbadcbadcbadcbadcba"
  found = classifier.identify(Sequence.of_text(text))
  expect found.verdict == :unfamiliar
  expect telling(classifier, text).first_items(4).sorted() == ["adcb", "badc", "cbad", "dcba"]
}

test "a huge order doesn't make fragments as long as the input" {
  profiles = profilefit.train([("cycle", Sequence.of_bytes("abcabc"))], order: 1_000_000)
  found = Classifier.new(profiles).identify(Sequence.of_bytes("abc".repeat(100)))
  expect found.telling.map(fragment => fragment.end - fragment.start).max() == 6
}

test "a fragment at the start of an input is counted wherever it occurs" {
  found = sample_classifier().identify(Sequence.of_text("Wir haben, wir danken, wir liefern"))
  expect found.telling[2] == Fragment { start: 0, end: 1, count: 3, weight: 19_351 }
}

test "so is one at the start of a stretch" {
  text = "Nous avons livré votre commande. Und wir danken und wir liefern und wir haben"
  german = sample_classifier(Settings { max_fragments: 8 }).divide(Sequence.of_text(text))[1]
  expect german.verdict == :known("german")
  expect german.telling.first_where(each => (each.start, each.end) == (34, 37))?.count == 3
}

type Letter = u8 where it < 3
type Sample = List<Letter> where 1 <= it.size <= 5

fn sequence_of(letters: [Letter]) -> Sequence {
  Sequence.of_symbols(letters.map(letter => u32(letter)))
}

test "an order beyond the longest sample changes no answer" (
  first: Sample,
  second: Sample,
  letters: List<Letter>,
) {
  samples: List<(Text, Sequence)> = [("first", sequence_of(first)), ("second", sequence_of(second))]
  longest = max(first.size, second.size)
  enough = Classifier.new(profilefit.train(samples, longest))
  beyond = Classifier.new(profilefit.train(samples, each(longest + 1, Int.max_value())))
  input = sequence_of(letters)
  expect beyond.identify(input) == enough.identify(input)
  expect beyond.divide(input) == enough.divide(input)
}

test "a word that's shorter than the order is listed once" {
  classifier = sample_classifier(Settings { min_length: 3 })
  expect telling(classifier, "und") == ["und", "un", "u"]
}

// Whether some run of the symbols in start..end is first found at the fragment's place, and occurs
// as often as the fragment says.
fn is_true_of(fragment: Fragment, input: Sequence, start: Size, end: Size) -> Bool {
  var places = Map<List<u32>, List<(Size, Size)>>()
  for first in 0..input.symbols.size {
    for after in first + 1..=input.symbols.size {
      (from, to) = (input.offset(first), input.offset(after))
      if start <= from < to <= end {
        places.get_or_insert(input.symbols[first..after], []).push((from, to))
      }
    }
  }

  places.any((_, all) => all[0] == (fragment.start, fragment.end) and all.size == fragment.count)
}

type Letters = List<Letter> where it.size <= 16

test "each fragment of a text or a stretch has its true count and first place" (letters: Letters) {
  samples: List<(Text, Sequence)> = [
    ("a", Sequence.of_text("aa ab aaa a aab")),
    ("b", Sequence.of_text("bb ba bbb b bba")),
  ]
  classifier = Classifier.new(profilefit.train(samples, each(1, 2, 4)), Settings {
    min_length: 1,
    switch_penalty: 1000,
    max_fragments: 99,
  })

  text = letters.map(letter => [" ", "a", "b"][letter]).join("")
  input = Sequence.of_text(text)
  for fragment in classifier.identify(input).telling {
    expect is_true_of(fragment, input, 0, text.size)
  }

  for stretch in classifier.divide(input) {
    for fragment in stretch.telling {
      expect is_true_of(fragment, input, stretch.start, stretch.end)
    }
  }
}
