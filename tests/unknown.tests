import profilefit { Classifier, Profile, Sequence, Settings, Verdict }
import /test/support/samples { sample_classifier, sample_profiles }
import ./helpers { divided, verdict }

test "new input of a known kind gets its label" {
  classifier = sample_classifier()
  expect verdict(classifier, "Le chat dort sous la table") == :known("french")
  expect verdict(classifier, "Merci pour le cadeau 🎁") == :known("french")
  expect verdict(classifier, "Die Katze schläft unter dem Tisch") == :known("german")
  expect verdict(classifier, "QX-90210-B") == :known("parts")
}

test "other languages, other formats and noise are unfamiliar" {
  classifier = sample_classifier()
  for text in [
    "Kissa nukkuu pöydän alla koko päivän",
    "Kot śpi pod stołem przez cały dzień",
    "The quick brown fox would jump over anything",
    "Кошка спит под столом",
    "猫がテーブルの下で寝ている",
    "https://example.org/a?b=c",
    "qwxz vbkj plmq zzxw",
    "aaaaaaaaaaaaaaaaaaaa",
  ] {
    expect (text, verdict(classifier, text)) == (text, :unfamiliar)
  }
}

test "a row of digits isn't taken for a language that has seen a few" {
  var profiles = sample_profiles()
  profiles.swap_remove("parts")
  profiles["french"].learn(Sequence.of_text("Il y avait 15000 habitants en 2020."))
  expect verdict(Classifier.new(profiles), "0033612345678901") == :unfamiliar
}

test "input is too short below the minimum, however much white space it has" {
  classifier = sample_classifier()
  expect verdict(classifier, each("", " \n\t    ", "nous", "  n o u s  ", "éééé")) == :too_short
  expect verdict(classifier, "votre") == :known("french")
  expect verdict(sample_classifier(Settings { min_length: 4 }), "nous") == :known("french")
}

test "with no profiles, everything is unfamiliar" {
  found = Classifier.new(Map()).identify(Sequence.of_text("anything at all"))
  expect found.verdict == :unfamiliar and found.ranking.is_empty()
}

test "at the highest tolerance, everything fits" {
  classifier = sample_classifier(Settings { tolerance: 16.0 })
  expect verdict(classifier, "Кошка спит под столом") is :known(_)
}

test "symbols that were never seen fit no profile, however little it has learned" (
  sample: List<u8>,
  size: u8,
) {
  profile = Profile.of([Sequence.of_bytes(sample + [0])])
  classifier = Classifier.new(Map.of_pairs([("bytes", profile)]))
  input = Sequence.of_symbols(List.filled(5 + Int(size), u32(256)))
  expect classifier.identify(input).verdict == :unfamiliar
}

test "a format with one shape takes that shape, and not another" {
  dates = Profile.of(["2026-01-07", "1999-12-31", "2004-06-15"].map(date => Sequence.of_text(date)))
  classifier = Classifier.new(Map.of_pairs([("date", dates)]))
  expect verdict(classifier, "1848-02-24") == :known("date")
  expect verdict(classifier, each("24/02/1848", "18480224", "AB-02-24")) == :unfamiliar
}

test "a bare number is told from a part number once it has a profile of its own" {
  var profiles = sample_profiles()
  profiles["number"] =
    Profile.of(["4471", "0612345678", "250", "90210"].map(number => Sequence.of_text(number)))
  classifier = Classifier.new(profiles)
  expect verdict(classifier, "0198765432") == :known("number")
  expect verdict(classifier, "KT-4471") == :known("parts")
}

test "a profile of a high order may have one surprise after a long, rigid run" {
  profile = Profile.of([Sequence.of_bytes("a".repeat(3000) + "b")], order: 120)
  classifier = Classifier.new(Map.of_pairs([("a", profile)]))
  expect classifier.identify(Sequence.of_bytes("aaaaaaa")).verdict == :known("a")
}

test "one character that no sample has gets no label, even if one is enough" {
  classifier = sample_classifier(Settings { min_length: 1 })
  expect verdict(classifier, each("Ж", "猫", "🎁")) == :unfamiliar
}

// A sample has few enough of these that the input often has others.
type Letter = u8 where it < 8
type Letters = List<Letter> where it.size <= 12

fn spelled(letters: [Letter]) -> Text {
  var text = ""
  for letter in letters { text.push("  abcdef"[letter]) }
  text
}

// From a tolerance of 3 on, a profile may put up with anything.
test "whatever has a label has a letter that its profile has seen" (
  first: Letters,
  second: Letters,
  letters: Letters,
) {
  samples = Map<Text, Text>.of_pairs([("a", "a{spelled(first)}"), ("b", "b{spelled(second)}")])
  classifier = Classifier.new(
    profilefit.train(samples.map((label, sample) => (label, Sequence.of_text(sample)))),
    Settings {
      min_length: each(1, 5),
      tolerance: each(0.0, 0.35, 2.9),
      switch_penalty: each(0, 16_000),
    },
  )

  text = spelled(letters)
  var answers = divided(classifier, text)
  answers.push((0, text.size, verdict(classifier, text)))
  for (start, end, answer) in answers {
    label = answer.label() else continue
    expect text[start..end].bytes.any(letter => letter != ' ' and samples[label].has(letter))
  }
}
