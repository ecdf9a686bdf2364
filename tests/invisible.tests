import profilefit { Classifier, EmptyProfile, Sequence, Stretch }
import ./samples { profile_of, sample_classifier, sample_lines, sample_profiles }

test "a byte order mark doesn't make a date unfamiliar" {
  var profiles = sample_profiles()
  profiles["date"] = profile_of(List.filled_by(28, day => "2026-03-{(day + 1).zero_pad(2)}"))
  classifier = Classifier.new(profiles)
  found = classifier.identify(Sequence.of_text("\u{feff}2027-11-30"))
  expect found.verdict == :known("date")
  expect found.ranking == classifier.identify(Sequence.of_text("2027-11-30")).ranking
}

test "a byte order mark doesn't make a word long enough" {
  expect sample_classifier().identify(Sequence.of_text("\u{feff}nous")).verdict == :too_short
}

test "exact text still counts a byte order mark" {
  profiles =
    profilefit.train(sample_lines().map(((label, line)) => (label, Sequence.of_exact_text(line))))
  input = Sequence.of_exact_text("\u{feff}nous")
  expect input.length(0, input.symbols.size) == 5
  expect Classifier.new(profiles).identify(input).verdict == :known("french")
}

test "soft hyphens don't make German unfamiliar" {
  classifier = sample_classifier()
  found = classifier.identify(
    Sequence.of_text("Die Be\u{ad}stel\u{ad}lung wird mor\u{ad}gen ge\u{ad}lie\u{ad}fert.")
  )
  expect found.verdict == :known("german")
  expect found.ranking
    == classifier.identify(Sequence.of_text("Die Bestellung wird morgen geliefert.")).ranking
}

test "an invisible character is in the stretch of the one before it, or in the first" {
  text = "\u{feff}Nous avons livré votre commande. \u{200b}Wir haben die Rech\u{ad}nung erhalten."
  stretches = sample_classifier().divide(Sequence.of_text(text))
  expect stretches.map(stretch => (stretch.start, stretch.end, stretch.verdict))
    == [(0, 40, :known("french")), (40, 74, :known("german"))]
}

test "a text of nothing but invisible characters is blank" {
  blank = Sequence.of_text("\u{200b}".repeat(6))
  expect sample_classifier().divide(blank)
    == [Stretch { start: 0, end: 18, verdict: :too_short, telling: [] }]
  expect Classifier.new(profilefit.train([("notes", blank)])) fails EmptyProfile { label: "notes" }
}

test "a first cell with a byte order mark is no new sample" {
  expect profile_of(["\u{feff}shipped", "pending", "shipped"]) == profile_of(["shipped", "pending"])
}
