import profilefit { Candidate, Classifier, Profile, Sequence }
import /test/support/samples { sample_classifier }
import ./helpers { verdict, with_invoices }

fn ranked(classifier: Classifier, text: Str) -> List<Text> {
  classifier.identify(Sequence.of_text(text)).ranking.map(candidate => candidate.label)
}

test "text that no sample has is ranked by its language" {
  classifier = sample_classifier()
  expect ranked(classifier, "Le chat dort sous la table") == ["french", "german", "parts"]
  expect ranked(classifier, "DIE KATZE SCHLÄFT UNTER DEM TISCH") == ["german", "french", "parts"]
  expect ranked(classifier, "QX-90210-B")[0] == "parts"
}

test "a tie goes to the label that sorts first" {
  profile = Profile.of([Sequence.of_text("twins")])
  classifier = Classifier.new(Map.of_pairs([("pollux", profile), ("castor", profile)]))
  expect ranked(classifier, "twins") == ["castor", "pollux"]
}

test "input that fits the first profile poorly is unfamiliar, though the second would take it" {
  expect verdict(sample_classifier(), "INV-123456") == :known("parts")

  found = with_invoices(2000).identify(Sequence.of_text("INV-123456"))
  expect found.verdict == :unfamiliar
  expect found.ranking[..2]
    == [Candidate { label: "invoice", cost: 39_116 }, Candidate { label: "parts", cost: 43_486 }]
}

test "case is ignored letter by letter, so a capital ẞ costs what ß does, and SS doesn't" {
  (text, cost) = each(("Straße", 19_693), ("STRA\u{1e9e}E", 19_693), ("STRASSE", 25_296))
  found = sample_classifier().identify(Sequence.of_text(text))
  expect found.verdict == :known("german")
  expect found.ranking[0] == Candidate { label: "german", cost }
}
