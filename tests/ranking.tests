import profilefit { Classifier, Profile, Sequence }
import /test/support/samples { sample_classifier }

fn ranked(classifier: Classifier, text: Str) -> List<Text> {
  classifier.identify(Sequence.of_text(text)).ranking.map(candidate => candidate.label)
}

test "text that no sample has is ranked by its language" {
  classifier = sample_classifier()
  expect ranked(classifier, "Le chat dort sous la table") == ["french", "german", "parts"]
  expect ranked(classifier, "DIE KATZE SCHLÄFT UNTER DEM TISCH") == ["german", "french", "parts"]
  expect ranked(classifier, "QX-90210-B")[0] == "parts"
}

test "a tie goes to the label that sorts first" {
  profile = Profile.of([Sequence.of_text("twins")])
  classifier = Classifier.new(Map.of_pairs([("pollux", profile), ("castor", profile)]))
  expect ranked(classifier, "twins") == ["castor", "pollux"]
}
