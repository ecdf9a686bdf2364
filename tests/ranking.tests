import profilefit { Classifier, EmptyProfile, Profile, Sequence }
import unicode
import /test/support/samples { sample_classifier, sample_profiles }
import ./helpers { without_invisibles }

fn ranked(classifier: Classifier, text: Str) -> List<Text> {
  classifier.identify(Sequence.of_text(text)).ranking.map(candidate => candidate.label)
}

test "text that no sample has is ranked by its language" {
  classifier = sample_classifier()
  expect ranked(classifier, "Le chat dort sous la table") == ["french", "german", "parts"]
  expect ranked(classifier, "DIE KATZE SCHLÄFT UNTER DEM TISCH") == ["german", "french", "parts"]
  expect ranked(classifier, "QX-90210-B")[0] == "parts"
}

test "a tie goes to the label that sorts first" {
  profile = Profile.of([Sequence.of_text("twins")])
  classifier = Classifier.new(Map.of_pairs([("pollux", profile), ("castor", profile)]))
  expect ranked(classifier, "twins") == ["castor", "pollux"]
}

test "training gives each label its own samples, in whatever order they come" {
  (one, two, three) = (Sequence.of_text("one"), Sequence.of_text("two"), Sequence.of_text("three"))
  expect profilefit.train([("odd", one), ("even", two), ("odd", three)], order: 2)
    == Map.of_pairs([("even", Profile.of([two], 2)), ("odd", Profile.of([three, one], 2))])
}

test "a profile that has learned nothing is refused" {
  var profiles = sample_profiles()
  profiles["dutch"] = Profile.new()
  expect Classifier.new(profiles) fails EmptyProfile { label: "dutch" }
  expect "{EmptyProfile { label: "dutch" }}" == "the profile dutch has learned nothing"
}

test "a profile answers the same whichever way round it was merged" (
  left: Text,
  right: Text,
  text: Text,
) {
  (first, second) = (Profile.of([Sequence.of_text(left)]), Profile.of([Sequence.of_text(right)]))
  profiles = Map<Text, Profile>.of_pairs([("both", first.merged(second))])
  if unicode.trim(without_invisibles(left + right)).is_empty() {
    expect Classifier.new(profiles) fails EmptyProfile { label: "both" }
    return
  }

  one_way = Classifier.new(profiles)
  other_way = Classifier.new(Map.of_pairs([("both", second.merged(first))]))
  input = Sequence.of_text("{left} {text}")
  expect one_way.identify(input) == other_way.identify(input)
}

test "a column that's mostly empty cells is learned from the others" {
  var profiles = sample_profiles()
  for _ in 0..2000 { profiles["parts"].learn(Sequence.of_text("")) }
  expect Classifier.new(profiles).identify(Sequence.of_text("QX-90210-B")).verdict
    == :known("parts")
}

test "a profile of nothing but blank text has learned nothing" {
  profiles = profilefit.train([("notes", Sequence.of_text(each("", " \n")))])
  expect Classifier.new(profiles) fails EmptyProfile { label: "notes" }
}

test "a profile that's merged with itself again and again ranks and judges input as it did" {
  once = Profile.of([Sequence.of_bytes("abcde")])
  var profile = once
  for _ in 0..62 { profile = profile.merged(profile) }
  classifier = Classifier.new(Map.of_pairs([("run", profile)]))
  expect classifier.identify(Sequence.of_bytes("abcde")).verdict == :known("run")

  input = Sequence.of_bytes("edcba")
  expect classifier.identify(input) == Classifier.new(Map.of_pairs([("run", once)])).identify(input)
}
