// Training, and samples that are blank. Those that come twice are in repeats.tests.

import profilefit { Classifier, EmptyProfile, Profile, Sequence }
import /test/support/samples { sample_profiles }

test "training gives each label its own samples, in whatever order they come" {
  (one, two, three) = (Sequence.of_text("one"), Sequence.of_text("two"), Sequence.of_text("three"))
  expect profilefit.train([("odd", one), ("even", two), ("odd", three)], order: 2)
    == Map.of_pairs([("even", Profile.of([two], 2)), ("odd", Profile.of([three, one], 2))])
}

test "a profile that has learned nothing is refused" {
  var profiles = sample_profiles()
  profiles["dutch"] = Profile.new()
  expect Classifier.new(profiles) fails EmptyProfile { label: "dutch" }
  expect "{EmptyProfile { label: "dutch" }}" == "the profile dutch has learned nothing"
}

test "a column that's mostly empty cells is learned from the others" {
  var profiles = sample_profiles()
  for _ in 0..2000 { profiles["parts"].learn(Sequence.of_text("")) }
  expect Classifier.new(profiles).identify(Sequence.of_text("QX-90210-B")).verdict
    == :known("parts")
}

test "a profile of nothing but blank text has learned nothing" {
  profiles = profilefit.train([("notes", Sequence.of_text(each("", " \n")))])
  expect Classifier.new(profiles) fails EmptyProfile { label: "notes" }
}
