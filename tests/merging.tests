// Merging profiles. Generated mixes of learning and merging are in repeats.tests.

import profilefit { Classifier, EmptyProfile, Profile, Sequence }
import unicode
import ./helpers { first_lines, profile_of, without_invisibles }

test "a sample that two merged profiles share counts once" {
  lines = first_lines("french", 30)
  (early, late, all) = (profile_of(lines[..20]), profile_of(lines[10..30]), profile_of(lines[..30]))
  var merged = early.merged(late)
  expect merged == all and late.merged(early) == all
  expect merged.merged(merged) == all

  merged.learn(Sequence.of_text(lines[14]))
  expect merged == all
}

test "a profile answers the same whichever way round it was merged" (
  left: Text,
  right: Text,
  text: Text,
) {
  (first, second) = (Profile.of([Sequence.of_text(left)]), Profile.of([Sequence.of_text(right)]))
  profiles = Map<Text, Profile>.of_pairs([("both", first.merged(second))])
  if unicode.trim(without_invisibles(left + right)).is_empty() {
    expect Classifier.new(profiles) fails EmptyProfile { label: "both" }
    return
  }

  one_way = Classifier.new(profiles)
  other_way = Classifier.new(Map.of_pairs([("both", second.merged(first))]))
  input = Sequence.of_text("{left} {text}")
  expect one_way.identify(input) == other_way.identify(input)
}

test "a profile that's merged with itself again and again ranks and judges input as it did" {
  once = Profile.of([Sequence.of_bytes("abcde")])
  var profile = once
  for _ in 0..62 { profile = profile.merged(profile) }
  classifier = Classifier.new(Map.of_pairs([("run", profile)]))
  expect classifier.identify(Sequence.of_bytes("abcde")).verdict == :known("run")

  input = Sequence.of_bytes("edcba")
  expect classifier.identify(input) == Classifier.new(Map.of_pairs([("run", once)])).identify(input)
}
