import profilefit { Classifier, Profile, Sequence, Verdict }
import ./samples { profile_of, sample_lines, sample_profiles }

fn french_lines() -> List<Text> {
  sample_lines().filter(sample => sample.0 == "french").map(sample => sample.1)
}

// The verdict among the shared profiles and this one.
fn verdict_with(label: Str, profile: Profile, text: Str) -> Verdict {
  var profiles = sample_profiles()
  profiles[label] = profile
  Classifier.new(profiles).identify(Sequence.of_text(text)).verdict
}

test "a profile whose lines all came twice still takes its own language" {
  lines = french_lines()
  twice = profile_of(lines + lines)
  expect verdict_with("french", twice, "Nous vous enverrons la facture demain matin.")
    == :known("french")
  expect twice == profile_of(lines)
}

test "a column of a few values takes the rare ones too" {
  values: List<(Text, Int)> = [("shipped", 70), ("pending", 20), ("cancelled", 7), ("returned", 3)]
  status = profile_of(values.flat_map(((word, times)) => List.filled(times, word)))
  for (word, _) in values {
    expect (word, verdict_with("status", status, word)) == (word, :known("status"))
  }

  expect status == profile_of(values.map(value => value.0))
}

test "a sample that two merged profiles share counts once" {
  lines = french_lines()
  (early, late, all) = (profile_of(lines[..20]), profile_of(lines[10..30]), profile_of(lines[..30]))
  var merged = early.merged(late)
  expect merged == all and late.merged(early) == all
  expect merged.merged(merged) == all

  merged.learn(Sequence.of_text(lines[14]))
  expect merged == all
}

test "samples that differ only in their digits or their case all count" {
  dates = profile_of(List.filled_by(28, day => "2026-03-{(day + 1).zero_pad(2)}"))
  expect dates.count(['-']) == 56
  expect verdict_with("date", dates, "123-45-6789") == :unfamiliar
  expect verdict_with("date", dates, "2027-11-30") == :known("date")
  expect profile_of(["Merci", "merci"]).count(['m']) == 2
}
