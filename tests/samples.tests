// The profiles that the tests share. They're learned from the demo's samples, one to a line.

import profilefit { Classifier, Profile, Sequence }

const files = embed "../demo/samples/"

// Each line, with its label.
pub fn sample_lines() -> List<(Text, Text)> {
  var samples = List<(Text, Text)>()
  for (name, bytes) in files {
    text = bytes.utf8_lossy()
    for line in text.lines() { samples.push((name.trim_suffix(".txt"), line)) }
  }

  samples
}

pub fn sample_profiles() -> Map<Text, Profile> {
  profilefit.train(sample_lines().map(((label, line)) => (label, Sequence.of_text(line))))
}

pub fn profile_of(texts: [Text]) -> Profile {
  Profile.of(texts.map(text => Sequence.of_text(text)))
}

pub fn sample_classifier() -> Classifier { Classifier.new(sample_profiles()) }
