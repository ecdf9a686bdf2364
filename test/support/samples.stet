// The profiles that the scripts in test/ and the tests in tests/ share. They're learned from the
// demo's samples, one to a line. The demo has its own loader, so that a user can copy it whole.

import profilefit { Classifier, Profile, Sequence, Settings }

const files = embed "../../demo/samples/"

// Each line, with its label.
pub fn sample_lines() -> List<(Text, Text)> {
  var samples = List<(Text, Text)>()
  for (name, bytes) in files {
    text = bytes.utf8_lossy()
    for line in text.lines() { samples.push((name.trim_suffix(".txt"), line)) }
  }

  samples
}

pub fn sample_profiles() -> Map<Text, Profile> {
  profilefit.train(sample_lines().map(((label, line)) => (label, Sequence.of_text(line))))
}

pub fn sample_classifier(settings: Settings = Settings {}) -> Classifier {
  Classifier.new(sample_profiles(), settings)
}
