// The profiles that the tests share. They're learned from the demo's samples, one to a line.

import profilefit { Classifier, Profile, Sequence }

const files = embed "../demo/samples/"

pub fn sample_profiles() -> Map<Text, Profile> {
  var samples = List<(Text, Sequence)>()
  for (name, bytes) in files {
    text = bytes.utf8_lossy()
    for line in text.lines() {
      samples.push((name.trim_suffix(".txt"), Sequence.of_text(line)))
    }
  }

  profilefit.train(samples)
}

pub fn sample_classifier() -> Classifier { Classifier.new(sample_profiles()) }
