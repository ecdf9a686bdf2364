// The profiles that the tests share. They're learned from the demo's samples, one to a line.

import profilefit { Classifier, Profile, Sequence }

const files = embed "../demo/samples/"

// Each line, with its label.
pub fn sample_lines() -> List<(Text, Text)> {
  var samples = List<(Text, Text)>()
  for (name, bytes) in files {
    text = bytes.utf8_lossy()
    for line in text.lines() { samples.push((name.trim_suffix(".txt"), line)) }
  }

  samples
}

pub fn first_lines(label: Str, count: Size) -> List<Text> {
  sample_lines().filter(sample => sample.0 == label)[..count].map(sample => sample.1)
}

pub fn sample_profiles() -> Map<Text, Profile> {
  profilefit.train(sample_lines().map(((label, line)) => (label, Sequence.of_text(line))))
}

pub fn profile_of(texts: [Text]) -> Profile {
  Profile.of(texts.map(text => Sequence.of_text(text)))
}

pub fn sample_classifier() -> Classifier { Classifier.new(sample_profiles()) }

// The six characters that Sequence.of_text skips.
pub const invisibles: List<Char> = [
  '\u{feff}', '\u{ad}', '\u{200b}', '\u{200e}', '\u{200f}', '\u{2060}',
]

pub fn without_invisibles(text: Str) -> Text {
  text.chars.filter(char => not invisibles.has(char)).map(char => "{char}").join("")
}
