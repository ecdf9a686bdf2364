// The helpers that the tests in this folder share. The demo's profiles are in test/support/.

import profilefit { Classifier, ColumnJudgment, Profile, Sequence, Settings, Stretch, Verdict }
import /test/support/samples { sample_lines, sample_profiles }

pub fn first_lines(label: Str, count: Size) -> List<Text> {
  sample_lines().filter(sample => sample.0 == label)[..count].map(sample => sample.1)
}

pub fn profile_of(texts: [Text]) -> Profile {
  Profile.of(texts.map(text => Sequence.of_text(text)))
}

// The demo's profiles, and a rigid one of invoice numbers.
pub fn with_invoices(count: Size, settings: Settings = Settings {}) -> Classifier {
  var profiles = sample_profiles()
  profiles["invoice"] = profile_of(List.filled_by(count, at => "INV-{100_000 + at}-FR"))
  Classifier.new(profiles, settings)
}

pub fn verdict(classifier: Classifier, text: Str) -> Verdict {
  classifier.identify(Sequence.of_text(text)).verdict
}

// The start, the end and the verdict of each stretch.
pub type Outline = List<(Size, Size, Verdict)>

pub fn outline(stretches: [Stretch]) -> Outline {
  stretches.map(stretch => (stretch.start, stretch.end, stretch.verdict))
}

pub fn divided(classifier: Classifier, text: Str) -> Outline {
  outline(classifier.divide(Sequence.of_text(text)))
}

pub fn judged(classifier: Classifier, cells: [Text]) -> ColumnJudgment {
  classifier.judge_column(cells.map(cell => Sequence.of_text(cell)))
}

// The six characters that Sequence.of_text skips.
pub const invisibles: List<Char> = [
  '\u{feff}', '\u{ad}', '\u{200b}', '\u{200e}', '\u{200f}', '\u{2060}',
]

pub fn without_invisibles(text: Str) -> Text {
  text.chars.filter(char => not invisibles.has(char)).map(char => "{char}").join("")
}
