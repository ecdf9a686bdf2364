import profilefit { Classifier, Sequence }
import ./samples { sample_classifier, sample_lines }

const straight = "J'ai bien reçu l'appareil, c'est parfait."
const curly = "J’ai bien reçu l’appareil, c’est parfait."

test "curly apostrophes don't make French unfamiliar" {
  classifier = sample_classifier()
  found = classifier.identify(Sequence.of_text(curly))
  expect found.verdict == :known("french")
  expect found.ranking == classifier.identify(Sequence.of_text(straight)).ranking
  expect classifier.divide(Sequence.of_text(curly))
      .map(stretch => (stretch.start, stretch.end, stretch.verdict))
    == [(0, 48, :known("french"))]
}

test "exact text still tells them apart" {
  profiles =
    profilefit.train(sample_lines().map(((label, line)) => (label, Sequence.of_exact_text(line))))
  expect Classifier.new(profiles).identify(Sequence.of_exact_text(curly)).verdict == :unfamiliar
}
