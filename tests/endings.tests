// The end of a text is judged with the last stretch.

import profilefit { Classifier, Sequence, Settings, Verdict }
import ./samples { profile_of, sample_profiles }

fn with_invoices(count: Size, settings: Settings = Settings {}) -> Classifier {
  var profiles = sample_profiles()
  profiles["invoice"] = profile_of(List.filled_by(count, at => "INV-{100_000 + at}-FR"))
  Classifier.new(profiles, settings)
}

fn outline(classifier: Classifier, text: Str) -> List<(Size, Size, Verdict)> {
  classifier.divide(Sequence.of_text(text))
    .map(stretch => (stretch.start, stretch.end, stretch.verdict))
}

test "a cut-off code is unfamiliar, whatever comes before or after it" {
  classifier = with_invoices(2000)
  expect outline(classifier, "INV-123456") == [(0, 10, :unfamiliar)]
  expect outline(classifier, "INV-123456\n") == [(0, 11, :unfamiliar)]
  expect outline(classifier, "Nous avons bien reçu votre commande. INV-123456")
    == [(0, 38, :known("french")), (38, 48, :unfamiliar)]
  expect outline(classifier, "INV-123456-FR") == [(0, 13, :known("invoice"))]
}

test "with more samples, it's still divided as it's identified" {
  classifier = with_invoices(10_000)
  (text, verdict) = each(("INV-123456", Verdict.known("parts")), ("INV-1", Verdict.unfamiliar))
  expect classifier.identify(Sequence.of_text(text)).verdict == verdict
  expect outline(classifier, text) == [(0, text.size, verdict)]
}
