// The end of a text is judged with the last stretch.

import profilefit { Sequence, Settings, Verdict }
import ./helpers { divided, with_invoices }

test "a cut-off code is unfamiliar, whatever comes before or after it" {
  classifier = with_invoices(2000)
  expect divided(classifier, "INV-123456") == [(0, 10, :unfamiliar)]
  expect divided(classifier, "INV-123456\n") == [(0, 11, :unfamiliar)]
  expect divided(classifier, "Nous avons bien reçu votre commande. INV-123456")
    == [(0, 38, :known("french")), (38, 48, :unfamiliar)]
  expect divided(classifier, "INV-123456-FR") == [(0, 13, :known("invoice"))]
}

test "with more samples, it's still divided as it's identified" {
  classifier = with_invoices(10_000)
  (text, verdict) = each(("INV-123456", Verdict.known("parts")), ("INV-1", Verdict.unfamiliar))
  expect classifier.identify(Sequence.of_text(text)).verdict == verdict
  expect divided(classifier, text) == [(0, text.size, verdict)]
}

const classifiers = [
  with_invoices(2000),
  with_invoices(2000, Settings { switch_penalty: 2000 }),
  with_invoices(200, Settings { switch_penalty: 0, min_length: 1 }),
]

const phrases: List<Text> = ["INV-123456-FR ", "KT-4471 ", "pour votre commande ", "4471 ", "Ж "]

type PhraseIndex = Int where 0 <= it < 5
type Phrases = List<PhraseIndex> where it.size <= 4

test "wherever a text is cut off, white space after it only lengthens its last stretch" (
  before: Phrases,
) {
  classifier = classifiers[each(0..3)]
  for size in 1..=13 {
    text = before.map(at => phrases[at]).join("") + "INV-123456-FR"[..size]
    var expected = divided(classifier, text)
    if expected is [(_, _, verdict)] and verdict is :known(_) {
      expect (text, classifier.identify(Sequence.of_text(text)).verdict) == (text, verdict)
    }

    expected[expected.size - 1].1 += 3
    expect (text, divided(classifier, "{text} \r\n")) == (text, expected)
  }
}
