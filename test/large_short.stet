// Divides two large inputs, each of which is one chain with tens of thousands of short numbers.

import profilefit { Classifier, Sequence, Stretch }
import ./support/samples { sample_classifier }
import ./support/wrong { Wrong }

const sentence = "Nous avons reçu votre commande 4471 et la facture est dans le colis. "
const sentence_count = 30_000

// These are too thick with numbers to fit, so a chain that ends with enough of them doesn't.
const item = "4471 commande "
const item_count = 60_000

fn timed_stretches(classifier: Classifier, text: Str) -> List<Stretch> {
  input = Sequence.of_text(text)
  started = Clock.monotonic()
  stretches = classifier.divide(input)
  Console.print("divided {text.size} bytes in {Clock.monotonic() - started}")
  stretches
}

fn main() {
  classifier = sample_classifier()
  sentences = sentence.repeat(sentence_count)
  whole = timed_stretches(classifier, sentences)
  if whole.size != 1 or whole[0].verdict != :known("french") {
    fail Wrong { what: "the sentences became {whole.size} stretches, from {whole[0]}" }
  }

  // The first stretch has to grow a number at a time, until it can take no more.
  parts = timed_stretches(classifier, sentences + item.repeat(item_count))
  if parts.size == 1 or parts[0].end < sentences.size {
    fail Wrong { what: "with the items they became {parts.size} stretches, from {parts[0]}" }
  }

  for at, part in parts {
    if part.verdict != if at % 2 == 0 { :known("french") } else { :too_short } {
      fail Wrong { what: "stretch {at} is {part}" }
    }
  }
}
