// A stretch that's too short, between two with the same label.

import profilefit { Classifier, Sequence, Settings, Stretch }
import /test/support/samples { sample_classifier }

const classifier = sample_classifier()

const french = "Nous avons reçu votre commande 4471 et la facture est dans le colis."

fn outline(stretches: [Stretch]) -> Text {
  stretches
    .map(stretch => {
      name = stretch.verdict.label() else "{stretch.verdict}"
      "{name} {stretch.start}..{stretch.end}"
    })
    .join(", ")
}

fn divided(text: Str) -> Text { outline(classifier.divide(Sequence.of_text(text))) }

test "a short number doesn't break a sentence, whose fragments are chosen over all of it" {
  expect divided(french) == "french 0..69"

  telling = classifier.divide(Sequence.of_text(french))[0].telling
  expect telling == classifier.identify(Sequence.of_text(french)).telling
  expect (telling[0].start, telling[0].end) == (10, 15)
  expect (telling[1].start, telling[1].end, telling[1].count) == (21, 25, 2)
}

test "several short numbers in a row leave one stretch" {
  text = "Wir haben Ihre Bestellung 12 erhalten und danken Ihnen dafür. "
    + "Die Rechnung 47 wird morgen mit dem Paket geliefert."
  expect divided(text) == "german 0..115"
}

test "each language keeps its own short numbers" {
  german = "Wir haben die Rechnung 4471 erhalten und danken Ihnen für die Bestellung."
  expect divided("{french} {german}") == "french 0..70, german 70..144"
}

test "an unfamiliar stretch stays, though it has the same label on each side" {
  expect divided("Nous avons livré 12 colis le 3 mars 2026 à votre adresse.")
    == "french 0..30, unfamiliar 30..42, french 42..59"
}

test "a short stretch stays between two different labels, and at either end" {
  expect divided("Nous avons livré votre commande. 4471 Wir haben die Rechnung erhalten.")
    == "french 0..34, too_short 34..39, german 39..71"
  expect divided("4471 Nous avons livré votre commande.") == "too_short 0..5, french 5..38"
  expect divided("Nous avons livré votre commande 4471") == "french 0..33, too_short 33..37"
}

test "a stretch with a label of its own stays, unless the minimum length makes it too short" {
  text = "Nous avons bien reçu votre commande 44710 et nous vous remercions de votre confiance. "
    + "La facture est dans le colis."
  expect divided(text) == "french 0..37, parts 37..43, french 43..116"

  stricter = sample_classifier(Settings { min_length: 6 })
  expect outline(stricter.divide(Sequence.of_text(text))) == "french 0..116"
}

test "every kind of sequence is joined" {
  kind = each(0..3)
  sequences = [
    "abcd".repeat(50),
    "wxyz".repeat(50),
    "{"abcd".repeat(40)}wxyz{"abcd".repeat(40)}",
  ].map(text => match kind {
    0 => Sequence.of_exact_text(text)
    1 => Sequence.of_bytes(text)
    else => Sequence.of_symbols(text.bytes.map(byte => u32(byte)))
  })

  profiles = profilefit.train([("early", sequences[0]), ("late", sequences[1])], order: 1)
  (min_length, expected) =
    each((4, "early 0..160, late 160..164, early 164..324"), (5, "early 0..324"))
  settings = Settings { min_length, switch_penalty: 4000 }
  expect outline(Classifier.new(profiles, settings).divide(sequences[2])) == expected
}

test "stretches that together fit their profile poorly stay apart, and keep their labels" {
  text = "La commande 4471 est prête."
  expect classifier.identify(Sequence.of_text(text)).verdict == :unfamiliar
  expect divided(text) == "french 0..12, too_short 12..17, french 17..28"
}

// Everything fits these profiles, so only their costs count. Those of b and c have seen some a's.
fn divided_leniently(text: Str) -> Text {
  profiles = profilefit.train(
    ["a", "b", "c"].map(label => ("{label}", Sequence.of_bytes("{label.repeat(90)}aaaaaaaaa"))),
    order: 1,
  )
  lenient = Classifier.new(profiles, Settings { switch_penalty: 4000, tolerance: 16.0 })
  outline(lenient.divide(Sequence.of_bytes(text)))
}

const side = "a".repeat(12)

test "so do stretches that together fit another profile better, however high the tolerance" {
  expect divided_leniently("{side}bbbbaaaaa") == "a 0..12, too_short 12..16, a 16..21"
  expect divided_leniently("aaaaacccc{side}") == "a 0..5, too_short 5..9, a 9..21"
}

test "a run that gets its label as a whole is joined, though no three of its stretches would be" {
  expect divided_leniently("{side}bbbbaaaaacccc{side}") == "a 0..37"
}

test "a run that doesn't fit as a whole is still joined where it does" {
  text = "{french} commande 4471 commande 4471 commande"
  expect classifier.identify(Sequence.of_text(text)).verdict == :unfamiliar
  expect divided(text)
    == "french 0..79, too_short 79..84, french 84..93, too_short 93..98, french 98..106"
}
