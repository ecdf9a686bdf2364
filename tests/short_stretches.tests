// A stretch that's too short, between two with the same label.

import profilefit { Classifier, Sequence, Settings }
import /test/support/samples { sample_classifier, sample_profiles }
import ./helpers { Outline, divided, outline, verdict }

const classifier = sample_classifier()

const french = "Nous avons reçu votre commande 4471 et la facture est dans le colis."

test "a short number doesn't break a sentence, whose fragments are chosen over all of it" {
  expect divided(classifier, french) == [(0, 69, :known("french"))]

  telling = classifier.divide(Sequence.of_text(french))[0].telling
  expect telling == classifier.identify(Sequence.of_text(french)).telling
  expect (telling[0].start, telling[0].end) == (10, 15)
  expect (telling[1].start, telling[1].end, telling[1].count) == (21, 25, 2)
}

test "several short numbers in a row leave one stretch" {
  text = "Wir haben Ihre Bestellung 12 erhalten und danken Ihnen dafür. "
    + "Die Rechnung 47 wird morgen mit dem Paket geliefert."
  expect divided(classifier, text) == [(0, 115, :known("german"))]
}

test "each language keeps its own short numbers" {
  german = "Wir haben die Rechnung 4471 erhalten und danken Ihnen für die Bestellung."
  expect divided(classifier, "{french} {german}")
    == [(0, 70, :known("french")), (70, 144, :known("german"))]
}

test "an unfamiliar stretch stays, though it has the same label on each side" {
  expect divided(classifier, "Nous avons livré 12 colis le 3 mars 2026 à votre adresse.")
    == [(0, 30, :known("french")), (30, 42, :unfamiliar), (42, 59, :known("french"))]
}

test "a short stretch stays between two different labels, and at either end" {
  expect divided(
    classifier,
    "Nous avons livré votre commande. 4471 Wir haben die Rechnung erhalten.",
  ) == [(0, 34, :known("french")), (34, 39, :too_short), (39, 71, :known("german"))]
  expect divided(classifier, "4471 Nous avons livré votre commande.")
    == [(0, 5, :too_short), (5, 38, :known("french"))]
  expect divided(classifier, "Nous avons livré votre commande 4471")
    == [(0, 33, :known("french")), (33, 37, :too_short)]
}

test "a stretch with a label of its own stays, unless the minimum length makes it too short" {
  text = "Nous avons bien reçu votre commande 44710 et nous vous remercions de votre confiance. "
    + "La facture est dans le colis."
  expect divided(classifier, text)
    == [(0, 37, :known("french")), (37, 43, :known("parts")), (43, 116, :known("french"))]

  stricter = sample_classifier(Settings { min_length: 6 })
  expect divided(stricter, text) == [(0, 116, :known("french"))]
}

test "every kind of sequence is joined" {
  kind = each(0..3)
  sequences = [
    "abcd".repeat(50),
    "wxyz".repeat(50),
    "{"abcd".repeat(40)}wxyz{"abcd".repeat(40)}",
  ].map(text => match kind {
    0 => Sequence.of_exact_text(text)
    1 => Sequence.of_bytes(text)
    else => Sequence.of_symbols(text.bytes.map(byte => u32(byte)))
  })

  profiles = profilefit.train([("early", sequences[0]), ("late", sequences[1])], order: 1)
  outlines = [4, 5].map(min_length => {
    settings = Settings { min_length, switch_penalty: 4000 }
    outline(Classifier.new(profiles, settings).divide(sequences[2]))
  })

  expect outlines[0]
    == [(0, 160, :known("early")), (160, 164, :known("late")), (164, 324, :known("early"))]
  expect outlines[1] == [(0, 324, :known("early"))]
}

test "stretches that together fit their profile poorly stay apart, and keep their labels" {
  text = "La commande 4471 est prête."
  expect classifier.identify(Sequence.of_text(text)).verdict == :unfamiliar
  expect divided(classifier, text)
    == [(0, 12, :known("french")), (12, 17, :too_short), (17, 28, :known("french"))]
}

// Everything fits these profiles, so only their costs count. Those of b and c have seen some a's.
fn divided_leniently(text: Str) -> Outline {
  profiles = profilefit.train(
    ["a", "b", "c"].map(label => ("{label}", Sequence.of_bytes("{label.repeat(90)}aaaaaaaaa"))),
    order: 1,
  )
  lenient = Classifier.new(profiles, Settings { switch_penalty: 4000, tolerance: 16.0 })
  outline(lenient.divide(Sequence.of_bytes(text)))
}

const side = "a".repeat(12)

test "so do stretches that together fit another profile better, however high the tolerance" {
  expect divided_leniently("{side}bbbbaaaaa")
    == [(0, 12, :known("a")), (12, 16, :too_short), (16, 21, :known("a"))]
  expect divided_leniently("aaaaacccc{side}")
    == [(0, 5, :known("a")), (5, 9, :too_short), (9, 21, :known("a"))]
}

test "a chain that gets its label as a whole is joined, though no three of its stretches would be" {
  expect divided_leniently("{side}bbbbaaaaacccc{side}") == [(0, 37, :known("a"))]
}

test "a chain that doesn't fit as a whole is still joined where it does" {
  text = "{french} commande 4471 commande 4471 commande"
  expect classifier.identify(Sequence.of_text(text)).verdict == :unfamiliar
  expect divided(classifier, text) == [
    (0, 79, :known("french")),
    (79, 84, :too_short),
    (84, 93, :known("french")),
    (93, 98, :too_short),
    (98, 106, :known("french")),
  ]
}

// README.md gives these as limits.
test "with no profile that takes it, a short number makes half a sentence unfamiliar" {
  languages = Classifier.new(sample_profiles().filter((label, _) => label != "parts"))
  expect divided(languages, french) == [(0, 37, :unfamiliar), (37, 69, :known("french"))]
  expect verdict(languages, french) == :known("french")
}

test "with a high minimum length, it makes all of the sentence unfamiliar" {
  stricter = sample_classifier(Settings { min_length: 30 })
  expect divided(stricter, french) == [(0, 69, :unfamiliar)]
  expect verdict(stricter, french) == :known("french")
}
