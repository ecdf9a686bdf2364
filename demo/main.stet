// An import tool's guesses about some fields. It takes them as arguments, or else uses its own.

import profilefit { Classifier, Fragment, Sequence, Verdict }

// Each file is named for its label, and has a sample on each line.
const sample_files = embed "samples/"

const default_fields: List<Text> = [
  "Le chat dort sous la table",
  "Die Katze schläft unter dem Tisch",
  "QX-90210-B",
  "Kissa nukkuu pöydän alla",
  "oui",
  "Veuillez remplacer la pièce KT-4471-B avant lundi. Wir brauchen sie so schnell wie möglich.",
]

fn trained_classifier() -> Classifier {
  var samples = List<(Text, Sequence)>()
  for (name, bytes) in sample_files {
    text = bytes.utf8_lossy()
    for line in text.lines() {
      samples.push((name.trim_suffix(".txt"), Sequence.of_text(line)))
    }
  }

  Classifier.new(profilefit.train(samples))
}

fn name_of(verdict: Verdict) -> Text {
  match verdict {
    :known(label) => label
    :too_short => "too_short"
    :unfamiliar => "unfamiliar"
  }
}

fn quoted(field: Str, fragments: [Fragment]) -> Text {
  fragments.first_items(3).map(fragment => " \"{field[fragment.start..fragment.end]}\"").join("")
}

fn describe(classifier: Classifier, field: Str) {
  input = Sequence.of_text(field)
  found = classifier.identify(input)
  Console.print(field)
  Console.print("  {name_of(found.verdict)}{quoted(field, found.telling)}")

  stretches = classifier.divide(input)
  if stretches.size <= 1 { return }
  for stretch in stretches {
    name = stretch.verdict.label() else "unknown"
    Console.print("  - {name}: {field[stretch.start..stretch.end].trim()}")
  }
}

fn main() {
  classifier = trained_classifier()
  arguments = Env.args().map(argument => argument.utf8_lossy())
  for field in if arguments.is_empty() { default_fields } else { arguments } {
    describe(classifier, field)
  }
}
