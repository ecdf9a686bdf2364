// Trains on a large sample, and reads a large input whose changes are known.

import profilefit { Classifier, Sequence }
import random
import ./support/wrong { Wrong }

const french: [u8] = embed "../demo/samples/french.txt"
const german: [u8] = embed "../demo/samples/german.txt"

// The input has this many bytes, and the samples have about as many.
const size = 2_000_000

// A passage has this many words, drawn from one language's samples.
const passage_words = 200

fn passage(words: [Str], count: Int, edit rng: random.Rng) -> Text {
  var text = ""
  for _ in 0..count { text.add("{words[rng.below(words.size)]} ") }
  text
}

fn main() {
  labels = ["french", "german"]
  texts = [french.utf8_lossy(), german.utf8_lossy()]
  words = texts.map(text => text.words().list())
  var rng = random.new(1)

  var started = Clock.monotonic()
  samples = List.filled_by(
    2,
    kind => ("{labels[kind]}", Sequence.of_text(passage(words[kind], size / 12, edit rng))),
  )
  profiles = profilefit.train(samples + samples)
  classifier = Classifier.new(profiles)
  Console.print("trained in {Clock.monotonic() - started}")

  started = Clock.monotonic()
  both = profiles["french"].merged(profiles["german"])
  if both.merged(profiles["french"]) != both {
    fail Wrong { what: "a sample that two profiles share was counted twice" }
  }

  Console.print("merged in {Clock.monotonic() - started}")

  // The input has a byte order mark, and a soft hyphen after each e.
  var text = "\u{feff}", starts = List<Int>()
  while text.size < size {
    starts.push(text.size)
    text.add(passage(words[starts.size % 2], passage_words, edit rng).replace("e", "e\u{ad}"))
  }

  started = Clock.monotonic()
  input = Sequence.of_text(text)
  ranking = classifier.identify(input).ranking
  Console.print("identified {text.size} bytes in {Clock.monotonic() - started}")
  if ranking.size != 2 {
    fail Wrong { what: "the ranking has {ranking.size} profiles" }
  }

  started = Clock.monotonic()
  stretches = classifier.divide(input)
  Console.print("divided them in {Clock.monotonic() - started}")
  if stretches.size != starts.size {
    fail Wrong { what: "{starts.size} passages became {stretches.size} stretches" }
  }

  // The two languages share a few short words, such as "des", so a cut may be a word or two out.
  for at, stretch in stretches {
    if stretch.verdict.label() != labels[(at + 1) % 2] or (stretch.start - starts[at]).abs() > 16 {
      fail Wrong { what: "the passage at {starts[at]} became {stretch}" }
    }
  }
}
