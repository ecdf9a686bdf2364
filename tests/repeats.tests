import profilefit { Classifier, Profile, Sequence, Verdict }
import /test/support/samples { sample_profiles }
import ./helpers { first_lines, profile_of, verdict }

// The verdict among the shared profiles and this one.
fn verdict_with(label: Str, profile: Profile, text: Str) -> Verdict {
  var profiles = sample_profiles()
  profiles[label] = profile
  verdict(Classifier.new(profiles), text)
}

test "a profile whose lines all came twice still takes its own language" {
  lines = first_lines("french", 30)
  twice = profile_of(lines + lines)
  expect verdict_with("french", twice, "Nous vous enverrons la facture demain matin.")
    == :known("french")
  expect twice == profile_of(lines)
}

test "a column of a few values takes the rare ones too" {
  values: List<(Text, Int)> = [("shipped", 70), ("pending", 20), ("cancelled", 7), ("returned", 3)]
  status = profile_of(values.flat_map(((word, times)) => List.filled(times, word)))
  for (word, _) in values {
    expect (word, verdict_with("status", status, word)) == (word, :known("status"))
  }

  expect status == profile_of(values.map(value => value.0))
}

test "samples that differ only in their digits or their case all count" {
  dates = profile_of(List.filled_by(28, day => "2026-03-{(day + 1).zero_pad(2)}"))
  expect dates.count(['-']) == 56
  expect verdict_with("date", dates, "123-45-6789") == :unfamiliar
  expect verdict_with("date", dates, "2027-11-30") == :known("date")
  expect profile_of(["Merci", "merci"]).count(['m']) == 2
}

// Many of these read as the same symbols, and the last two are blank as text.
const sources: List<Text> = ["ab", "Ab", "ab ", " ab ", "a1", "a2", "é", "e\u{301}", " ", ""]

type Way = text | exact_text | bytes | symbols
type SourceIndex = Int where 0 <= it < 10
data Given { way: Way, source: SourceIndex }

fn Given.sequence(self) -> Sequence {
  source = sources[@source]
  match @way {
    :text => Sequence.of_text(source)
    :exact_text => Sequence.of_exact_text(source)
    :bytes => Sequence.of_bytes(source)
    :symbols => Sequence.of_symbols(source.bytes.map(byte => u32(byte)))
  }
}

// Counts the fragments of each sample in the set, at an order of 2.
fn plain_counts(samples: Set<Given>) -> Map<List<u32>, Int> {
  var counts = Map<List<u32>, Int>()
  for given in samples {
    if given.way is :text | :exact_text and sources[given.source].is_blank() { continue }
    symbols = given.sequence().symbols
    for size in 1..=2 {
      for end in size..=symbols.size { counts.increment(symbols[end - size..end]) }
    }
  }

  counts
}

// A step changes the first of the profiles that it names.
type Slot = Int where 0 <= it < 3
type Step = learn(Slot, Given) | merge(Slot, Slot)

test "any chain of learning and merging counts each different sample once" (steps: List<Step>) {
  var profiles = List.filled(3, Profile.new(2)), taught = List.filled(3, Set<Given>())
  for step in steps {
    match step {
      :learn(slot, given) => {
        profiles[slot].learn(given.sequence())
        taught[slot].add(given)
      }
      :merge(slot, other) => {
        profiles[slot] = profiles[slot].merged(profiles[other])
        taught[slot] = taught[slot].union(taught[other])
      }
    }
  }

  for slot, profile in profiles {
    expect profile.counts == plain_counts(taught[slot])
    expect profile == Profile.of(taught[slot].map(given => given.sequence()).reversed(), 2)
  }
}

test "two samples are the same only if they were read in one way from one source" {
  all = Way.all.flat_map(way => List.filled_by(sources.size, source => Given { way, source }))
  for first in all {
    for second in all {
      expect (first, second, Profile.of([first.sequence(), second.sequence()], 2).counts)
        == (first, second, plain_counts(Set.of([first, second])))
    }
  }
}

test "training counts each different sample once for each of its labels" (
  samples: List<(Bool, Given)>,
) {
  labeled = samples.map(((label, given)) => ("{label}", given.sequence()))
  for label, profile in profilefit.train(labeled + labeled.first_items(3), 2) {
    own = samples.filter(sample => "{sample.0}" == label).map(sample => sample.1)
    expect profile.counts == plain_counts(Set.of(own))
  }
}

// README.md gives this as a limit.
test "many near copies make a profile refuse its own samples" {
  lines = first_lines("french", 30)
  copies = List.filled_by(300, at => "Votre commande {100_000 + at} a été expédiée.")
  var profiles = sample_profiles()
  profiles["french"] = profile_of(lines + copies)
  classifier = Classifier.new(profiles)
  for at, line in lines {
    expect (at, verdict(classifier, line))
      == (at, if at == 20 { :known("french") } else { :unfamiliar })
  }
}
