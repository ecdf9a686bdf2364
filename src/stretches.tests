import random
import ./model { Model }
import ./norm { Norm }
import ./profile { Profile }
import ./reading { Entry }
import ./settings { Settings }
import ./smoothing { Smoothing }

fn entry(label: Str, sample: Str) -> Entry {
  profile = Profile.of([Sequence.of_bytes(sample)], 2)
  smoothing = Smoothing.new(profile)
  Entry { label, reach: 2, model: Model.new(smoothing), norm: Norm.new(smoothing, 0.35) }
}

data Part { start: Int, end: Int, verdict: Verdict }

// Makes one part of each row of parts that have the same label or none, and judges it afresh.
fn plainly_joined(parts: [Part], reading: Reading) -> List<Part> {
  parts.chunks_by(part => "{part.verdict.label() else ""}").map(row => {
    (start, end) = (row[0].start, row[row.size - 1].end)
    verdict = if row[0].verdict is :known(_) {
      reading.verdict(start, end)
    } else if end - start < reading.settings.min_length {
      Verdict.too_short
    } else {
      Verdict.unfamiliar
    }

    Part { start, end, verdict }
  })
}

// The parts as they are before any short one is joined to its neighbors.
fn plain_parts(reading: Reading) -> List<Part> {
  var pieces = List<Part>(), start = 0
  for end in reading.piece_ends() {
    pieces.push(Part { start, end, verdict: reading.verdict(start, end) })
    start = end
  }

  // Parts that have lost their label then join their unknown neighbors.
  plainly_joined(plainly_joined(pieces, reading), reading)
}

// Whether the parts in first..=last have one label and are too short by turns.
fn alternate(parts: [Part], first: Int, last: Int) -> Bool {
  if first < 0 or last >= parts.size or parts[first].verdict is not :known(_) { return false }
  for at in first..=last {
    expected: Verdict = if (at - first) % 2 == 0 { parts[first].verdict } else { :too_short }
    if parts[at].verdict != expected { return false }
  }

  (last - first) % 2 == 0
}

// Makes one part of first..=last, if they alternate and get their label together.
fn try_join(edit parts: List<Part>, first: Int, last: Int, reading: Reading) {
  if not alternate(parts, first, last) { return }

  whole = Part { ..parts[first], end: parts[last].end }
  if reading.verdict(whole.start, whole.end) == whole.verdict {
    parts = parts[..first] + [whole] + parts[last + 1..]
  }
}

fn plainly_bridged(take parts: List<Part>, reading: Reading) -> List<Part> {
  for first in reverse 0..parts.size {
    for last in first + 2..parts.size {
      if not alternate(parts, first - 2, last) and not alternate(parts, first, last + 2) {
        try_join(edit parts, first, last, reading)
      }
    }
  }

  // In what's left, the first three that can be joined are, for as long as there are any.
  var first = 0
  while first < parts.size {
    size = parts.size
    try_join(edit parts, first, first + 2, reading)
    first = if parts.size < size { 0 } else { first + 1 }
  }

  parts
}

fn parts_of(reading: Reading) -> List<Part> {
  stretches_of(reading)
    .map(stretch => Part { start: stretch.start, end: stretch.end, verdict: stretch.verdict })
}

const entries = [entry("falling", "cba".repeat(9)), entry("rising", "{"abc".repeat(6)}aabbac")]

test "every short input's pieces are joined as a plain model joins them" {
  settings = Settings { switch_penalty: each(0, 1500), min_length: each(1, 2, 3) }
  for code in 0..4.pow(6) {
    // No profile has seen the fourth letter.
    input = Sequence.of_bytes(List.filled_by(6, at => "abcx"[code / 4.pow(at) % 4]))
    reading = Reading.new(entries, settings, input)
    expect parts_of(reading) == plainly_bridged(plain_parts(reading), reading)
  }
}

test "so are those of long inputs, of which some have short parts joined and some can't" {
  settings = Settings { switch_penalty: each(500, 1500), min_length: each(3, 5) }
  words = ["abcabc", "abc".repeat(5), "abc".repeat(12), "cbacba", "x", "xx", "cb", "aa"]
  var rng = random.new(1), joined = 0, refused = 0
  for _ in 0..500 {
    text = List.filled_by(14, _ => words[rng.below(words.size)]).join("")
    input = Sequence.of_bytes(text)
    reading = Reading.new(entries, settings, input)
    (before, after) = (plain_parts(reading), parts_of(reading))
    expect (text, after) == (text, plainly_bridged(before, reading))

    // Each symbol keeps any label that it had, and each cut was there before.
    expect before.all(
      part => part.verdict is :too_short or after.any(whole => {
        whole.start <= part.start and part.end <= whole.end and whole.verdict == part.verdict
      })
    )
    expect after.all(whole => before.any(part => part.end == whole.end))

    joined += Int(after.size < before.size)
    for at in 0..after.size { refused += Int(alternate(after, at, at + 2)) }
  }

  expect joined >= 20 and refused >= 20
}
