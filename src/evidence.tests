test "a fragment's weights are added up, and those that speak against the verdict are left out" {
  weights = [1, 5, -9, 4, 2, 2]
  expect most_telling(Sequence.of_bytes("ababcd"), 0, 6, 2, 9, at => weights[at]) == [
    Fragment { start: 0, end: 2, count: 2, weight: 9 },
    Fragment { start: 3, end: 5, count: 1, weight: 2 },
    Fragment { start: 4, end: 6, count: 1, weight: 2 },
    Fragment { start: 0, end: 1, count: 2, weight: 1 },
  ]
}

test "no fragment reaches outside the range, and only the heaviest are kept" {
  expect most_telling(Sequence.of_bytes("abcdef"), 2, 5, 3, 2, at => 9 - at) == [
    Fragment { start: 2, end: 3, count: 1, weight: 7 },
    Fragment { start: 2, end: 4, count: 1, weight: 6 },
  ]
}

test "the spaces that are added around a text aren't shown" {
  expect most_telling(Sequence.of_text("é"), 0, 3, 1, 9, _ => 1)
    == [Fragment { start: 0, end: 2, count: 1, weight: 1 }]
}

test "a text's own spaces are shown and counted without those" {
  expect most_telling(Sequence.of_text("a b c"), 0, 7, 1, 1, _ => 1)
    == [Fragment { start: 1, end: 2, count: 2, weight: 2 }]
}

// With so few letters and weights, fragments often repeat and tie.
type Letter = u8 where it < 3
type Weight = Int where -2 <= it <= 3

test "the fragments are those of a plain search" (steps: List<(Letter, Weight)>) {
  (order, limit, start) = (each(1, 3), each(2, 99), min(each(0, 2), steps.size))
  letters = steps.map(step => u8(step.0))
  runs =
    List.filled_by(steps.size - start, at => copy letters[start..start + at + 1].last_items(order))

  var expected = List<Fragment>()
  for at, run in runs {
    if runs[..at].has(run) { continue }
    var weight = 0
    for other, each_run in runs {
      if each_run == run { weight += steps[start + other].1 }
    }

    end = start + at + 1
    count = runs.count(other => other.last_items(run.size) == run)
    if weight > 0 {
      expected.push(Fragment { start: end - run.size, end, count, weight })
    }
  }

  expected.sort_by(fragment => (-fragment.weight, fragment.end))
  expected.truncate(limit)
  expect most_telling(
    Sequence.of_bytes(letters),
    start,
    steps.size,
    order,
    limit,
    at => steps[at].1,
  ) == expected
}

type Word = List<Letter> where it.size <= 6

test "no part of a text is listed twice, and no weight is lost" (letters: Word) {
  var text = ""
  for letter in letters { text.push(" ab"[letter]) }
  input = Sequence.of_text(text)
  end = input.symbols.size
  (order, start) = (each(2..7), each(0..end))
  if input.offset(start) == text.size { return }

  fragments = most_telling(input, start, end, order, 99, _ => 1)
  expect Set.of(fragments.map(fragment => (fragment.start, fragment.end))).size == fragments.size

  // A space that's added before the text ends no fragment.
  hidden = Int(input.offset(start + 1) == 0)
  expect fragments.sum(fragment => fragment.weight) == end - start - hidden

  // No fragment occurs more often than its first letter does.
  for fragment in fragments {
    expect 1 <= fragment.count <= text.bytes.count(letter => letter == text[fragment.start])
  }
}
