// Why chains can be joined one at a time.

part of stretches

// A chain's ends keep their verdicts, so no gap appears where it meets the runs before it.
proof fn seam_is_no_gap(
  joined: [Run],
  parts: [Run],
  runs: [Run],
  first: Int,
  last: Int,
  reading: Reading,
) {
  require is_chain(runs, first, last) and not is_linked(runs, first - 1)
  require has_same_tail(joined, runs[..first])
  require are_bridged(joined, runs[..first], reading) and has_only_refused_gaps(joined, reading)
  require are_bridged(parts, runs[first..last + 1], reading)
    and has_only_refused_gaps(parts, reading)

  claim has_only_refused_gaps(joined + parts, reading)

  // Only the two runs at the seam have gained a neighbor.
  prove not is_between_twins(joined + parts, joined.size)
    and not is_between_twins(joined + parts, joined.size - 1)
}

// If the joined runs end with a short one, it comes after the same verdict as it did before.
spec fn has_same_tail(joined: [Run], runs: [Run]) -> Bool {
  if joined.size >= 2 and joined[joined.size - 1].verdict is :too_short {
    runs.size >= 2 and joined[joined.size - 2].verdict == runs[runs.size - 2].verdict
  }
}
