// Why chains can be joined one at a time.

part of stretches

// A chain's ends keep their verdicts, so no gap appears where it meets the drafts before it.
proof fn seam_is_no_gap(
  joined: [Draft],
  parts: [Draft],
  drafts: [Draft],
  first: Int,
  last: Int,
  reading: Reading,
) {
  require is_chain(drafts, first, last) and not is_linked(drafts, first - 1)
  require has_same_tail(joined, drafts[..first])
  require are_bridged(joined, drafts[..first], reading) and has_only_refused_gaps(joined, reading)
  require are_bridged(parts, drafts[first..last + 1], reading)
    and has_only_refused_gaps(parts, reading)

  claim has_only_refused_gaps(joined + parts, reading)

  // Only the two drafts at the seam have gained a neighbor.
  prove not is_between_twins(joined + parts, joined.size)
    and not is_between_twins(joined + parts, joined.size - 1)
}

// If the joined drafts end with a short one, it comes after the same verdict as it did before.
spec fn has_same_tail(joined: [Draft], drafts: [Draft]) -> Bool {
  if joined.size >= 2 and joined[joined.size - 1].verdict is :too_short {
    drafts.size >= 2 and joined[joined.size - 2].verdict == drafts[drafts.size - 2].verdict
  }
}
