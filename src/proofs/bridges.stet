// Why chains can be bridged one at a time.

part of stretches

// A chain's ends keep their verdicts, so no gap appears where it meets the drafts before it.
proof fn seam_is_no_gap(
  bridged: [Draft],
  parts: [Draft],
  drafts: [Draft],
  first: Int,
  last: Int,
  reading: Reading,
) {
  require is_chain(drafts, first, last) and not is_linked(drafts, first - 1)
  require has_same_tail(bridged, drafts[..first])
  require are_bridged(bridged, drafts[..first], reading) and has_only_refused_gaps(bridged, reading)
  require are_bridged(parts, drafts[first..last + 1], reading)
    and has_only_refused_gaps(parts, reading)

  claim has_only_refused_gaps(bridged + parts, reading)

  // Only the two drafts at the seam have gained a neighbor.
  prove not is_between_twins(bridged + parts, bridged.size)
    and not is_between_twins(bridged + parts, bridged.size - 1)
}

// If the bridged drafts end with a short one, it comes after the same verdict as it did before.
spec fn has_same_tail(bridged: [Draft], drafts: [Draft]) -> Bool {
  if bridged.size >= 2 and bridged[bridged.size - 1].verdict is :too_short {
    drafts.size >= 2 and bridged[bridged.size - 2].verdict == drafts[drafts.size - 2].verdict
  }
}
