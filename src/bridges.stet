// Bridges short gaps. A gap is a draft that's too short, between two that have one label, and to
// bridge it is to make one draft of the three. Drafts that are linked by gaps are a chain.

part of stretches

// Bridges each chain in turn.
fn bridge_short_gaps(drafts: [Draft], reading: Reading) -> List<Draft> {
  proved require are_in_line(drafts, reading)

  claim are_bridged(result, drafts, reading) and has_only_refused_gaps(result, reading)
  claim bridges_whole_chains(result, drafts, drafts.size, reading)

  var bridged = List<Draft>(), first: Size = 0
  while first < drafts.size {
    invariant first <= drafts.size and not is_linked(drafts, first - 1)
    invariant are_bridged(bridged, drafts[..first], reading)

    // What's done stays done, since no gap can appear between one chain and the next.
    invariant has_only_refused_gaps(bridged, reading) and has_same_tail(bridged, drafts[..first])

    // The chains before this one have each been tried as a whole.
    invariant bridges_whole_chains(bridged, drafts, first, reading)

    last = chain_end(drafts, first)
    parts = bridge_chain(drafts[first..last + 1], reading)

    // Only the two drafts at the seam gain a neighbor, and neither becomes a gap.
    proof seam_is_no_gap(bridged, parts, drafts, first, last, reading)
    bridged.append(parts)
    first = last + 1
  }

  bridged
}

// A label is only given to what fits as a whole, so a chain that doesn't is bridged in parts.
fn bridge_chain(chain: [Draft], reading: Reading) -> List<Draft> {
  proved require are_in_line(chain, reading) and is_chain(chain, 0, chain.size - 1)

  claim are_bridged(result, chain, reading) and has_only_refused_gaps(result, reading)
  claim if chain.size == 1 or keep_label(chain[0], chain[chain.size - 1], reading) {
    result.size == 1
  }

  if chain.size == 1 { return copy chain }

  whole = spanning(chain[0], chain[chain.size - 1])
  prove every draft in chain { takes_in(whole, draft) }
  verdict = reading.verdict(whole.start, whole.end)
  if verdict == whole.verdict { return [whole] }
  bridge_from_left(chain, reading)
}

// Bridges one gap at a time, from the left, wherever three drafts keep their label. They're judged
// by their summaries, since reading a growing draft again for each gap would take quadratic time.
fn bridge_from_left(chain: [Draft], reading: Reading) -> List<Draft> {
  proved require are_in_line(chain, reading)

  claim are_bridged(result, chain, reading) and has_only_refused_gaps(result, reading)

  var drafts = List<Draft>(), summaries = List<Summary>()
  for done, draft in chain {
    invariant are_bridged(drafts, chain[..done], reading) and has_only_refused_gaps(drafts, reading)
    invariant are_summaries(summaries, drafts, reading)

    drafts.push(draft)
    summaries.push(reading.summary(draft.start, draft.end))

    // A draft that has grown may now make up for the gap before it.
    while is_gap(drafts, drafts.size - 2) {
      invariant are_bridged(drafts, chain[..done + 1], reading)
      invariant has_only_refused_gaps(drafts[..drafts.size - 1], reading)
      invariant are_summaries(summaries, drafts, reading)

      at = drafts.size - 3
      summary = summaries[at].plus(summaries[at + 1]).plus(summaries[at + 2])
      spec (start, end) = (drafts[at].start, drafts[at + 2].end)
      proof reading.summaries_add_up(
        summaries[at],
        summaries[at + 1],
        start,
        drafts[at].end,
        drafts[at + 1].end,
      )
      proof reading.summaries_add_up(
        summaries[at].plus(summaries[at + 1]),
        summaries[at + 2],
        start,
        drafts[at + 1].end,
        end,
      )
      verdict = reading.verdict_of(summary)
      proof reading.deserves_one_verdict(start, end, verdict)
      if verdict != drafts[at].verdict { break }

      drafts[at] = spanning(drafts[at], drafts[at + 2])
      summaries[at] = summary
      drafts.truncate(at + 1)
      summaries.truncate(at + 1)
    }
  }

  drafts
}

// The last draft of the chain that starts at this one, which may be all of it.
fn chain_end(drafts: [Draft], first: Size) -> Size {
  proved require first < drafts.size

  claim is_chain(drafts, first, result) and not is_gap(drafts, result + 1)

  var last = first
  while is_gap(drafts, last + 1) { last += 2 }

  last
}

// Whether this draft is too short, and lies between two that have the same label.
fn is_gap(drafts: [Draft], at: Int) -> Bool {
  0 < at < drafts.size - 1
    and drafts[at].verdict is :too_short
    and drafts[at - 1].verdict is :known(_)
    and drafts[at - 1].verdict == drafts[at + 1].verdict
}

// The stretches are the drafts of the first three steps, with their gaps bridged where they can be.
// be.
pub spec fn bridges_short_gaps(stretches: [Stretch], reading: Reading) -> Bool {
  if reading.piece_ends() returns ends
      and judged_pieces(reading, ends) returns pieces
      and join_same_labels(pieces, reading) returns grouped
      and join_unknowns(grouped, reading) returns drafts {
    any bridged: List<Draft> {
      are_placed_as(stretches, bridged, reading)
        and are_bridged(bridged, drafts, reading)
        and has_only_refused_gaps(bridged, reading)
        and bridges_whole_chains(bridged, drafts, drafts.size, reading)
    }
  }
}

spec fn are_placed_as(stretches: [Stretch], drafts: [Draft], reading: Reading) -> Bool {
  stretches.size == drafts.size and every at, draft in drafts {
    is_measured(draft, reading)
      and stretches[at].start == reading.input.offset(draft.start)
      and stretches[at].end == reading.input.offset(draft.end)
      and stretches[at].verdict == draft.verdict
  }
}

// Each draft starts where the last one ends, and differs from it in its label.
spec fn are_in_line(drafts: [Draft], reading: Reading) -> Bool {
  are_touching(drafts, reading)
    and every at in 1..drafts.size { drafts[at - 1].verdict.label() != drafts[at].verdict.label() }
}

// The bridged drafts lead from the same start to the same end. Each is one of the drafts or a
// bridge of several, and they take in all the drafts.
spec fn are_bridged(bridged: [Draft], drafts: [Draft], reading: Reading) -> Bool {
  if drafts.is_empty() { return bridged.is_empty() }

  not bridged.is_empty()
    and are_in_line(bridged, reading)
    and start_alike(bridged[0], drafts[0])
    and end_alike(bridged[bridged.size - 1], drafts[drafts.size - 1])
    and (every whole in bridged { drafts.has(whole) or is_bridge(whole, drafts, reading) })
    and every draft in drafts { bridged.any(whole => takes_in(whole, draft)) }
}

// It leads from one draft with its label to a later one, and deserves that label as a whole.
spec fn is_bridge(whole: Draft, drafts: [Draft], reading: Reading) -> Bool {
  whole.verdict is :known(_)
    and reading.deserves(whole.start, whole.end, whole.verdict)
    and drafts.any(first => start_alike(first, whole) and first.end < whole.end)
    and drafts.any(last => end_alike(last, whole))
}

spec fn start_alike(one: Draft, other: Draft) -> Bool {
  one.start == other.start and one.verdict == other.verdict
}

spec fn end_alike(one: Draft, other: Draft) -> Bool {
  one.end == other.end and one.verdict == other.verdict
}

// The draft lies within the whole, and has the same verdict unless it's too short and gains a
// label.
spec fn takes_in(whole: Draft, draft: Draft) -> Bool {
  whole.start <= draft.start
    and draft.end <= whole.end
    and (whole.verdict == draft.verdict
      or (draft.verdict is :too_short and whole.verdict is :known(_)))
}

// Together with all that's between them, the two drafts would deserve the label of the first.
spec fn keep_label(first: Draft, last: Draft, reading: Reading) -> Bool {
  reading.deserves(first.start, last.end, first.verdict)
}

// The same as is_gap, so that the claims don't rest on that.
spec fn is_between_twins(drafts: [Draft], at: Int) -> Bool {
  0 < at < drafts.size - 1
    and drafts[at].verdict is :too_short
    and drafts[at - 1].verdict is :known(before)
    and drafts[at + 1].verdict is :known(after)
    and before == after
}

// This draft and the next are in one chain.
spec fn is_linked(drafts: [Draft], at: Int) -> Bool {
  is_between_twins(drafts, at) or is_between_twins(drafts, at + 1)
}

spec fn is_chain(drafts: [Draft], first: Int, last: Int) -> Bool {
  0 <= first <= last < drafts.size
    and drafts[last].verdict == drafts[first].verdict
    and (first == last or drafts[first].verdict is :known(_))
    and (every at in first..=last {
      drafts[at].verdict == drafts[first].verdict or drafts[at].verdict is :too_short
    })
    and every at in first..last { is_linked(drafts, at) }
}

spec fn has_only_refused_gaps(drafts: [Draft], reading: Reading) -> Bool {
  every at in 1..drafts.size - 1 {
    if is_between_twins(drafts, at) { not keep_label(drafts[at - 1], drafts[at + 1], reading) }
  }
}

// Each chain before `end` that can't be made longer, and that keeps its label, is one bridged
// draft.
spec fn bridges_whole_chains(
  bridged: [Draft],
  drafts: [Draft],
  end: Int,
  reading: Reading,
) -> Bool {
  every last in 0..end {
    every first in 0..last {
      if is_chain(drafts, first, last)
          and not is_linked(drafts, first - 1)
          and not is_linked(drafts, last)
          and keep_label(drafts[first], drafts[last], reading) {
        bridged.any(whole => start_alike(whole, drafts[first]) and end_alike(whole, drafts[last]))
      }
    }
  }
}

spec fn are_summaries(summaries: [Summary], drafts: [Draft], reading: Reading) -> Bool {
  summaries.size == drafts.size
    and every at, draft in drafts { reading.is_summary(summaries[at], draft.start, draft.end) }
}
