// Judges the pieces of an input, and joins them into stretches.

part bridges, proofs/bridges

import ./evidence { Fragment, are_telling }
import ./reading { Reading, Summary, Verdict, rise_to }
import ./sequence { Sequence }

// The part of the source in start..end.
pub data Stretch { start: Size, end: Size, verdict: Verdict, telling: List<Fragment> }

// A stretch to be, by the indexes of its symbols. A joined draft has more than one piece.
data Draft { start: Size, end: Size, verdict: Verdict, is_joined: Bool = false }

pub fn stretches_of(reading: Reading) -> List<Stretch> {
  claim covers(result, reading.input.source_size()) and are_apart(result)
  claim every stretch in result { is_judged(stretch, reading) }
  claim joins_short_drafts(result, reading)
  claim every stretch in result {
    has_paid_end(stretch, reading) and is_cut_from(stretch, reading, reading.piece_ends())
  }

  claim every stretch in result {
    are_telling(stretch.telling, stretch.start, stretch.end)
      and stretch.telling.size <= reading.settings.max_fragments
  }

  ends = reading.piece_ends()
  drafts = bridged(drafts_of(reading, ends), reading)
  prove every draft in drafts {
    has_earned_label(draft, reading) and is_of_pieces(draft, reading, ends)
  }

  drafts.map(draft => Stretch {
    start: reading.input.offset(draft.start),
    end: reading.input.offset(draft.end),
    verdict: draft.verdict,
    telling: reading.telling(draft.start, draft.end, draft.verdict),
  })
}

// The test of fit gives each piece its own slack, so pieces that each pass it may not pass
// together. Such a draft loses its label.
fn drafts_of(reading: Reading, ends: [Size]) -> List<Draft> {
  proved require rise_to(ends, reading.input.symbols.size)

  claim drafts_reach(result, reading, reading.input.source_size())
  claim every draft in result {
    has_earned_label(draft, reading) and is_of_pieces(draft, reading, ends)
  }

  joined = joined_pieces(reading, ends)
  var drafts = List<Draft>()
  for done, draft in joined {
    invariant if drafts.last() is some(last) {
      done > 0 and last.end == joined[done - 1].end
    } else {
      done == 0
    }

    invariant drafts_reach(
      drafts,
      reading,
      if done == 0 { 0 } else { reading.input.offset(joined[done - 1].end) },
    )

    invariant every earlier in drafts {
      has_earned_label(earlier, reading) and is_of_pieces(earlier, reading, ends)
    }

    invariant if drafts.last() is some(last) and last.verdict is :known(_) {
      last.verdict == joined[done - 1].verdict
    }

    is_misfit = draft.is_joined
      and draft.verdict is :known(_)
      and reading.verdict(draft.start, draft.end) != draft.verdict
    add_draft(
      edit drafts,
      if is_misfit { Draft { ..draft, verdict: :unfamiliar } } else { draft },
      reading,
    )
  }

  drafts
}

fn joined_pieces(reading: Reading, ends: [Size]) -> List<Draft> {
  var drafts = List<Draft>()
  for piece in judged_pieces(reading, ends) { add_draft(edit drafts, piece, reading) }

  drafts
}

// Gives each piece the verdict that it gets by itself.
fn judged_pieces(reading: Reading, ends: [Size]) -> List<Draft> {
  proved require rise_to(ends, reading.input.symbols.size)

  claim drafts_reach(result, reading, reading.input.source_size())
  claim every piece in result {
    ends.has(piece.end) and reading.deserves(piece.start, piece.end, piece.verdict)
  }

  if reading.input.source_size() == 0 { return [] }

  cuts = inner_cuts(reading.input, ends)
  List.filled_by(cuts.size + 1, at => {
    start = if at == 0 { 0 } else { cuts[at - 1] }
    end = if at == cuts.size { reading.input.symbols.size } else { cuts[at] }
    Draft { start, end, verdict: reading.verdict(start, end) }
  })
}

// Keeps the ends that lie strictly inside the source. The space that's added at the start of a text
// has no width, so it can't be a stretch. And the end of a text, with any white space just before
// it, is judged with what comes before, or a cut-off code would pass.
fn inner_cuts(input: Sequence, ends: [Size]) -> List<Size> {
  proved require rise_to(ends, input.symbols.size)

  claim every cut in result {
    ends.has(cut) and cut < input.symbols.size and 0 < input.offset(cut) < input.trimmed_size()
  }

  claim every at in 1..result.size { input.offset(result[at - 1]) < input.offset(result[at]) }

  var cuts = List<Size>()
  for end in ends {
    start = cuts.last() else 0
    if input.offset(start) < input.offset(end) < input.trimmed_size() { cuts.push(end) }
  }

  cuts
}

// Joins the draft to the last one if they have the same label, or are both unknown.
fn add_draft(edit drafts: List<Draft>, take draft: Draft, reading: Reading) {
  proved require is_measured(draft, reading)
    and drafts_reach(drafts, reading, reading.input.offset(draft.start))
  proved require if drafts.last() is some(last) {
    last.end == draft.start
  } else {
    draft.start == 0
  }

  claim drafts_reach(drafts, reading, reading.input.offset(old draft.end))

  if edit drafts.last() is some(last) and last.verdict.label() == draft.verdict.label() {
    last.end = draft.end
    last.is_joined = true
    if last.verdict is :too_short and not reading.is_too_short(last.start, draft.end) {
      last.verdict = :unfamiliar
    }
  } else {
    drafts.push(draft)
  }
}

// The drafts follow one another up to an offset in the source, and each differs from the last in
// its label.
spec fn drafts_reach(drafts: [Draft], reading: Reading, offset: Int) -> Bool {
  if drafts.is_empty() { return offset == 0 }
  input = reading.input
  (every draft in drafts { is_measured(draft, reading) })
    and drafts[0].start == 0
    and input.offset(drafts[drafts.size - 1].end) == offset
    and every at in 1..drafts.size {
      drafts[at - 1].end == drafts[at].start
        and drafts[at - 1].verdict.label() != drafts[at].verdict.label()
    }
}

// The draft has some width, and is called too short exactly if it is. It leaves out no symbols at
// an end of the input that couldn't be a draft.
spec fn is_measured(draft: Draft, reading: Reading) -> Bool {
  input = reading.input
  draft.start < draft.end <= input.symbols.size
    and input.offset(draft.start) < input.offset(draft.end)
    and (draft.start == 0 or input.offset(draft.start) > 0)
    and (draft.end == input.symbols.size or input.offset(draft.end) < input.trimmed_size())
    and (draft.verdict is :too_short)
      == (input.length(draft.start, draft.end) < reading.settings.min_length)
}

spec fn has_earned_label(draft: Draft, reading: Reading) -> Bool {
  draft.verdict is not :known(_) or reading.deserves(draft.start, draft.end, draft.verdict)
}

// The draft ends where a piece does. Unless another ends inside it, it has the verdict that it
// deserves.
spec fn is_of_pieces(draft: Draft, reading: Reading, ends: [Size]) -> Bool {
  ends.has(draft.end)
    and if draft.is_joined {
      has_inner_cut(draft.start, draft.end, reading, ends)
    } else {
      reading.deserves(draft.start, draft.end, draft.verdict)
    }
}

// A cut before the white space at the end of a text doesn't count, since it's never kept.
spec fn has_inner_cut(start: Int, end: Int, reading: Reading, ends: [Size]) -> Bool {
  ends.any(cut => start < cut < end and not reading.input.is_text_end(cut))
}

// The stretches lead from 0 to size with no gap and no overlap, and none is empty.
pub spec fn covers(stretches: [Stretch], size: Int) -> Bool {
  if stretches.is_empty() { return size == 0 }
  stretches[0].start == 0
    and stretches[stretches.size - 1].end == size
    and (every stretch in stretches { stretch.start < stretch.end })
    and every at in 1..stretches.size { stretches[at - 1].end == stretches[at].start }
}

// No two neighbors have the same label, or are both unknown.
pub spec fn are_apart(stretches: [Stretch]) -> Bool {
  every at in 1..stretches.size {
    stretches[at - 1].verdict.label() != stretches[at].verdict.label()
  }
}

// The stretch is made of whole symbols, and is called too short exactly if they're too few. If it
// has a label, that's the label of the profile that finds them cheapest, and they fit that profile.
// Its fragments are those that speak most for its verdict. At an end of the input, the symbols
// include any that have no width, and no stretch stops just short of the end of a text.
pub spec fn is_judged(stretch: Stretch, reading: Reading) -> Bool {
  input = reading.input
  any end in 0..=input.symbols.size {
    any start in 0..end {
      input.offset(start) == stretch.start
        and input.offset(end) == stretch.end
        and (start == 0) == (stretch.start == 0)
        and (end == input.symbols.size) == (stretch.end == input.source_size())
        and not input.is_text_end(end)
        and (stretch.verdict is :too_short)
          == (input.length(start, end) < reading.settings.min_length)
        and (stretch.verdict is not :known(_) or reading.deserves(start, end, stretch.verdict))
        and reading.speak_for(stretch.telling, start, end, stretch.verdict)
    }
  }
}

// The stretch ends with the input, or at a cut that saves its penalty.
pub spec fn has_paid_end(stretch: Stretch, reading: Reading) -> Bool {
  input = reading.input
  any end in 0..=input.symbols.size {
    input.offset(end) == stretch.end and (end == input.symbols.size or reading.is_paid_for(end))
  }
}

// The stretch ends where a piece does. If it's only one piece, it isn't refused a label that it
// deserves.
pub spec fn is_cut_from(stretch: Stretch, reading: Reading, ends: [Size]) -> Bool {
  input = reading.input
  any end in 0..=input.symbols.size {
    any start in 0..end {
      input.offset(start) == stretch.start
        and input.offset(end) == stretch.end
        and ends.has(end)
        and (has_inner_cut(start, end, reading, ends)
          or reading.deserves(start, end, stretch.verdict))
    }
  }
}
