// Turns the pieces of an input into stretches. `stretches_of` takes the four steps in order, and
// the last of them is in bridges.stet.

part bridges, proofs/bridges

import ./evidence { Fragment, are_telling }
import ./reading { Reading, Summary, Verdict, rise_to }
import ./sequence { Sequence }

// The part of the source in start..end.
pub data Stretch { start: Size, end: Size, verdict: Verdict, telling: List<Fragment> }

// A stretch to be, by the indexes of its symbols.
data Draft { start: Size, end: Size, verdict: Verdict }

pub fn stretches_of(reading: Reading) -> List<Stretch> {
  claim covers(result, reading.input.source_size()) and are_apart(result)
  claim every stretch in result { is_judged(stretch, reading) }
  claim bridges_short_gaps(result, reading)
  claim every stretch in result {
    has_paid_end(stretch, reading) and is_cut_from(stretch, reading, reading.piece_ends())
  }

  claim every stretch in result {
    are_telling(stretch.telling, stretch.start, stretch.end)
      and stretch.telling.size <= reading.settings.max_fragments
  }

  ends = reading.piece_ends()
  pieces = judged_pieces(reading, ends)
  grouped = join_same_labels(pieces, reading)
  joined = join_unknowns(grouped, reading)
  drafts = bridge_short_gaps(joined, reading)

  // No step cuts a piece, or changes the verdict of one that it leaves alone.
  prove every draft in grouped { is_of_pieces(draft, reading, ends) }
  prove every draft in joined { is_of_pieces(draft, reading, ends) }
  prove every draft in drafts {
    has_earned_label(draft, reading) and is_of_pieces(draft, reading, ends)
  }

  drafts.map(draft => Stretch {
    start: reading.input.offset(draft.start),
    end: reading.input.offset(draft.end),
    verdict: draft.verdict,
    telling: reading.telling(draft.start, draft.end, draft.verdict),
  })
}

// Gives each piece the verdict that it gets by itself.
fn judged_pieces(reading: Reading, ends: [Size]) -> List<Draft> {
  proved require rise_to(ends, reading.input.symbols.size)

  claim cover_input(result, reading)
  claim every piece in result {
    ends.has(piece.end) and reading.deserves(piece.start, piece.end, piece.verdict)
  }

  if reading.input.source_size() == 0 { return [] }

  cuts = inner_cuts(reading.input, ends)
  List.filled_by(cuts.size + 1, at => {
    start = if at == 0 { 0 } else { cuts[at - 1] }
    end = if at == cuts.size { reading.input.symbols.size } else { cuts[at] }
    Draft { start, end, verdict: reading.verdict(start, end) }
  })
}

// Keeps the ends that lie strictly inside the source. The space that's added at the start of a text
// has no width, so it can't be a stretch. And the end of a text, with any white space just before
// it, is judged with what comes before, or a cut-off code would pass.
fn inner_cuts(input: Sequence, ends: [Size]) -> List<Size> {
  proved require rise_to(ends, input.symbols.size)

  claim every cut in result {
    ends.has(cut) and cut < input.symbols.size and 0 < input.offset(cut) < input.trimmed_size()
  }

  claim every at in 1..result.size { input.offset(result[at - 1]) < input.offset(result[at]) }

  var cuts = List<Size>()
  for end in ends {
    start = cuts.last() else 0
    if input.offset(start) < input.offset(end) < input.trimmed_size() { cuts.push(end) }
  }

  cuts
}

// Joins pieces that touch and have one label. The test of fit gives each piece its own slack, so
// pieces that each pass it may not pass together. They're then unfamiliar.
fn join_same_labels(pieces: [Draft], reading: Reading) -> List<Draft> {
  proved require cover_input(pieces, reading)
  proved require every piece in pieces { has_earned_label(piece, reading) }

  claim cover_input(result, reading) and have_labels_apart(result)
  claim every draft in result {
    has_earned_label(draft, reading) and is_made_of(draft, pieces)
  }

  var drafts = List<Draft>(), first: Size = 0
  while first < pieces.size {
    invariant first <= pieces.size and have_same_span(drafts, pieces[..first])
    invariant are_touching(drafts, reading) and have_labels_apart(drafts)
    invariant every draft in drafts {
      has_earned_label(draft, reading) and is_made_of(draft, pieces)
    }

    invariant if drafts.last() is some(before) and first < pieces.size {
      not have_same_label(before, pieces[first])
    }

    last = last_with_label(pieces, first)
    var draft = spanning(pieces[first], pieces[last])
    if last > first and reading.verdict(draft.start, draft.end) != draft.verdict {
      draft.verdict = :unfamiliar
    }

    // The draft starts with the first piece and takes in all of it, so it's at least as long.
    prove pieces[first].end <= draft.end
    prove reading.input.length(draft.start, draft.end)
      >= reading.input.length(pieces[first].start, pieces[first].end)
    prove is_measured(draft, reading)
    drafts.push(draft)
    first = last + 1
  }

  drafts
}

// The last of the pieces that follow this one with its label. If none does, it's this one.
fn last_with_label(pieces: [Draft], first: Size) -> Size {
  proved require first < pieces.size

  claim first <= result < pieces.size
  claim result == first or have_same_label(pieces[first], pieces[result])
  claim result + 1 == pieces.size or not have_same_label(pieces[first], pieces[result + 1])

  if pieces[first].verdict is not :known(_) { return first }

  var last = first
  while last + 1 < pieces.size and pieces[last + 1].verdict == pieces[first].verdict { last += 1 }

  last
}

// Joins unknown drafts that touch, including those that have just lost their label. They're
// unfamiliar together, unless they're still too short.
fn join_unknowns(drafts: [Draft], reading: Reading) -> List<Draft> {
  proved require cover_input(drafts, reading)
  proved require have_labels_apart(drafts)
  proved require every draft in drafts { has_earned_label(draft, reading) }

  claim cover_input(result, reading) and are_in_line(result, reading)
  claim every draft in result {
    has_earned_label(draft, reading) and is_made_of(draft, drafts)
  }

  var joined = List<Draft>()
  for done, draft in drafts {
    invariant have_same_span(joined, drafts[..done]) and are_in_line(joined, reading)
    invariant if joined.last() is some(last) {
      last.verdict.label() == drafts[done - 1].verdict.label()
    }

    if draft.verdict is not :known(_)
        and edit joined.last() is some(last)
        and last.verdict is not :known(_) {
      last.end = draft.end
      if last.verdict is :too_short and not reading.is_too_short(last.start, draft.end) {
        last.verdict = :unfamiliar
      }
    } else {
      joined.push(draft)
    }
  }

  joined
}

fn spanning(first: Draft, last: Draft) -> Draft { Draft { ..first, end: last.end } }

// The drafts follow one another from the start of the input to the end of its source.
spec fn cover_input(drafts: [Draft], reading: Reading) -> Bool {
  if drafts.is_empty() { return reading.input.source_size() == 0 }
  are_touching(drafts, reading)
    and drafts[0].start == 0
    and reading.input.offset(drafts[drafts.size - 1].end) == reading.input.source_size()
}

// Each draft starts where the last one ends.
spec fn are_touching(drafts: [Draft], reading: Reading) -> Bool {
  (every draft in drafts { is_measured(draft, reading) })
    and every at in 1..drafts.size { drafts[at - 1].end == drafts[at].start }
}

// The two lists lead from the same start to the same end.
spec fn have_same_span(joined: [Draft], drafts: [Draft]) -> Bool {
  if joined.is_empty() or drafts.is_empty() { return joined.size == drafts.size }
  joined[0].start == drafts[0].start and joined[joined.size - 1].end == drafts[drafts.size - 1].end
}

spec fn have_same_label(one: Draft, other: Draft) -> Bool {
  one.verdict is :known(_) and one.verdict == other.verdict
}

// No two neighbors have the same label, though both may be unknown.
spec fn have_labels_apart(drafts: [Draft]) -> Bool {
  every at in 1..drafts.size { not have_same_label(drafts[at - 1], drafts[at]) }
}

// The whole is one of the drafts, or else ends with one and has the end of another inside it.
spec fn is_made_of(whole: Draft, drafts: [Draft]) -> Bool {
  drafts.has(whole)
    or (drafts.any(last => last.end == whole.end)
      and drafts.any(first => whole.start < first.end < whole.end))
}

// The draft has some width, and is called too short exactly if it is. It leaves out no symbols at
// an end of the input that couldn't be a draft.
spec fn is_measured(draft: Draft, reading: Reading) -> Bool {
  input = reading.input
  draft.start < draft.end <= input.symbols.size
    and input.offset(draft.start) < input.offset(draft.end)
    and (draft.start == 0 or input.offset(draft.start) > 0)
    and (draft.end == input.symbols.size or input.offset(draft.end) < input.trimmed_size())
    and (draft.verdict is :too_short)
      == (input.length(draft.start, draft.end) < reading.settings.min_length)
}

spec fn has_earned_label(draft: Draft, reading: Reading) -> Bool {
  draft.verdict is not :known(_) or reading.deserves(draft.start, draft.end, draft.verdict)
}

// The draft ends where a piece does. Unless another ends inside it, it has the verdict that it
// deserves.
spec fn is_of_pieces(draft: Draft, reading: Reading, ends: [Size]) -> Bool {
  ends.has(draft.end)
    and (has_inner_cut(draft.start, draft.end, reading, ends)
      or reading.deserves(draft.start, draft.end, draft.verdict))
}

// A cut before the white space at the end of a text doesn't count, since it's never kept.
spec fn has_inner_cut(start: Int, end: Int, reading: Reading, ends: [Size]) -> Bool {
  ends.any(cut => start < cut < end and not reading.input.is_text_end(cut))
}

// The stretches lead from 0 to size with no gap and no overlap, and none is empty.
pub spec fn covers(stretches: [Stretch], size: Int) -> Bool {
  if stretches.is_empty() { return size == 0 }
  stretches[0].start == 0
    and stretches[stretches.size - 1].end == size
    and (every stretch in stretches { stretch.start < stretch.end })
    and every at in 1..stretches.size { stretches[at - 1].end == stretches[at].start }
}

// No two neighbors have the same label, or are both unknown.
pub spec fn are_apart(stretches: [Stretch]) -> Bool {
  every at in 1..stretches.size {
    stretches[at - 1].verdict.label() != stretches[at].verdict.label()
  }
}

// The stretch is made of whole symbols, and is called too short exactly if they're too few. If it
// has a label, that's the label of the profile that finds them cheapest, and they fit that profile.
// Its fragments are those that speak most for its verdict. At an end of the input, the symbols
// include any that have no width, and no stretch stops just short of the end of a text.
pub spec fn is_judged(stretch: Stretch, reading: Reading) -> Bool {
  input = reading.input
  any end in 0..=input.symbols.size {
    any start in 0..end {
      input.offset(start) == stretch.start
        and input.offset(end) == stretch.end
        and (start == 0) == (stretch.start == 0)
        and (end == input.symbols.size) == (stretch.end == input.source_size())
        and not input.is_text_end(end)
        and (stretch.verdict is :too_short)
          == (input.length(start, end) < reading.settings.min_length)
        and (stretch.verdict is not :known(_) or reading.deserves(start, end, stretch.verdict))
        and reading.speak_for(stretch.telling, start, end, stretch.verdict)
    }
  }
}

// The stretch ends with the input, or at a cut that saves its penalty.
pub spec fn has_paid_end(stretch: Stretch, reading: Reading) -> Bool {
  input = reading.input
  any end in 0..=input.symbols.size {
    input.offset(end) == stretch.end and (end == input.symbols.size or reading.is_paid_for(end))
  }
}

// The stretch ends where a piece does. If it's only one piece, it isn't refused a label that it
// deserves.
pub spec fn is_cut_from(stretch: Stretch, reading: Reading, ends: [Size]) -> Bool {
  input = reading.input
  any end in 0..=input.symbols.size {
    any start in 0..end {
      input.offset(start) == stretch.start
        and input.offset(end) == stretch.end
        and ends.has(end)
        and (has_inner_cut(start, end, reading, ends)
          or reading.deserves(start, end, stretch.verdict))
    }
  }
}
