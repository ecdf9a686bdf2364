// Judges the pieces of an input, and joins them into stretches.

part bridges, proofs/bridges

import ./evidence { Fragment, are_telling }
import ./reading { Reading, Summary, Verdict, rise_to }

// The part of the source in start..end.
pub data Stretch { start: Size, end: Size, verdict: Verdict, telling: List<Fragment> }

// The same, by the indexes of its symbols. A joined run has more than one piece.
data Run { start: Size, end: Size, verdict: Verdict, is_joined: Bool = false }

pub fn stretches_of(reading: Reading) -> List<Stretch> {
  claim covers(result, reading.input.source_size()) and are_apart(result)
  claim every stretch in result { is_judged(stretch, reading) }
  claim joins_short_runs(result, reading)
  claim every stretch in result {
    has_paid_end(stretch, reading) and is_cut_from(stretch, reading, reading.piece_ends())
  }

  claim every stretch in result {
    are_telling(stretch.telling, stretch.start, stretch.end)
      and stretch.telling.size <= reading.settings.max_fragments
  }

  ends = reading.piece_ends()
  runs = bridged(runs_of(reading, ends), reading)
  prove every run in runs {
    has_earned_label(run, reading) and is_of_pieces(run, reading, ends)
  }

  runs.map(run => Stretch {
    start: reading.input.offset(run.start),
    end: reading.input.offset(run.end),
    verdict: run.verdict,
    telling: reading.telling(run.start, run.end, run.verdict),
  })
}

// The test of fit gives each piece its own slack, so pieces that each pass it may not pass
// together. Such a run loses its label.
fn runs_of(reading: Reading, ends: [Size]) -> List<Run> {
  proved require rise_to(ends, reading.input.symbols.size)

  claim runs_reach(result, reading, reading.input.source_size())
  claim every run in result {
    has_earned_label(run, reading) and is_of_pieces(run, reading, ends)
  }

  joined = joined_pieces(reading, ends)
  var runs = List<Run>()
  for done, run in joined {
    invariant if runs.last() is some(last) {
      done > 0 and last.end == joined[done - 1].end
    } else {
      done == 0
    }

    invariant runs_reach(
      runs,
      reading,
      if done == 0 { 0 } else { reading.input.offset(joined[done - 1].end) },
    )

    invariant every earlier in runs {
      has_earned_label(earlier, reading) and is_of_pieces(earlier, reading, ends)
    }

    invariant if runs.last() is some(last) and last.verdict is :known(_) {
      last.verdict == joined[done - 1].verdict
    }

    is_misfit = run.is_joined
      and run.verdict is :known(_)
      and reading.verdict(run.start, run.end) != run.verdict
    add_run(edit runs, if is_misfit { Run { ..run, verdict: :unfamiliar } } else { run }, reading)
  }

  runs
}

fn joined_pieces(reading: Reading, ends: [Size]) -> List<Run> {
  proved require rise_to(ends, reading.input.symbols.size)

  claim runs_reach(result, reading, reading.input.source_size())
  claim every run in result { is_of_pieces(run, reading, ends) }

  input = reading.input
  var runs = List<Run>(), start: Size = 0
  for done, end in ends {
    invariant start <= input.symbols.size and runs_reach(runs, reading, input.offset(start))
    invariant every run in runs { is_of_pieces(run, reading, ends) }

    // A piece may be put off until the next, but the last one takes the runs to the end.
    invariant if done == 0 {
      start == 0
    } else {
      start <= ends[done - 1]
        and (ends[done - 1] < input.symbols.size or input.offset(start) == input.source_size())
    }

    // The space that's added at the start of a text has no width, so it can't be a stretch.
    if input.offset(end) == input.offset(start) { continue }

    // The end of a text is judged with what comes before it, or a cut-off code would pass.
    if end < input.symbols.size and input.offset(end) >= input.trimmed_size() { continue }

    add_run(edit runs, Run { start, end, verdict: reading.verdict(start, end) }, reading)
    start = end
  }

  runs
}

// Joins the run to the last one if they have the same label, or are both unknown.
fn add_run(edit runs: List<Run>, take run: Run, reading: Reading) {
  proved require is_measured(run, reading)
    and runs_reach(runs, reading, reading.input.offset(run.start))
  proved require if runs.last() is some(last) { last.end == run.start } else { run.start == 0 }

  claim runs_reach(runs, reading, reading.input.offset(old run.end))

  if edit runs.last() is some(last) and last.verdict.label() == run.verdict.label() {
    last.end = run.end
    last.is_joined = true
    if last.verdict is :too_short and not reading.is_too_short(last.start, run.end) {
      last.verdict = :unfamiliar
    }
  } else {
    runs.push(run)
  }
}

// The runs follow one another up to an offset in the source, and each differs from the last in its
// label.
spec fn runs_reach(runs: [Run], reading: Reading, offset: Int) -> Bool {
  if runs.is_empty() { return offset == 0 }
  input = reading.input
  (every run in runs { is_measured(run, reading) })
    and runs[0].start == 0
    and input.offset(runs[runs.size - 1].end) == offset
    and every at in 1..runs.size {
      runs[at - 1].end == runs[at].start
        and runs[at - 1].verdict.label() != runs[at].verdict.label()
    }
}

// The run has some width, and is called too short exactly if it is. It leaves out no symbols at an
// end of the input that couldn't be a run.
spec fn is_measured(run: Run, reading: Reading) -> Bool {
  input = reading.input
  run.start < run.end <= input.symbols.size
    and input.offset(run.start) < input.offset(run.end)
    and (run.start == 0 or input.offset(run.start) > 0)
    and (run.end == input.symbols.size or input.offset(run.end) < input.trimmed_size())
    and (run.verdict is :too_short)
      == (input.length(run.start, run.end) < reading.settings.min_length)
}

spec fn has_earned_label(run: Run, reading: Reading) -> Bool {
  run.verdict is not :known(_) or reading.deserves(run.start, run.end, run.verdict)
}

// The run ends where a piece does. Unless another ends inside it, it has the verdict that it
// deserves.
spec fn is_of_pieces(run: Run, reading: Reading, ends: [Size]) -> Bool {
  ends.has(run.end)
    and if run.is_joined {
      has_inner_cut(run.start, run.end, reading, ends)
    } else {
      reading.deserves(run.start, run.end, run.verdict)
    }
}

// A cut before the white space at the end of a text doesn't count, since it's never kept.
spec fn has_inner_cut(start: Int, end: Int, reading: Reading, ends: [Size]) -> Bool {
  ends.any(cut => start < cut < end and not reading.input.is_text_end(cut))
}

// The stretches lead from 0 to size with no gap and no overlap, and none is empty.
pub spec fn covers(stretches: [Stretch], size: Int) -> Bool {
  if stretches.is_empty() { return size == 0 }
  stretches[0].start == 0
    and stretches[stretches.size - 1].end == size
    and (every stretch in stretches { stretch.start < stretch.end })
    and every at in 1..stretches.size { stretches[at - 1].end == stretches[at].start }
}

// No two neighbors have the same label, or are both unknown.
pub spec fn are_apart(stretches: [Stretch]) -> Bool {
  every at in 1..stretches.size {
    stretches[at - 1].verdict.label() != stretches[at].verdict.label()
  }
}

// The stretch is made of whole symbols, and is called too short exactly if they're too few. If it
// has a label, that's the label of the profile that finds them cheapest, and they fit that profile.
// Its fragments are those that speak most for its verdict. At an end of the input, the symbols
// include any that have no width, and no stretch stops just short of the end of a text.
pub spec fn is_judged(stretch: Stretch, reading: Reading) -> Bool {
  input = reading.input
  any end in 0..=input.symbols.size {
    any start in 0..end {
      input.offset(start) == stretch.start
        and input.offset(end) == stretch.end
        and (start == 0) == (stretch.start == 0)
        and (end == input.symbols.size) == (stretch.end == input.source_size())
        and not input.is_text_end(end)
        and (stretch.verdict is :too_short)
          == (input.length(start, end) < reading.settings.min_length)
        and (stretch.verdict is not :known(_) or reading.deserves(start, end, stretch.verdict))
        and reading.speak_for(stretch.telling, start, end, stretch.verdict)
    }
  }
}

// The stretch ends with the input, or at a cut that saves its penalty.
pub spec fn has_paid_end(stretch: Stretch, reading: Reading) -> Bool {
  input = reading.input
  any end in 0..=input.symbols.size {
    input.offset(end) == stretch.end and (end == input.symbols.size or reading.is_paid_for(end))
  }
}

// The stretch ends where a piece does. If it's only one piece, it isn't refused a label that it
// deserves.
pub spec fn is_cut_from(stretch: Stretch, reading: Reading, ends: [Size]) -> Bool {
  input = reading.input
  any end in 0..=input.symbols.size {
    any start in 0..end {
      input.offset(start) == stretch.start
        and input.offset(end) == stretch.end
        and ends.has(end)
        and (has_inner_cut(start, end, reading, ends)
          or reading.deserves(start, end, stretch.verdict))
    }
  }
}
