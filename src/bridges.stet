// Joins runs that have one label across the short runs between them. Such a row is a chain.

part of stretches

fn bridged(runs: [Run], reading: Reading) -> List<Run> {
  proved require are_in_line(runs, reading)

  claim are_bridged(result, runs, reading) and has_only_refused_gaps(result, reading)
  claim joins_whole_chains(result, runs, runs.size, reading)

  var joined = List<Run>(), first: Size = 0
  while first < runs.size {
    invariant first <= runs.size and not is_linked(runs, first - 1)
    invariant are_bridged(joined, runs[..first], reading)

    // What's done stays done, since no gap can appear between one chain and the next.
    invariant has_only_refused_gaps(joined, reading) and has_same_tail(joined, runs[..first])

    // The chains before this one have each been tried as a whole.
    invariant joins_whole_chains(joined, runs, first, reading)

    last = chain_end(runs, first)
    parts = joined_chain(runs[first..last + 1], reading)
    proof seam_is_no_gap(joined, parts, runs, first, last, reading)
    joined.append(parts)
    first = last + 1
  }

  joined
}

// A label is only given to what fits as a whole, so a chain that doesn't is joined in parts.
fn joined_chain(chain: [Run], reading: Reading) -> List<Run> {
  proved require are_in_line(chain, reading) and is_chain(chain, 0, chain.size - 1)

  claim are_bridged(result, chain, reading) and has_only_refused_gaps(result, reading)
  claim if chain.size == 1 or keep_label(chain[0], chain[chain.size - 1], reading) {
    result.size == 1
  }

  if chain.size == 1 { return copy chain }

  whole = spanning(chain[0], chain[chain.size - 1])
  verdict = reading.verdict(whole.start, whole.end)
  proof reading.deserves_one_verdict(whole.start, whole.end, verdict)
  if verdict == whole.verdict { return [whole] }
  partly_joined(chain, reading)
}

// Joins three runs at a time, from the left, wherever they keep their label. They're judged by
// their summaries, since reading a growing run again for each gap would take quadratic time.
fn partly_joined(chain: [Run], reading: Reading) -> List<Run> {
  proved require are_in_line(chain, reading)

  claim are_bridged(result, chain, reading) and has_only_refused_gaps(result, reading)

  var runs = List<Run>(), summaries = List<Summary>()
  for done, run in chain {
    invariant are_bridged(runs, chain[..done], reading) and has_only_refused_gaps(runs, reading)
    invariant are_summaries(summaries, runs, reading)

    runs.push(run)
    summaries.push(reading.summary(run.start, run.end))

    // A run that has grown may now make up for the gap before it.
    while is_gap(runs, runs.size - 2) {
      invariant are_bridged(runs, chain[..done + 1], reading)
      invariant has_only_refused_gaps(runs[..runs.size - 1], reading)
      invariant are_summaries(summaries, runs, reading)

      at = runs.size - 3
      summary = summaries[at].plus(summaries[at + 1]).plus(summaries[at + 2])
      spec (start, end) = (runs[at].start, runs[at + 2].end)
      proof reading.summaries_add_up(
        summaries[at],
        summaries[at + 1],
        start,
        runs[at].end,
        runs[at + 1].end,
      )
      proof reading.summaries_add_up(
        summaries[at].plus(summaries[at + 1]),
        summaries[at + 2],
        start,
        runs[at + 1].end,
        end,
      )
      verdict = reading.verdict_of(summary)
      proof reading.deserves_one_verdict(start, end, verdict)
      if verdict != runs[at].verdict { break }

      runs[at] = spanning(runs[at], runs[at + 2])
      summaries[at] = summary
      runs.truncate(at + 1)
      summaries.truncate(at + 1)
    }
  }

  runs
}

// The last run of the chain that starts at this one, which may be all of it.
fn chain_end(runs: [Run], first: Size) -> Size {
  proved require first < runs.size

  claim is_chain(runs, first, result) and not is_gap(runs, result + 1)

  var last = first
  while is_gap(runs, last + 1) { last += 2 }

  last
}

// Whether this run is too short, and lies between two that have the same label.
fn is_gap(runs: [Run], at: Int) -> Bool {
  0 < at < runs.size - 1
    and runs[at].verdict is :too_short
    and runs[at - 1].verdict is :known(_)
    and runs[at - 1].verdict == runs[at + 1].verdict
}

fn spanning(first: Run, last: Run) -> Run { Run { ..first, end: last.end, is_joined: true } }

// The stretches are the runs of the reading's pieces, with the short ones joined where they can be.
pub spec fn joins_short_runs(stretches: [Stretch], reading: Reading) -> Bool {
  if reading.piece_ends() returns ends and runs_of(reading, ends) returns runs {
    any joined: List<Run> {
      are_placed_as(stretches, joined, reading)
        and are_bridged(joined, runs, reading)
        and has_only_refused_gaps(joined, reading)
        and joins_whole_chains(joined, runs, runs.size, reading)
    }
  }
}

spec fn are_placed_as(stretches: [Stretch], runs: [Run], reading: Reading) -> Bool {
  stretches.size == runs.size and every at, run in runs {
    is_measured(run, reading)
      and stretches[at].start == reading.input.offset(run.start)
      and stretches[at].end == reading.input.offset(run.end)
      and stretches[at].verdict == run.verdict
  }
}

// Each run starts where the last one ends, and differs from it in its label.
spec fn are_in_line(runs: [Run], reading: Reading) -> Bool {
  (every run in runs { is_measured(run, reading) }) and every at in 1..runs.size {
    runs[at - 1].end == runs[at].start and runs[at - 1].verdict.label() != runs[at].verdict.label()
  }
}

// The joined runs lead from the same start to the same end. Each is one of the runs or a bridge of
// several, and they take in all the runs.
spec fn are_bridged(joined: [Run], runs: [Run], reading: Reading) -> Bool {
  if runs.is_empty() { return joined.is_empty() }

  not joined.is_empty()
    and are_in_line(joined, reading)
    and start_alike(joined[0], runs[0])
    and end_alike(joined[joined.size - 1], runs[runs.size - 1])
    and (every whole in joined { runs.has(whole) or is_bridge(whole, runs, reading) })
    and every run in runs { joined.any(whole => takes_in(whole, run)) }
}

// It leads from one run with its label to a later one, and deserves that label as a whole.
spec fn is_bridge(whole: Run, runs: [Run], reading: Reading) -> Bool {
  whole.is_joined
    and whole.verdict is :known(_)
    and reading.deserves(whole.start, whole.end, whole.verdict)
    and runs.any(first => start_alike(first, whole) and first.end < whole.end)
    and runs.any(last => end_alike(last, whole))
}

spec fn start_alike(one: Run, other: Run) -> Bool {
  one.start == other.start and one.verdict == other.verdict
}

spec fn end_alike(one: Run, other: Run) -> Bool {
  one.end == other.end and one.verdict == other.verdict
}

// The run lies within the whole, and has the same verdict unless it's too short and gains a label.
spec fn takes_in(whole: Run, run: Run) -> Bool {
  whole.start <= run.start
    and run.end <= whole.end
    and (whole.verdict == run.verdict or (run.verdict is :too_short and whole.verdict is :known(_)))
}

// Together with all that's between them, the two runs would deserve the label of the first.
spec fn keep_label(first: Run, last: Run, reading: Reading) -> Bool {
  reading.deserves(first.start, last.end, first.verdict)
}

// The same as is_gap, so that the claims don't rest on that.
spec fn is_between_twins(runs: [Run], at: Int) -> Bool {
  0 < at < runs.size - 1
    and runs[at].verdict is :too_short
    and runs[at - 1].verdict is :known(before)
    and runs[at + 1].verdict is :known(after)
    and before == after
}

// This run and the next are in one chain.
spec fn is_linked(runs: [Run], at: Int) -> Bool {
  is_between_twins(runs, at) or is_between_twins(runs, at + 1)
}

spec fn is_chain(runs: [Run], first: Int, last: Int) -> Bool {
  0 <= first <= last < runs.size
    and runs[last].verdict == runs[first].verdict
    and (first == last or runs[first].verdict is :known(_))
    and (every at in first..=last {
      runs[at].verdict == runs[first].verdict or runs[at].verdict is :too_short
    })
    and every at in first..last { is_linked(runs, at) }
}

spec fn has_only_refused_gaps(runs: [Run], reading: Reading) -> Bool {
  every at in 1..runs.size - 1 {
    if is_between_twins(runs, at) { not keep_label(runs[at - 1], runs[at + 1], reading) }
  }
}

// Each chain before `end` that can't be made longer, and that keeps its label, is one joined run.
spec fn joins_whole_chains(joined: [Run], runs: [Run], end: Int, reading: Reading) -> Bool {
  every last in 0..end {
    every first in 0..last {
      if is_chain(runs, first, last)
          and not is_linked(runs, first - 1)
          and not is_linked(runs, last)
          and keep_label(runs[first], runs[last], reading) {
        joined.any(whole => start_alike(whole, runs[first]) and end_alike(whole, runs[last]))
      }
    }
  }
}

spec fn are_summaries(summaries: [Summary], runs: [Run], reading: Reading) -> Bool {
  summaries.size == runs.size
    and every at, run in runs { reading.is_summary(summaries[at], run.start, run.end) }
}
