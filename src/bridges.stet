// Joins runs that have one label across the short runs between them. Such a row is a chain.

part of stretches

fn bridged(runs: [Run], reading: Reading) -> List<Run> {
  var joined = List<Run>(), first: Size = 0
  while first < runs.size {
    last = chain_end(runs, first)
    joined.append(joined_chain(runs[first..last + 1], reading))
    first = last + 1
  }

  joined
}

// A label is only given to what fits as a whole, so a chain that doesn't is joined in parts.
fn joined_chain(chain: [Run], reading: Reading) -> List<Run> {
  if chain.size == 1 { return copy chain }

  whole = spanning(chain[0], chain[chain.size - 1])
  if reading.verdict(whole.start, whole.end) == whole.verdict { return [whole] }
  partly_joined(chain, reading)
}

// Joins three runs at a time, from the left, wherever they keep their label. They're judged by
// their summaries, since reading a growing run again for each gap would take quadratic time.
fn partly_joined(chain: [Run], reading: Reading) -> List<Run> {
  var runs = List<Run>(), summaries = List<Summary>()
  for run in chain {
    runs.push(run)
    summaries.push(reading.summary(run.start, run.end))

    // A run that has grown may now make up for the gap before it.
    while is_gap(runs, runs.size - 2) {
      at = runs.size - 3
      summary = summaries[at].plus(summaries[at + 1]).plus(summaries[at + 2])
      if reading.verdict_of(summary) != runs[at].verdict { break }

      runs[at] = spanning(runs[at], runs[at + 2])
      summaries[at] = summary
      runs.truncate(at + 1)
      summaries.truncate(at + 1)
    }
  }

  runs
}

// The last run of the chain that starts at this one, which may be all of it.
fn chain_end(runs: [Run], first: Size) -> Size {
  var last = first
  while is_gap(runs, last + 1) { last += 2 }
  last
}

// Whether this run is too short, and lies between two that have the same label.
fn is_gap(runs: [Run], at: Int) -> Bool {
  0 < at < runs.size - 1
    and runs[at].verdict is :too_short
    and runs[at - 1].verdict is :known(_)
    and runs[at - 1].verdict == runs[at + 1].verdict
}

fn spanning(first: Run, last: Run) -> Run { Run { ..first, end: last.end, is_joined: true } }
