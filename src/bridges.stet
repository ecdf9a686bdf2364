// Joins runs that have one label across the short runs between them. Such a row is a chain.

part of stretches

// A label is only given to what fits as a whole, so a chain that doesn't is left in its parts.
fn bridged(runs: [Run], reading: Reading) -> List<Run> {
  var joined = List<Run>(), first: Size = 0
  while first < runs.size {
    last = chain_end(runs, first)
    whole = spanning(runs[first], runs[last])
    if last > first and reading.verdict(whole.start, whole.end) == whole.verdict {
      joined.push(whole)
    } else {
      joined.extend(runs[first..last + 1])
    }

    first = last + 1
  }

  joined
}

// The last run of the chain that starts at this one, which may be all of it.
fn chain_end(runs: [Run], first: Size) -> Size {
  var last = first
  while is_gap(runs, last + 1) { last += 2 }
  last
}

// Whether this run is too short, and lies between two that have the same label.
fn is_gap(runs: [Run], at: Int) -> Bool {
  0 < at < runs.size - 1
    and runs[at].verdict is :too_short
    and runs[at - 1].verdict is :known(_)
    and runs[at - 1].verdict == runs[at + 1].verdict
}

fn spanning(first: Run, last: Run) -> Run { Run { ..first, end: last.end, is_joined: true } }
