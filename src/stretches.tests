import ./model { Model }
import ./norm { Norm }
import ./profile { Profile }
import ./reading { Entry }
import ./sequence { Sequence }
import ./settings { Settings }
import ./smoothing { Smoothing }

fn entry(label: Str, sample: Str) -> Entry {
  profile = Profile.of([Sequence.of_bytes(sample)], 2)
  smoothing = Smoothing.new(profile)
  Entry { label, reach: 2, model: Model.new(smoothing), norm: Norm.new(smoothing, 0.35) }
}

data Part { start: Int, end: Int, verdict: Verdict }

// Makes one part of each row of parts that have the same label or none, and judges it afresh.
fn plainly_joined(parts: [Part], reading: Reading) -> List<Part> {
  parts.chunks_by(part => "{part.verdict.label() else ""}").map(row => {
    (start, end) = (row[0].start, row[row.size - 1].end)
    verdict = if row[0].verdict is :known(_) {
      reading.verdict(start, end)
    } else if end - start < reading.settings.min_length {
      Verdict.too_short
    } else {
      Verdict.unfamiliar
    }

    Part { start, end, verdict }
  })
}

test "every short input's pieces are joined as a plain model joins them" {
  entries = [entry("falling", "cba".repeat(9)), entry("rising", "{"abc".repeat(6)}aabbac")]
  settings = Settings { switch_penalty: each(0, 1500), min_length: each(1, 3) }
  for code in 0..4.pow(6) {
    // No profile has seen the fourth letter.
    input = Sequence.of_bytes(List.filled_by(6, at => "abcx"[code / 4.pow(at) % 4]))
    reading = Reading.new(entries, settings, input)
    var pieces = List<Part>(), start = 0
    for end in reading.piece_ends() {
      pieces.push(Part { start, end, verdict: reading.verdict(start, end) })
      start = end
    }

    // Parts that have lost their label then join their unknown neighbors.
    expected = plainly_joined(plainly_joined(pieces, reading), reading)
    expect stretches_of(reading)
        .map(stretch => Part { start: stretch.start, end: stretch.end, verdict: stretch.verdict })
      == expected
  }
}
