import ./model { Model }
import ./norm { Excess, Norm }
import ./profile { Profile }
import ./reading { Score }
import ./sequence { Sequence }
import ./smoothing { Smoothing }

fn entries() -> List<Entry> {
  profile = Profile.of([Sequence.of_bytes("abc")])
  smoothing = Smoothing.new(profile)
  ["leader", "other"].map(label => Entry {
    label,
    reach: 3,
    model: Model.new(smoothing),
    norm: Norm.new(smoothing, 1.0),
  })
}

// The slack of both entries' limits on rarity.
const slack = 1500

// The standing of a value that costs the other entry `saving` less than it costs the leader, and
// is `overrun` past the leader's limit on rarity.
fn standing(verdict: Verdict, saving: Int, overrun: Int, margin: Margin) -> RowStanding {
  excess = Excess { misplacement: 0, rarity: slack + overrun }
  value = Value {
    length: 5,
    verdict,
    vote: if saving > 0 { 1 } else { 0 },
    scores: [9000, 9000 - saving].map(cost => Score {
      cost,
      excess,
      knows_any: true,
      is_barred: false,
    }),
  }

  standing_of(value, 0, entries(), margin)
}

test standing {
  :known("leader"), 0, 0, 0     => :fits
  :known("other"), 100, 0, 100  => :odd
  :known("other"), 99, 0, 100   => :doubtful
  :known("other"), 99, 100, 100 => :odd
  :unfamiliar, 5000, 0, 100     => :doubtful
  :too_short, 5000, 0, 100      => :doubtful
  :unfamiliar, 0, 100, 100      => :odd
  :too_short, 0, 100, 100       => :odd
  :too_short, 0, 99, 100        => :doubtful
  :too_short, 0, 1, 0           => :odd
  :too_short, 0, 0, 0           => :doubtful
}

test is_over_share {
  1, 4, 25    => false
  1, 4, 24    => true
  26, 103, 25 => true
  0, 9, 0     => false
  1, 999, 0   => true
  9, 9, 100   => false
}
