// Compares input with a set of labeled profiles.

import ./model { Model }
import ./norm { Norm, Tolerance }
import ./profile { Profile }
import ./ranking { Standing, rank }
import ./sequence { Sequence }
import ./smoothing { Cost, Smoothing }

// A profile's place in a ranking. The cost is how surprising the input is to it, in thousandths of
// a bit, so a profile that costs 1,000 less than another finds the input twice as likely.
pub data Candidate { label: Text, cost: Int }

// A profile has learned nothing, so it could never be the answer.
pub data EmptyProfile { label: Text }

pub EmptyProfile is Shown {
  fn text(self) -> Text { "the profile {@label} has learned nothing" }
}

pub data Settings {
  // Input with fewer symbols than this is too short. A text's white space doesn't count.
  min_length: Length = 5,
  // Raise it if input of a known kind is called unfamiliar, and lower it if strangers get a label.
  tolerance: Tolerance = 0.35,
}

pub type Length = Int where it >= 1

// The last two are the reasons that input can be unknown.
pub type Verdict = known(Text) | too_short | unfamiliar

pub data Identification {
  verdict: Verdict,
  // Every profile, with the best first. It's given even if the input is unknown.
  ranking: List<Candidate>,
}

// It keeps its own smoothed form of the profiles, so make a new one after they've learned more.
pub type Classifier { entries: List<Entry>, pub readonly settings: Settings }

type Entry { label: Text, model: Model, norm: Norm }

pub fn Classifier.new(profiles: Map<Text, Profile>, settings: Settings = Settings {}) -> Classifier
    fails EmptyProfile {
  // They're sorted so that a tie doesn't depend on the order of the samples.
  entries =
    profiles.keys().sorted().map(label => Entry.new(label, profiles[label], settings.tolerance))
  Classifier { entries, settings }
}

fn Entry.new(label: Str, profile: Profile, tolerance: Tolerance) -> Entry fails EmptyProfile {
  if profile.counts.is_empty() { fail EmptyProfile { label } }

  smoothing = Smoothing.new(profile)
  Entry { label, model: Model.new(smoothing), norm: Norm.new(smoothing, tolerance) }
}

pub fn Classifier.labels(self) -> List<Text> { @entries.map(entry => entry.label) }

// Ranks the profiles for the input as a whole, and says whether the best of them fits it.
pub fn Classifier.identify(self, input: Sequence) -> Identification {
  claim is_ranking(result.ranking, @labels())
  claim if result.verdict is :known(label) { result.ranking.first()?.label == label }
  claim (result.verdict is :too_short)
    == (input.length(0, input.symbols.size) < @settings.min_length)

  columns = @columns(input)
  standings = rank(columns, 0, input.symbols.size)
  Identification {
    verdict: @verdict(input, columns, 0, input.symbols.size, standings),
    ranking: standings.map(standing => Candidate {
      label: @entries[standing.index].label,
      cost: standing.cost,
    }),
  }
}

fn Classifier.verdict(
  self,
  input: Sequence,
  columns: [List<Cost>],
  start: Size,
  end: Size,
  standings: [Standing],
) -> Verdict {
  if input.length(start, end) < @settings.min_length { return :too_short }

  best = standings.first() else return :unfamiliar
  entry = @entries[best.index]
  if entry.norm.fits(input.symbols[start..end], columns[best.index][start..end]) {
    :known(entry.label)
  } else {
    :unfamiliar
  }
}

// For each profile, the cost of each symbol.
fn Classifier.columns(self, input: Sequence) -> List<List<Cost>> {
  claim result.size == @entries.size and result.all(column => column.size == input.symbols.size)

  @entries.map(entry => entry.model.costs(input.symbols))
}

pub spec fn is_ranking(ranking: [Candidate], labels: [Text]) -> Bool {
  ranking.size == labels.size
    and (every label in labels { ranking.any(candidate => candidate.label == label) })
    and every late in 0..ranking.size {
      every early in 0..late { ranking[early].cost <= ranking[late].cost }
    }
}
