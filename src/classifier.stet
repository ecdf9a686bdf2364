// Compares input with a set of labeled profiles.

import ./model { Model }
import ./profile { Profile }
import ./ranking { Standing, rank }
import ./sequence { Sequence }
import ./smoothing { Cost }

// A profile's place in a ranking. The cost is how surprising the input is to it, in thousandths of
// a bit, so a profile that costs 1,000 less than another finds the input twice as likely.
pub data Candidate { label: Text, cost: Int }

// A profile has learned nothing, so it could never be the answer.
pub data EmptyProfile { label: Text }

pub EmptyProfile is Shown {
  fn text(self) -> Text { "the profile {@label} has learned nothing" }
}

// It keeps its own smoothed form of the profiles, so make a new one after they've learned more.
pub type Classifier { pub readonly labels: List<Text>, models: List<Model> }
  claim @models.size == @labels.size

pub fn Classifier.new(profiles: Map<Text, Profile>) -> Classifier fails EmptyProfile {
  // They're sorted so that a tie doesn't depend on the order of the samples.
  labels = profiles.keys().sorted()
  if labels.first_where(label => profiles[label].counts.is_empty()) is some(label) {
    fail EmptyProfile { label }
  }

  Classifier { labels, models: labels.map(label => Model.new(profiles[label])) }
}

// Lists every profile, with the one that fits the input best first.
pub fn Classifier.rank(self, input: Sequence) -> List<Candidate> {
  claim is_ranking(result, @labels)

  @candidates(rank(@columns(input), 0, input.symbols.size))
}

// For each profile, the cost of each symbol.
fn Classifier.columns(self, input: Sequence) -> List<List<Cost>> {
  claim result.size == @models.size and result.all(column => column.size == input.symbols.size)

  @models.map(model => model.costs(input.symbols))
}

fn Classifier.candidates(self, standings: [Standing]) -> List<Candidate> {
  standings.map(standing => Candidate { label: @labels[standing.index], cost: standing.cost })
}

pub spec fn is_ranking(ranking: [Candidate], labels: [Text]) -> Bool {
  ranking.size == labels.size
    and (every label in labels { ranking.any(candidate => candidate.label == label) })
    and every late in 0..ranking.size {
      every early in 0..late { ranking[early].cost <= ranking[late].cost }
    }
}
