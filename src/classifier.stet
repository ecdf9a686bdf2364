// Compares input with a set of labeled profiles.

import ./column { ColumnJudgment }
import ./evidence { Fragment, are_telling }
import ./model { Model }
import ./norm { Norm, Tolerance }
import ./profile { Profile }
import ./reading { Entry, Reading, Verdict }
import ./sequence { Sequence }
import ./settings { Settings }
import ./smoothing { Smoothing }
import ./stretches {
  Stretch, are_apart, covers, has_paid_end, is_cut_from, is_judged, bridges_short_gaps,
  stretches_of,
}
import ./values { has_values_of }

// A profile's place in a ranking. The cost is how surprising the input is to it, in thousandths of
// a bit, so a profile that costs 1,000 less than another finds the input twice as likely.
pub data Candidate { label: Text, cost: Int }

// A profile has learned nothing, so it could never be the answer.
pub data EmptyProfile { label: Text }

pub EmptyProfile is Shown {
  fn text(self) -> Text { "the profile {@label} has learned nothing" }
}

pub data Identification {
  verdict: Verdict,
  // Every profile, with the best first. It's given even if the input is unknown.
  ranking: List<Candidate>,
  // The fragments that most favored the label over the runner-up, or that were strangest if the
  // input is unfamiliar.
  telling: List<Fragment>,
}

// It keeps its own smoothed form of the profiles, so make a new one after they've learned more.
pub type Classifier { entries: List<Entry>, pub readonly settings: Settings }
  // So no label is ranked twice, and a tie, which goes to the earlier entry, goes to the first
  // label.
  claim every late in 0..@entries.size {
    every early in 0..late { @entries[early].label < @entries[late].label }
  }

pub fn Classifier.new(profiles: Map<Text, Profile>, settings: Settings = Settings {}) -> Classifier
    fails EmptyProfile {
  claim fails == profiles.any((_, profile) => profile.counts.is_empty())
  claim if succeeds {
    is_permutation(result.labels(), profiles.keys()) and identical(result.settings, settings)
  }

  // Each label answers for its own profile, with the caller's tolerance.
  claim if succeeds {
    every entry in result.entries {
      profiles.get(entry.label) is some(profile)
        and entry.reach == profile.reach()
        and identical(entry.model, Model.new(Smoothing.new(profile)))
        and identical(entry.norm, Norm.new(Smoothing.new(profile), settings.tolerance))
    }
  }

  // They're sorted so that a tie doesn't depend on the order of the samples.
  entries =
    profiles.keys().sorted().map(label => entry_of(label, profiles[label], settings.tolerance))
  Classifier { entries, settings }
}

fn entry_of(label: Str, profile: Profile, tolerance: Tolerance) -> Entry fails EmptyProfile {
  if profile.counts.is_empty() { fail EmptyProfile { label } }

  smoothing = Smoothing.new(profile)
  Entry {
    label,
    reach: profile.reach(),
    model: Model.new(smoothing),
    norm: Norm.new(smoothing, tolerance),
  }
}

pub fn Classifier.labels(self) -> List<Text> { @entries.map(entry => entry.label) }

// Ranks the profiles for the input as a whole, and says whether the best of them fits it.
pub fn Classifier.identify(self, input: Sequence) -> Identification {
  claim is_ranking(result.ranking, @labels())
  claim every candidate in result.ranking {
    any entry in @entries {
      entry.label == candidate.label and candidate.cost == entry.model.costs(input.symbols).sum()
    }
  }

  claim if result.verdict is :known(label) { result.ranking.first()?.label == label }
  claim (result.verdict is :too_short)
    == (input.length(0, input.symbols.size) < @settings.min_length)

  // Input only gets the label of a profile that it fits, and is only refused if the best doesn't.
  claim if result.verdict is :known(label) {
    any entry in @entries {
      entry.label == label and entry.fits(input, entry.model.costs(input.symbols))
    }
  }

  claim if result.verdict is :unfamiliar and not @entries.is_empty() {
    any entry in @entries {
      entry.label == result.ranking[0].label
        and not entry.fits(input, entry.model.costs(input.symbols))
    }
  }

  claim Reading.new(@entries, @settings, input).deserves(0, input.symbols.size, result.verdict)
  claim are_telling(result.telling, 0, input.source_size())
  claim result.telling.size <= @settings.max_fragments
  claim Reading.new(@entries, @settings, input)
    .speak_for(result.telling, 0, input.symbols.size, result.verdict)

  reading = Reading.new(@entries, @settings, input)
  end = input.symbols.size
  verdict = reading.verdict(0, end)
  ranking = reading.ranking(0, end)
    .map(ranked => Candidate { label: @entries[ranked.index].label, cost: ranked.cost })

  proof if reading.ranking(0, end).first() is some(best) {
    reading.whole_verdict_follows_fit(best.index, verdict)
  }

  Identification { verdict, ranking, telling: reading.telling(0, end, verdict) }
}

// Divides the input into stretches that each have one label, or are unknown.
pub fn Classifier.divide(self, input: Sequence) -> List<Stretch> {
  spec reading = Reading.new(@entries, @settings, input)

  claim covers(result, input.source_size()) and are_apart(result)
  claim every stretch in result { is_judged(stretch, reading) }
  claim bridges_short_gaps(result, reading)
  claim every stretch in result {
    has_paid_end(stretch, reading) and is_cut_from(stretch, reading, reading.piece_ends())
  }

  claim every stretch in result {
    are_telling(stretch.telling, stretch.start, stretch.end)
      and stretch.telling.size <= @settings.max_fragments
  }

  // A label on all of the input is the one that the input gets as a whole.
  claim if @identify(input) returns whole {
    if result is [only] and only.verdict is :known(_) { whole.verdict == only.verdict }
  } by {
    if result is [only] and only.verdict is :known(_) {
      reading.deserves_one_verdict(0, input.symbols.size, only.verdict)
    }
  }

  stretches_of(Reading.new(@entries, @settings, input))
}

// Says what a column holds, and which of its rows don't belong. Each different cell counts once.
pub fn Classifier.judge_column(self, cells: [Sequence]) -> ColumnJudgment {
  claim column.is_judgment(result, cells, @entries, @settings)
  claim column.ranks_all(result, @entries)
  claim column.has_rows_of(result, cells)
  claim every row, cell in cells {
    if @identify(cell) returns alone { result.rows[row].verdict == alone.verdict }
  }

  claim column.has_fair_label(result, cells, @settings.allowed_share)
  claim column.agrees_with_lone_value(result, cells)
  claim column.shows_parts_of(result, cells) and result.telling.size <= @settings.max_fragments
  claim column.has_true_fragments(result, cells)

  column.judge(cells, @entries, @settings)
}

// Reordering the rows, repeating cells or adding blank ones leaves a column with the same values.
pub proof fn same_values_are_judged_alike(
  classifier: Classifier,
  first: [Sequence],
  second: [Sequence],
) {
  require has_values_of(first, second) and has_values_of(second, first)

  claim if classifier.judge_column(first) returns one
      and classifier.judge_column(second) returns other {
    column.are_alike(one, first, other, second)
  }

  if classifier.judge_column(first) returns one and classifier.judge_column(second) returns other {
    column.only_values_matter(first, second, one, other, classifier.entries, classifier.settings)
  }
}

pub spec fn is_ranking(ranking: [Candidate], labels: [Text]) -> Bool {
  ranking.size == labels.size
    and (every label in labels { ranking.any(candidate => candidate.label == label) })
    and every late in 0..ranking.size {
      every early in 0..late {
        ranking[early].cost < ranking[late].cost
          or (ranking[early].cost == ranking[late].cost
            and ranking[early].label < ranking[late].label)
      }
    }
}
