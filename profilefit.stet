// Tells which language, format or style a sequence is in, from profiles of its short fragments.

pub module

import ./src/classifier
import ./src/column
import ./src/evidence
import ./src/norm
import ./src/profile
import ./src/reading
import ./src/sequence
import ./src/settings
import ./src/stretches

// What goes in.
pub type Sequence = sequence.Sequence
pub type Symbol = sequence.Symbol

// What's learned from it.
pub type Profile = profile.Profile
pub type Order = profile.Order
pub type DifferentOrders = profile.DifferentOrders

// What compares new input with the profiles.
pub type Classifier = classifier.Classifier
pub type EmptyProfile = classifier.EmptyProfile
pub type Settings = settings.Settings
pub type Length = settings.Length
pub type Penalty = settings.Penalty
pub type Margin = settings.Margin
pub type Percent = settings.Percent
pub type Tolerance = norm.Tolerance

// What comes out.
pub type Identification = classifier.Identification
pub type Verdict = reading.Verdict
pub type Candidate = classifier.Candidate
pub type Stretch = stretches.Stretch
pub type Fragment = evidence.Fragment

// What comes out for a column.
pub type ColumnJudgment = column.ColumnJudgment
pub type ColumnVerdict = column.ColumnVerdict
pub type ColumnCandidate = column.ColumnCandidate
pub type Row = column.Row
pub type RowStanding = column.RowStanding
pub type ColumnFragment = column.ColumnFragment

// Makes one profile for each label, from all the samples that have it.
pub fn train(
  samples: [(Text, Sequence)],
  order: Order = profile.default_order,
) -> Map<Text, Profile> {
  claim every label: Text {
    result.has(label) == samples.any(sample => sample.0 == label)
  }

  claim every label, learned in result {
    learned.order == order and learned.is_of(labeled(samples, label))
  }

  var profiles = Map<Text, Profile>()
  for done, (label, sample) in samples {
    invariant every each: Text {
      profiles.has(each) == samples[..done].any(given => given.0 == each)
    }

    invariant every each, learned in profiles {
      learned.order == order and learned.is_of(labeled(samples[..done], each))
    }

    // Only this label gains a sample. Without these steps, the proof takes a long search.
    prove every each: Text {
      labeled(samples[..done + 1], each)
        == labeled(samples[..done], each) + if each == label { [sample] } else { [] }
    }

    // A label that's new has had no samples.
    prove profiles.has(label) or labeled(samples[..done], label).is_empty()

    profiles.get_or_insert(label, Profile.new(order)).learn(sample)
  }

  profiles
}

spec fn labeled(samples: [(Text, Sequence)], label: Str) -> [Sequence] {
  samples.filter(sample => sample.0 == label).map(sample => sample.1)
}
