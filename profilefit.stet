// Tells which language, format or style a sequence is in, from profiles of its short fragments.

pub module

import ./src/classifier
import ./src/profile
import ./src/sequence
import ./src/norm

pub type Tolerance = norm.Tolerance

pub type Length = classifier.Length

pub type Symbol = sequence.Symbol
pub type Sequence = sequence.Sequence
pub type Order = profile.Order
pub type Profile = profile.Profile
pub type DifferentOrders = profile.DifferentOrders
pub type Classifier = classifier.Classifier
pub type Settings = classifier.Settings
pub type Identification = classifier.Identification
pub type Verdict = classifier.Verdict
pub type Candidate = classifier.Candidate
pub type EmptyProfile = classifier.EmptyProfile

// Makes one profile for each label, from all the samples that have it.
pub fn train(
  samples: [(Text, Sequence)],
  order: Order = profile.default_order,
) -> Map<Text, Profile> {
  var profiles = Map<Text, Profile>()
  for (label, sample) in samples {
    profiles.get_or_insert(label, Profile.new(order)).learn(sample)
  }

  profiles
}
