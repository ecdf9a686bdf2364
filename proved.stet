// Laws about several calls. This file is only here for its proofs, and can't be imported.

import ./profilefit { Order, Profile, Sequence }
import ./src/profile { same_samples_make_equal_profiles }

pub fn merging_is_training_on_both(left: [Sequence], right: [Sequence], order: Order) -> Bool {
  claim succeeds and result

  merged = Profile.of(left, order).merged(Profile.of(right, order))
  both = Profile.of(left + right, order)
  proof same_samples_make_equal_profiles(merged, both)
  merged == both
}

pub fn learning_again_changes_nothing(take profile: Profile, sample: Sequence) -> Bool {
  claim result

  profile.learn(sample)
  once = copy profile
  profile.learn(sample)
  profile == once
}
