// Laws about several calls. This file is only here for its proofs, and can't be imported.

import ./profilefit { Order, Profile, Sequence }

pub fn merging_is_training_on_both(left: [Sequence], right: [Sequence], order: Order) -> Bool {
  claim succeeds and result

  merged = Profile.of(left, order).merged(Profile.of(right, order))
  merged == Profile.of(left + right, order)
}
