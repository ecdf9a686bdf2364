// Tells which language, format or style a sequence is in, from profiles of its short fragments.

pub module

import ./src/profile
import ./src/sequence

pub type Symbol = sequence.Symbol
pub type Sequence = sequence.Sequence
pub type Order = profile.Order
pub type Profile = profile.Profile
pub type DifferentOrders = profile.DifferentOrders
