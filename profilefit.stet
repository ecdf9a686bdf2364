// Tells which language, format or style a sequence is in, from profiles of its short fragments.

pub module

import ./src/sequence

pub type Symbol = sequence.Symbol
pub type Sequence = sequence.Sequence
