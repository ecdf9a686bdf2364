// Turns a profile's counts into the chance of a symbol, given the symbols before it.
//
// This is Witten-Bell interpolation. Each context mixes what followed it in the samples with what
// the next shorter context predicts, and leans on the shorter one more if many different symbols
// followed it.

import ./profile { Profile }
import ./sequence { Symbol }

// The surprise of an event in thousandths of a bit, where each bit halves its chance. These are
// whole numbers so that sums of them are exact, and can be compared in any order.
pub type Cost = u32

pub const bit = 1000

// With nothing to go on, a symbol is taken as one of 65,536. That's the same for every profile.
pub const blind_chance = 1.0 / 65536.0

// The textbook has 1. A larger weight does better with a few pages of samples, and no worse with
// more.
const novelty_weight = 3.0

// A surprise after a hundred rigid contexts has a chance that rounds to 0. This stands in for it,
// and changes no score, since those are capped at a few bits.
const min_held_out_chance = 1e-300

// What came after a context: how many symbols, and how many different ones.
data Followers { total: F64 = 0.0, kinds: F64 = 0.0 }

pub type Smoothing { pub readonly profile: read Profile, contexts: Map<List<Symbol>, Followers> }

pub fn Smoothing.new(profile: Profile) -> Smoothing {
  var contexts = Map<List<Symbol>, Followers>()
  for fragment, count in profile.counts {
    edit followers = contexts.get_or_insert(fragment[..fragment.size - 1], Followers {})
    followers.total += F64(count)
    followers.kinds += 1.0
  }

  Smoothing { profile, contexts }
}

// The chance of a fragment's last symbol, after the others.
pub fn Smoothing.chance(self, fragment: [Symbol]) -> F64 {
  var chance = blind_chance
  for start in reverse 0..fragment.size {
    followers = @contexts.get(fragment[start..fragment.size - 1]) else break
    chance = followers.mix(F64(@profile.count(fragment[start..])), chance)
  }

  chance
}

// The same for a fragment of the samples, as if that one sighting of its last symbol had been left
// out. It shows how the profile will take new material of its own kind.
pub fn Smoothing.held_out_chance(self, fragment: [Symbol]) -> F64 {
  require @profile.counts.has(fragment)

  var chance = blind_chance
  for start in reverse 0..fragment.size {
    count = @profile.count(fragment[start..]) - 1
    all = @contexts[fragment[start..fragment.size - 1]]
    others = Followers { total: all.total - 1.0, kinds: all.kinds - F64(Int(count == 0)) }
    if others.kinds == 0.0 { break }
    chance = others.mix(F64(count), chance)
  }

  max(chance, min_held_out_chance)
}

// The share of the chance that a context leaves to the next shorter one.
pub fn Smoothing.share_left(self, context: [Symbol]) -> F64 {
  followers = @contexts.get(context) else return 1.0
  followers.mix(0.0, 1.0)
}

fn Followers.mix(self, count: F64, shorter_chance: F64) -> F64 {
  weight = novelty_weight * @kinds
  (count + weight * shorter_chance) / (@total + weight)
}

pub fn cost_of(chance: F64) -> Cost {
  Cost((-chance.log2() * F64(bit)).round().to_int() else panic("smoothing leaves no chance at 0"))
}
