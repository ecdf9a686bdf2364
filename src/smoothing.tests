import ./sequence { Sequence }

fn is_near(a: F64, b: F64) -> Bool { (a - b).abs() < 1e-12 }

test "a context's counts are mixed with the shorter context's chance" {
  profile = Profile.of([Sequence.of_bytes("banana")], 2)
  smoothing = Smoothing.new(profile)

  // There are 6 symbols of 3 kinds, and 2 symbols of 1 kind come after an a.
  n = (2.0 + 9.0 / 65536.0) / 15.0
  expect is_near(smoothing.chance(['n']), n)
  expect is_near(smoothing.chance(['a', 'n']), (2.0 + 3.0 * n) / 5.0)
  expect is_near(smoothing.chance(['n', 'n']), 3.0 * n / 5.0)
  expect is_near(smoothing.chance(['z', 'n']), n)
}

type Letter = u8 where it < 4

test "after any context, the chances add up to 1" (
  sample: List<Letter>,
  first: Letter,
  second: Letter,
) {
  profile = Profile.of([Sequence.of_symbols(sample.map(letter => Symbol(letter)))], 3)
  smoothing = Smoothing.new(profile)

  // Each of the other symbols is as likely as 4 is.
  var total = 65532.0 * smoothing.chance([first, second, 4])
  for next in 0..4 { total += smoothing.chance([first, second, Symbol(next)]) }
  expect is_near(total, 1.0)
}

test "a held-out chance is what the profile without that symbol gives" (
  before: List<Letter>,
  last: Letter,
) {
  symbols = (before + [last]).map(letter => Symbol(letter))
  whole = Profile.of([Sequence.of_symbols(symbols)], 3)
  without = Profile.of([Sequence.of_symbols(symbols[..before.size])], 3)
  fragment = symbols.last_items(3)
  expect is_near(
    Smoothing.new(whole).held_out_chance(fragment),
    Smoothing.new(without).chance(fragment),
  )
}

test cost_of {
  1.0 => 0
  0.5 => 1000
  0.1 => 3322
}
