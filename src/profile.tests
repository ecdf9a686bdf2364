fn learned(samples: [Str], order: Order) -> Profile {
  var profile = Profile.new(order)
  for sample in samples { profile.learn(Sequence.of_bytes(sample)) }
  profile
}

fn Profile.count_text(self, fragment: Str) -> Int { @count(Sequence.of_bytes(fragment).symbols) }

test "every fragment up to the order is counted, even where it overlaps itself" {
  profile = learned(["banana"], 3)
  expect ["a", "an", "ana", "ban", "nab", "anan", ""].map(fragment => profile.count_text(fragment))
    == [3, 2, 2, 1, 0, 0, 0]
}

test "no fragment spans two samples" { expect learned(["ab", "cd"], 2).count_text("bc") == 0 }

test "an order beyond any sample's size does no harm" {
  expect learned(["abc"], Int.max_value()).counts == learned(["abc"], 3).counts
}
