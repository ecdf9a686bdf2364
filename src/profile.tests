fn learned(samples: [Str], order: Order) -> Profile {
  var profile = Profile.new(order)
  for sample in samples { profile.learn(Sequence.of_bytes(sample)) }
  profile
}

fn Profile.count_text(self, fragment: Str) -> Int { @count(Sequence.of_bytes(fragment).symbols) }

test "every fragment up to the order is counted, even where it overlaps itself" {
  profile = learned(["banana"], 3)
  expect ["a", "an", "ana", "ban", "nab", "anan", ""].map(fragment => profile.count_text(fragment))
    == [3, 2, 2, 1, 0, 0, 0]
}

test "no fragment spans two samples" { expect learned(["ab", "cd"], 2).count_text("bc") == 0 }

test "an order beyond any sample's size does no harm" {
  expect learned(["abc"], Int.max_value()).counts == learned(["abc"], 3).counts
}

test "merging adds up the counts" {
  merged = learned(["banana"], 2).merged(learned(["nab"], 2))
  expect ["a", "na", "ab", "ba"].map(fragment => merged.count_text(fragment)) == [4, 3, 1, 1]
}

test "profiles of different orders aren't merged" {
  expect learned(["a"], 2).merged(learned(["a"], 3)) fails DifferentOrders { first: 2, second: 3 }
  expect "{DifferentOrders { first: 2, second: 3 }}"
    == "can't merge a profile of order 2 with one of order 3"
}

test "merging either way round is like learning both sets" (left: List<Text>, right: List<Text>) {
  order = each(1, 4)
  first = Profile.of(left.map(text => Sequence.of_text(text)), order)
  second = Profile.of(right.map(text => Sequence.of_text(text)), order)
  both = Profile.of((left + right).map(text => Sequence.of_text(text)), order)
  expect first.merged(second) == both and second.merged(first) == both
}

type Cell = blank(List<Space>) | filled(Text)
type Space = plain | tab | line | unbroken | wide

table spelled(space: Space) -> Str {
  :plain    => " "
  :tab      => "\t"
  :line     => "\r\n"
  :unbroken => "\u{a0}"
  :wide     => "\u{3000}"
}

test "a profile is the same with or without the blank cells of a column" (cells: List<Cell>) {
  is_exact = each(false, true)
  var all = List<Sequence>(), filled = List<Sequence>()
  for cell in cells {
    text = match cell {
      :blank(spaces) => spaces.map(space => "{spelled(space)}").join("")
      :filled(rest) => "x{rest}"
    }

    sample = if is_exact { Sequence.of_exact_text(text) } else { Sequence.of_text(text) }
    all.push(sample)
    if cell is :filled(_) { filled.push(sample) }
  }

  expect Profile.of(all) == Profile.of(filled)
  expect Profile.of(all).counts.is_empty() == filled.is_empty()
}
