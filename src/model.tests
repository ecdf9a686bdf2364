import ./sequence { Sequence }

// With so few symbols, the fragments of the samples and of the input often meet.
type Letter = u32 where it < 4

// Works out a cost in bits by searching the different samples, with no profile and no states.
fn plain_bits(samples: [List<Symbol>], order: Int, input: [Symbol], at: Int) -> F64 {
  var chance = 1.0 / 65536.0
  for size in 0..min(order, at + 1) {
    var followers = List<Symbol>()
    for sample in Set.of(samples) {
      for next in size..sample.size {
        if sample[next - size..next] == input[at - size..at] { followers.push(sample[next]) }
      }
    }

    if followers.is_empty() { continue }
    weight = 3.0 * F64(Set.of(followers).size)
    matches = F64(followers.count(follower => follower == input[at]))
    chance = (matches + weight * chance) / (F64(followers.size) + weight)
  }

  -chance.log2()
}

fn symbols_of(letters: [Letter]) -> List<Symbol> { letters.map(letter => Symbol(letter)) }

test "the costs are those of a plain search of the samples" (
  lists: List<List<Letter>>,
  letters: List<Letter>,
) {
  order = each(1, 2, 4)
  samples = lists.map(list => symbols_of(list))
  input = symbols_of(letters)
  profile = Profile.of(samples.map(sample => Sequence.of_symbols(sample)), order)
  model = Model.new(Smoothing.new(profile))
  for at, cost in model.costs(input) {
    // Each of up to `order` moves is rounded to the nearest thousandth of a bit.
    error = F64(cost) - 1000.0 * plain_bits(samples, order, input, at)
    expect error.abs() <= 0.501 * F64(order)
  }
}

test "a familiar run costs less than its symbols in another order" {
  profile = Profile.of([Sequence.of_bytes("abcabcabc")])
  model = Model.new(Smoothing.new(profile))
  expect model.costs(['a', 'b', 'c']).sum() < model.costs(['c', 'b', 'a']).sum()
}
