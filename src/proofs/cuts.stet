// Why a switch that pays within a leg also pays in terms of the whole input.

part of reading

proof fn Reading.fit_pays(
  self,
  index: Int,
  start: Int,
  end: Int,
  explanations: [List<Cost>],
  left: Leg,
  right: Leg,
) {
  require 0 <= index < @entries.size and 0 <= start <= end <= @input.symbols.size
  require explanations.size == 3 and left.choice < 3 and right.choice < 3
  require every list in explanations { list.size == end - start }
  require every way in 0..3 {
    every at in 0..end - start {
      explanations[0][at] - explanations[way][at] == @saving_at(index, way, start + at)
    }
  }

  require pays(
    explanations[left.choice],
    explanations[right.choice],
    left.start,
    right.start,
    right.end,
    @penalty_at(start + right.start),
  )

  claim @pays_for_another_fit(start + right.start)

  @saving_adds_up(
    index,
    left.choice,
    start,
    explanations[0],
    explanations[left.choice],
    left.start,
    right.start,
  )
  @saving_adds_up(
    index,
    right.choice,
    start,
    explanations[0],
    explanations[right.choice],
    left.start,
    right.start,
  )
  @saving_adds_up(
    index,
    left.choice,
    start,
    explanations[0],
    explanations[left.choice],
    right.start,
    right.end,
  )
  @saving_adds_up(
    index,
    right.choice,
    start,
    explanations[0],
    explanations[right.choice],
    right.start,
    right.end,
  )
}

proof fn Reading.saving_adds_up(
  self,
  index: Int,
  way: Int,
  base: Int,
  familiar: [Cost],
  other: [Cost],
  from: Int,
  to: Int,
) {
  require 0 <= from <= to <= familiar.size and other.size == familiar.size
  require every at in 0..familiar.size {
    familiar[at] - other[at] == @saving_at(index, way, base + at)
  }

  claim @saving(index, way, base + from, base + to)
    == familiar[from..to].sum() - other[from..to].sum()
  decreases to - from

  if from < to {
    @saving_adds_up(index, way, base, familiar, other, from, to - 1)
  }
}
