// Compares judge_column with a plain model, which asks `identify` about each cell, and then tries
// the standings and the allowed share at their edges.

import ./classifier { Classifier }
import ./model { Model }
import ./norm { Excess, Norm }
import ./profile { Profile }
import ./smoothing { Cost, Smoothing }

// A classifier keeps its entries to itself, so the model makes its own from the same profiles.
data PlainModel { classifier: Classifier, entries: Map<Text, Entry> }

fn PlainModel.new(profiles: Map<Text, Profile>, settings: Settings) -> PlainModel {
  PlainModel {
    classifier: Classifier.new(profiles, settings),
    entries: Map.of(
      profiles.keys(),
      label => (label, entry_of(label, profiles[label], settings.tolerance)),
    ),
  }
}

fn entry_of(label: Str, profile: Profile, tolerance: F64) -> Entry {
  smoothing = Smoothing.new(profile)
  Entry {
    label,
    reach: profile.reach(),
    model: Model.new(smoothing),
    norm: Norm.new(smoothing, tolerance),
  }
}

// A value, by its first row.
data Held { row: Size, cell: Sequence }

fn plain_values(texts: [Text]) -> List<Held> {
  var values = List<Held>()
  for row, text in texts {
    if not text.is_blank() and not texts[..row].has(text) {
      values.push(Held { row, cell: Sequence.of_text(text) })
    }
  }

  values
}

fn PlainModel.cost(self, cell: Sequence, label: Str) -> Int {
  @classifier.identify(cell).ranking.filter(candidate => candidate.label == label)[0].cost
}

fn PlainModel.ranking(self, values: [Held]) -> List<ColumnCandidate> {
  candidates = @classifier.labels().map(label => ColumnCandidate {
    label,
    votes: values.count(value => @classifier.identify(value.cell).ranking[0].label == label),
    cost: values.sum(value => @cost(value.cell, label)),
  })

  candidates.sorted_by(candidate => (-candidate.votes, candidate.cost, candidate.label[..]))
}

// Only one profile is mostly non-Latin, and the words have no other such letter than these.
fn PlainModel.is_barred(self, cell: Sequence, leader: Entry) -> Bool {
  is_waived = @classifier.settings.tolerance == 16.0
  leader.label == "zh"
    and not is_waived
    and not "жш".chars.any(char => cell.symbols.has(Symbol(Int(char))))
}

fn overrun_of(leader: Entry, symbols: [Symbol], costs: [Cost]) -> Int {
  score = leader.norm.score(Sequence.of_symbols(symbols), 0, symbols.size, costs)
  leader.norm.overrun(score.excess)
}

fn knows_any(leader: Entry, cell: Sequence) -> Bool {
  leader.norm.score(cell, 0, cell.symbols.size, leader.model.costs(cell.symbols)).knows_any
}

fn PlainModel.standing(self, text: Str, ranking: [ColumnCandidate]) -> RowStanding {
  if text.is_blank() { return :blank }
  if ranking.is_empty() { return :doubtful }

  (cell, leader) = (Sequence.of_text(text), @entries[ranking[0].label])
  if @classifier.identify(cell).verdict is :known(label) {
    if label == leader.label { return :fits }
    if @cost(cell, label) + @classifier.settings.margin <= @cost(cell, leader.label) { return :odd }
  }

  if @is_barred(cell, leader) and @classifier.identify(cell).verdict != :too_short { return :odd }

  overrun = overrun_of(leader, cell.symbols, leader.model.costs(cell.symbols))
  if overrun <= 0 { return :doubtful }
  if overrun >= @classifier.settings.margin { :odd } else { :doubtful }
}

fn length(values: [Held]) -> Int {
  values.sum(value => value.cell.symbols.count(symbol => symbol != ' '))
}

fn PlainModel.verdict(
  self,
  values: [Held],
  others: [Held],
  ranking: [ColumnCandidate],
) -> ColumnVerdict {
  if length(values) < @classifier.settings.min_length { return :too_short }
  if ranking.is_empty() { return :unfamiliar }

  leader = @entries[ranking[0].label]
  allowed = values.size * @classifier.settings.allowed_share / 100
  symbols = others.flat_map(value => copy value.cell.symbols)
  costs = others.flat_map(value => leader.model.costs(value.cell.symbols))
  if values.size - others.size <= allowed
      and length(others) >= @classifier.settings.min_length
      and overrun_of(leader, symbols, costs) <= 0
      and others.any(value => knows_any(leader, value.cell))
      and not others.all(value => @is_barred(value.cell, leader)) {
    return :known(leader.label)
  }

  var given = Map<Text, Int>()
  for value in values {
    if @classifier.identify(value.cell).verdict is :known(label) { given.increment(label) }
  }

  if given.count((_, count) => count > allowed) >= 2 { return :mixed }

  commonest = given.keys().max_by(label => given[label]) else return :unfamiliar
  verdicts = values.map(value => @classifier.identify(value.cell).verdict)
  unfamiliar = verdicts.count(verdict => verdict is :unfamiliar)
  is_varied = verdicts.count(verdict => verdict is :known(label) and label != commonest) > allowed
  if is_varied and unfamiliar <= allowed { :mixed } else { :unfamiliar }
}

fn PlainModel.weight(
  self,
  cell: Sequence,
  at: Int,
  verdict: ColumnVerdict,
  ranking: [ColumnCandidate],
) -> Int {
  leader = @entries[ranking[0].label]
  cost = leader.model.costs(cell.symbols)[at]
  if verdict is :unfamiliar { return leader.norm.excess(cell.symbols[at], cost) }
  if ranking.size == 1 { return Int(leader.model.lone_cost(cell.symbols[at])) - cost }
  Int(@entries[ranking[1].label].model.costs(cell.symbols)[at]) - cost
}

// Looks for the run at each symbol of each value.
fn plain_fragment(run: [Symbol], weight: Int, values: [Held]) -> ColumnFragment {
  var places = List<(Size, Size, Size)>()
  for Held { row, cell } in values {
    for at in 0..cell.symbols.size {
      if cell.symbols[at..].first_items(run.size) != run { continue }
      (start, end) = (cell.offset(at), cell.offset(at + run.size))
      if start < end { places.push((row, start, end)) }
    }
  }

  (row, start, end) = places[0]
  ColumnFragment { row, start, end, count: places.size, weight }
}

fn PlainModel.telling(
  self,
  values: [Held],
  verdict: ColumnVerdict,
  ranking: [ColumnCandidate],
) -> List<ColumnFragment> {
  if verdict is :too_short | :mixed or ranking.is_empty() { return [] }

  reach = @entries[ranking[0].label].reach
  var weights = Map<List<Symbol>, Int>()
  for value in values {
    // Each part of the cell gives its weight to the first run of symbols that spans it.
    var runs = Map<(Size, Size), List<Symbol>>()
    for at in 0..value.cell.symbols.size {
      run = value.cell.symbols[..at + 1].last_items(reach)
      (start, end) = (value.cell.offset(at + 1 - run.size), value.cell.offset(at + 1))
      if start == end { continue }

      if not runs.has((start, end)) { runs[(start, end)] = copy run }
      weights.get_or_insert(runs[(start, end)], 0) += @weight(value.cell, at, verdict, ranking)
    }
  }

  copy weights
    .map((run, weight) => plain_fragment(run, weight, values))
    .filter(fragment => fragment.weight > 0)
    .sorted_by(fragment => (-fragment.weight, fragment.row, fragment.end, fragment.start))
    .first_items(@classifier.settings.max_fragments)
}

fn PlainModel.judgment(self, texts: [Text]) -> ColumnJudgment {
  values = plain_values(texts)
  ranking = @ranking(values)
  rows = texts.map(text => Row {
    verdict: @classifier.identify(Sequence.of_text(text)).verdict,
    standing: @standing(text, ranking),
  })

  others = values.filter(value => rows[value.row].standing != :odd)
  verdict = @verdict(values, others, ranking)
  telling = @telling(if verdict is :known(_) { others } else { values }, verdict, ranking)
  ColumnJudgment { verdict, ranking, rows, telling }
}

// The last two are twins, so they tie on everything.
const samples: List<(Text, Text)> = [
  ("ab", "abab abba baba ab aab bab abab baab"),
  ("cd", "cdcd dcdc cddc cd ccd dcd cdcd dccd a"),
  ("ef", "efe fef effe ef fe efef b"),
  ("twin", "efe fef effe ef fe efef b"),
]

// Words of each profile, of several and of none. Cells are made of up to two.
const words: List<Text> = [
  "", " ", "abab", "ab", "Baba ", "abba baba", "cdcd", "dc", "cddc dcd", "efef", "aaaa", "x",
  "zyxzy",
]

type Word = Int where 0 <= it < 13
type Cells = List<(Word, Word)> where it.size <= 8

fn model_of(profile_count: Int, order: Int, settings: Settings) -> PlainModel {
  profiles = Map.of(
    samples[..profile_count],
    ((label, text)) => (label, Profile.of([Sequence.of_text(text)], order)),
  )

  PlainModel.new(profiles, settings)
}

fn expect_plain_judgment(model: PlainModel, texts: [Text]) {
  expect (texts, model.classifier.judge_column(texts.map(text => Sequence.of_text(text))))
    == (texts, model.judgment(texts))
}

test "a column is judged as the plain model judges it" (cells: Cells) {
  settings = each(
    Settings {},
    Settings { margin: 0, allowed_share: 50, max_fragments: 999 },
    Settings { margin: 3000, allowed_share: 0, min_length: 1, max_fragments: 999 },
    Settings { allowed_share: 100, min_length: 12, tolerance: 3.0 },
  )

  model = model_of(each(0, 1, 2, 4), each(1, 4), settings)
  expect_plain_judgment(model, cells.map(((first, second)) => words[first] + words[second]))
}

test "so is a column beside a profile that's mostly non-Latin letters" (cells: Cells) {
  settings = each(
    Settings {},
    Settings { margin: 999_000, allowed_share: 100 },
    Settings { tolerance: 16.0 },
  )

  profiles = Map.of(
    samples[..each(0, 1)] + [("zh", "жшжш шжжш жш ef шжш жшжж cdcd dc шж")],
    ((label, text)) => (label, Profile.of([Sequence.of_text(text)])),
  )

  texts =
    cells.map(((first, second)) => words[first].replace("a", "ж").replace("b", "ш") + words[second])
  expect_plain_judgment(PlainModel.new(profiles, settings), texts)
}

test "so is each column of three words, and among those are all four verdicts" {
  model = model_of(3, 4, Settings { margin: 5000, allowed_share: each(25, 34), max_fragments: 999 })
  var verdicts = Set<ColumnVerdict>()
  for first in 0..words.size {
    for second in 0..first {
      for third in 0..second {
        texts = [words[second], words[first], words[third]]
        expect_plain_judgment(model, texts)
        verdicts.add(model.judgment(texts).verdict)
      }
    }
  }

  expect verdicts.has_all(Set.of([:known("ab"), :known("cd"), :too_short, :mixed, :unfamiliar]))
}

test "so is each mix of three known kinds, an unfamiliar one and one that's too short" {
  model = model_of(3, 4, Settings { allowed_share: each(0, 25, 40) })
  kinds = ["abba baba", "cddc dcd", "efe fef", "zyxzy", "ab"]
  for code in 0..4.pow(kinds.size) {
    // The spaces make up to three different values of each kind.
    var texts = List<Text>()
    for at, kind in kinds {
      for spaces in 0..code / 4.pow(at) % 4 { texts.push(kind + " ".repeat(spaces)) }
    }

    expect_plain_judgment(model, texts)
  }
}

fn entries() -> List<Entry> {
  profile = Profile.of([Sequence.of_bytes("abc")])
  ["leader", "other"].map(label => entry_of(label, profile, 1.0))
}

// The slack of both entries' limits on rarity.
const slack = 1500

// The standing of a value that costs the other entry `saving` less than it costs the leader, and
// is `overrun` past the leader's limit on rarity.
fn standing(verdict: Verdict, saving: Int, overrun: Int, margin: Margin) -> RowStanding {
  excess = Excess { misplacement: 0, rarity: slack + overrun }
  value = Value {
    length: 5,
    verdict,
    vote: if saving > 0 { 1 } else { 0 },
    scores: [9000, 9000 - saving].map(cost => Score {
      cost,
      excess,
      knows_any: true,
      is_barred: false,
    }),
  }

  standing_of(value, 0, entries(), margin)
}

test standing {
  :known("leader"), 0, 0, 0     => :fits
  :known("other"), 100, 0, 100  => :odd
  :known("other"), 99, 0, 100   => :doubtful
  :known("other"), 99, 100, 100 => :odd
  :unfamiliar, 5000, 0, 100     => :doubtful
  :too_short, 5000, 0, 100      => :doubtful
  :unfamiliar, 0, 100, 100      => :odd
  :too_short, 0, 100, 100       => :odd
  :too_short, 0, 99, 100        => :doubtful
  :too_short, 0, 1, 0           => :odd
  :too_short, 0, 0, 0           => :doubtful
}

test is_over_share {
  1, 4, 25    => false
  1, 4, 24    => true
  26, 103, 25 => true
  0, 9, 0     => false
  1, 999, 0   => true
  9, 9, 100   => false
}
