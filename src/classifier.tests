// Compares judge_column with a plain model, which asks `identify` about each cell.

import ./column { ColumnCandidate, ColumnFragment, ColumnVerdict, Row, RowStanding }
import ./sequence { Symbol }

// A value, by its first row.
data Held { row: Size, cell: Sequence }

fn plain_values(texts: [Text]) -> List<Held> {
  var values = List<Held>()
  for row, text in texts {
    if not text.is_blank() and not texts[..row].has(text) {
      values.push(Held { row, cell: Sequence.of_text(text) })
    }
  }

  values
}

fn Classifier.entry(self, label: Str) -> Entry {
  @entries.first_where(entry => entry.label == label) else panic("each label has an entry")
}

fn Classifier.cost(self, cell: Sequence, label: Str) -> Int {
  @identify(cell).ranking.filter(candidate => candidate.label == label)[0].cost
}

fn Classifier.plain_ranking(self, values: [Held]) -> List<ColumnCandidate> {
  candidates = @labels().map(label => ColumnCandidate {
    label,
    votes: values.count(value => @identify(value.cell).ranking[0].label == label),
    cost: values.sum(value => @cost(value.cell, label)),
  })

  candidates.sorted_by(candidate => (-candidate.votes, candidate.cost, candidate.label[..]))
}

// Only one profile is mostly non-Latin, and the words have no other such letter than these.
fn Classifier.is_barred(self, cell: Sequence, leader: Entry) -> Bool {
  is_waived = @settings.tolerance == 16.0
  leader.label == "zh"
    and not is_waived
    and not "жш".chars.any(char => cell.symbols.has(Symbol(Int(char))))
}

fn Classifier.plain_standing(self, text: Str, ranking: [ColumnCandidate]) -> RowStanding {
  if text.is_blank() { return :blank }
  if ranking.is_empty() { return :doubtful }

  (cell, leader) = (Sequence.of_text(text), @entry(ranking[0].label))
  if @identify(cell).verdict is :known(label) {
    if label == leader.label { return :fits }
    if @cost(cell, label) + @settings.margin <= @cost(cell, leader.label) { return :odd }
  }

  if @is_barred(cell, leader) and @identify(cell).verdict != :too_short { return :odd }

  costs = leader.model.costs(cell.symbols)
  if leader.norm.fits(cell.symbols, costs) { return :doubtful }
  overrun = leader.norm.overrun(leader.norm.total_excess(cell.symbols, costs))
  if overrun >= @settings.margin { :odd } else { :doubtful }
}

fn length(values: [Held]) -> Int {
  values.sum(value => value.cell.symbols.count(symbol => symbol != ' '))
}

fn Classifier.plain_verdict(
  self,
  values: [Held],
  others: [Held],
  ranking: [ColumnCandidate],
) -> ColumnVerdict {
  if length(values) < @settings.min_length { return :too_short }
  if ranking.is_empty() { return :unfamiliar }

  leader = @entry(ranking[0].label)
  allowed = values.size * @settings.allowed_share / 100
  symbols = others.flat_map(value => copy value.cell.symbols)
  costs = others.flat_map(value => leader.model.costs(value.cell.symbols))
  if values.size - others.size <= allowed
      and length(others) >= @settings.min_length
      and leader.norm.fits(symbols, costs)
      and others.any(value => leader.norm.knows_any(value.cell, 0, value.cell.symbols.size))
      and not others.all(value => @is_barred(value.cell, leader)) {
    return :known(leader.label)
  }

  var given = Map<Text, Int>()
  for value in values {
    if @identify(value.cell).verdict is :known(label) { given.increment(label) }
  }

  if given.count((_, count) => count > allowed) >= 2 { return :mixed }

  commonest = given.keys().max_by(label => given[label]) else return :unfamiliar
  verdicts = values.map(value => @identify(value.cell).verdict)
  unfamiliar = verdicts.count(verdict => verdict is :unfamiliar)
  is_varied = verdicts.count(verdict => verdict is :known(label) and label != commonest) > allowed
  if is_varied and unfamiliar <= allowed { :mixed } else { :unfamiliar }
}

fn Classifier.plain_weight(
  self,
  cell: Sequence,
  at: Int,
  verdict: ColumnVerdict,
  ranking: [ColumnCandidate],
) -> Int {
  leader = @entry(ranking[0].label)
  cost = leader.model.costs(cell.symbols)[at]
  if verdict is :unfamiliar { return leader.norm.excess(cell.symbols[at], cost) }
  if ranking.size == 1 { return Int(leader.model.lone_cost(cell.symbols[at])) - cost }
  Int(@entry(ranking[1].label).model.costs(cell.symbols)[at]) - cost
}

// Looks for the run at each symbol of each value.
fn plain_fragment(run: [Symbol], weight: Int, values: [Held]) -> ColumnFragment {
  var places = List<(Size, Size, Size)>()
  for Held { row, cell } in values {
    for at in 0..cell.symbols.size {
      if cell.symbols[at..].first_items(run.size) != run { continue }
      (start, end) = (cell.offset(at), cell.offset(at + run.size))
      if start < end { places.push((row, start, end)) }
    }
  }

  (row, start, end) = places[0]
  ColumnFragment { row, start, end, count: places.size, weight }
}

fn Classifier.plain_telling(
  self,
  values: [Held],
  verdict: ColumnVerdict,
  ranking: [ColumnCandidate],
) -> List<ColumnFragment> {
  if verdict is :too_short | :mixed or ranking.is_empty() { return [] }

  reach = @entry(ranking[0].label).reach
  var weights = Map<List<Symbol>, Int>()
  for value in values {
    // Each part of the cell gives its weight to the first run of symbols that spans it.
    var runs = Map<(Size, Size), List<Symbol>>()
    for at in 0..value.cell.symbols.size {
      run = value.cell.symbols[..at + 1].last_items(reach)
      (start, end) = (value.cell.offset(at + 1 - run.size), value.cell.offset(at + 1))
      if start == end { continue }

      if not runs.has((start, end)) { runs[(start, end)] = copy run }
      weights.get_or_insert(runs[(start, end)], 0) += @plain_weight(
        value.cell, at, verdict, ranking,
      )
    }
  }

  copy weights
    .map((run, weight) => plain_fragment(run, weight, values))
    .filter(fragment => fragment.weight > 0)
    .sorted_by(fragment => (-fragment.weight, fragment.row, fragment.end, fragment.start))
    .first_items(@settings.max_fragments)
}

fn Classifier.plain_judgment(self, texts: [Text]) -> ColumnJudgment {
  values = plain_values(texts)
  ranking = @plain_ranking(values)
  rows = texts.map(text => Row {
    verdict: @identify(Sequence.of_text(text)).verdict,
    standing: @plain_standing(text, ranking),
  })

  others = values.filter(value => rows[value.row].standing != :odd)
  verdict = @plain_verdict(values, others, ranking)
  telling = @plain_telling(if verdict is :known(_) { others } else { values }, verdict, ranking)
  ColumnJudgment { verdict, ranking, rows, telling }
}

// The last two are twins, so they tie on everything.
const samples: List<(Text, Text)> = [
  ("ab", "abab abba baba ab aab bab abab baab"),
  ("cd", "cdcd dcdc cddc cd ccd dcd cdcd dccd a"),
  ("ef", "efe fef effe ef fe efef b"),
  ("twin", "efe fef effe ef fe efef b"),
]

// Words of each profile, of several and of none. Cells are made of up to two.
const words: List<Text> = [
  "", " ", "abab", "ab", "Baba ", "abba baba", "cdcd", "dc", "cddc dcd", "efef", "aaaa", "x",
  "zyxzy",
]

type Word = Int where 0 <= it < 13
type Cells = List<(Word, Word)> where it.size <= 8

fn classifier_of(profile_count: Int, order: Int, settings: Settings) -> Classifier {
  profiles = Map.of(
    samples[..profile_count],
    ((label, text)) => (label, Profile.of([Sequence.of_text(text)], order)),
  )

  Classifier.new(profiles, settings)
}

fn expect_plain_judgment(classifier: Classifier, texts: [Text]) {
  expect (texts, classifier.judge_column(texts.map(text => Sequence.of_text(text))))
    == (texts, classifier.plain_judgment(texts))
}

test "a column is judged as the plain model judges it" (cells: Cells) {
  settings = each(
    Settings {},
    Settings { margin: 0, allowed_share: 50, max_fragments: 999 },
    Settings { margin: 3000, allowed_share: 0, min_length: 1, max_fragments: 999 },
    Settings { allowed_share: 100, min_length: 12, tolerance: 3.0 },
  )

  classifier = classifier_of(each(0, 1, 2, 4), each(1, 4), settings)
  expect_plain_judgment(classifier, cells.map(((first, second)) => words[first] + words[second]))
}

test "so is a column beside a profile that's mostly non-Latin letters" (cells: Cells) {
  settings = each(
    Settings {},
    Settings { margin: 999_000, allowed_share: 100 },
    Settings { tolerance: 16.0 },
  )

  profiles = Map.of(
    samples[..each(0, 1)] + [("zh", "жшжш шжжш жш ef шжш жшжж cdcd dc шж")],
    ((label, text)) => (label, Profile.of([Sequence.of_text(text)])),
  )

  texts =
    cells.map(((first, second)) => words[first].replace("a", "ж").replace("b", "ш") + words[second])
  expect_plain_judgment(Classifier.new(profiles, settings), texts)
}

test "so is each column of three words, and among those are all four verdicts" {
  classifier =
    classifier_of(3, 4, Settings { margin: 5000, allowed_share: each(25, 34), max_fragments: 999 })
  var verdicts = Set<ColumnVerdict>()
  for first in 0..words.size {
    for second in 0..first {
      for third in 0..second {
        texts = [words[second], words[first], words[third]]
        expect_plain_judgment(classifier, texts)
        verdicts.add(classifier.plain_judgment(texts).verdict)
      }
    }
  }

  expect verdicts.has_all(Set.of([:known("ab"), :known("cd"), :too_short, :mixed, :unfamiliar]))
}

test "so is each mix of three known kinds, an unfamiliar one and one that's too short" {
  classifier = classifier_of(3, 4, Settings { allowed_share: each(0, 25, 40) })
  kinds = ["abba baba", "cddc dcd", "efe fef", "zyxzy", "ab"]
  for code in 0..4.pow(kinds.size) {
    // The spaces make up to three different values of each kind.
    var texts = List<Text>()
    for at, kind in kinds {
      for spaces in 0..code / 4.pow(at) % 4 { texts.push(kind + " ".repeat(spaces)) }
    }

    expect_plain_judgment(classifier, texts)
  }
}
