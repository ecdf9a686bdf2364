# profilefit

Tells which language, format or style a text or another sequence is in, from profiles that it
learns from your samples. It divides mixed input into stretches, shows the fragments that gave each
away, and says "unknown" for input that is too short or like none of the samples. It also says
what a whole column holds, and which of its rows don't belong.

Add it to a project with `stet add PATH/TO/THIS/FOLDER local/profilefit`, and then:

```stet
import local/profilefit { Classifier, Sequence }

fn main() {
  profiles = profilefit.train([
    ("french", Sequence.of_text("Nous avons bien reçu votre commande, et nous vous remercions.")),
    ("french", Sequence.of_text("Le colis sera livré dans les trois jours, avec la facture.")),
    ("german", Sequence.of_text("Wir haben Ihre Bestellung erhalten und danken Ihnen dafür.")),
    ("german", Sequence.of_text("Das Paket wird in drei Tagen mit der Rechnung geliefert.")),
  ])

  classifier = Classifier.new(profiles)

  for field in ["Nous avons votre colis", "Спасибо за заказ", "ja"] {
    match classifier.identify(Sequence.of_text(field)).verdict {
      :known(label) => Console.print(label)
      :too_short | :unfamiliar => Console.print("unknown")
    }
  }

  mixed = "Nous avons livré votre commande. Wir haben die Rechnung erhalten."
  for stretch in classifier.divide(Sequence.of_text(mixed)) {
    Console.print("{stretch.verdict.label() else "unknown"}: {mixed[stretch.start..stretch.end]}")
  }
}
```

```text
french
unknown
unknown
french: Nous avons livré votre commande. 
german: Wir haben die Rechnung erhalten.
```

Real profiles need more samples than that: see "How well it does". demo/main.stet is a larger
example, with part numbers and telling fragments. Build it with `stet build demo/main.stet -o
tmp/demo`, and try `tmp/demo "Guten Morgen" KT-4471`.

## Calls

| Call | What it does |
|-|-|
| `Sequence.of_text(text)` | Reads text with no regard to case, or to which digit or apostrophe is which, and skips six invisible characters. Positions in results are byte offsets. |
| `Sequence.of_exact_text(text)` | The same, but keeps case, digits, apostrophes and those six. |
| `Sequence.of_bytes(bytes)`, `Sequence.of_symbols(numbers)` | Read anything else, such as numbered words or notes. Positions are indexes. |
| `train(samples, order)` | Makes a Map from each label to its `Profile`. The order is the size of the longest fragment that's counted, 4 by default. |
| `Profile.of(samples, order)`, `profile.learn(sample)` | Make or add to one profile. `count(symbols)` and `counts` show what it holds. |
| `profile.merged(other)` | Returns the profile of both sets of samples, which may overlap. It fails if their orders differ. |
| `Classifier.new(profiles, settings)` | Smooths the profiles. Make it once and keep it. It fails if a profile has learned nothing, as when all its samples were blank. |
| `classifier.identify(input)` | Returns a `verdict`, the `ranking` of every profile, and the `telling` fragments. |
| `classifier.divide(input)` | Returns stretches, each with a `start`, an `end`, a `verdict` and `telling` fragments. See "Short stretches". |
| `classifier.judge_column(cells)` | Returns a column's `verdict`, `ranking` and `telling` fragments, and a verdict and a `standing` for each of its `rows`. See "Columns". |

Read the samples and the input with the same kind of `Sequence`.

`of_text` reads a text exactly as if it had no byte order mark (U+FEFF), soft hyphen (U+00AD),
zero-width space (U+200B), direction mark (U+200E, U+200F) or word joiner (U+2060). Positions are
still those of the text as you gave it. Such a character is in the stretch of the character before
it, or in the first stretch if it begins the text. The joiners U+200C and U+200D are kept.

It also reads the curly apostrophes U+2018, U+2019 and U+02BC as `'`. As with case, texts that
differ in them are still different samples.

The end of a text, with any white space just before it, belongs to the last stretch, which is judged
with it, even if that costs the stretch its label. So a code that's cut off there is judged as one,
with or without a line break after it.

A profile learns each different sample once, so you can give it a column just as it is. Two samples
are the same if they were read in the same way from exactly the same text, bytes or symbols. "Merci"
and "merci" are two samples, and so are "KT-4471" and "KT-1234". Near copies, such as one sentence
with different order numbers, therefore all count, and still make a profile stricter: it calls more
new material of its own kind unfamiliar.

**A profile keeps a copy of its samples,** so if they're private, so is the profile. A `Sequence`
keeps a copy of its text too. A `Classifier` keeps no samples, though it does hold their fragments.

Costs, weights and penalties are in thousandths of a bit: a profile that costs 1,000 less than
another finds the input twice as likely. A label's fragments are those that most favored it over the
runner-up, and unfamiliar input's are those that were strangest. A fragment's `count` is the number
of places where its symbols occur in the input or the stretch, and it's listed at the first of them.

| Field of `Settings` | Default | What it sets |
|-|-|-|
| `min_length` | 5 | Input or a stretch with fewer symbols is too short. A text's white space doesn't count. |
| `tolerance` | 0.35 | How much odder than a profile's own samples input may be, from 0 to 16. Raise it if your own kinds are called unfamiliar, and lower it if strangers get a label. |
| `switch_penalty` | 16,000 | What a switch has to save. In text it's doubled unless the switch comes just after white space. |
| `max_fragments` | 5 | How many telling fragments a result may have. |
| `margin` | 12,000 | How clearly a cell has to differ from its column to be odd. It's 0 or more. |
| `allowed_share` | 25 | The percentage of a column's values that may be odd, from 0 to 100. |

`Settings` may gain new fields that have defaults. So if you take one apart by a pattern, end the
pattern with `..`.

## Non-Latin letters

A *non-Latin letter* is a letter from U+0370 up, outside U+1E00 to U+1EFF, with any marks on it. If
such letters are more than half of the symbols that a profile has counted, white space aside, then
text without any is *barred* from its label. So a Chinese profile doesn't take Spanish, though its
samples have some Latin words.

This goes for ordinary and exact text, in whole inputs, stretches and columns. It changes no cost
and no ranking, and doesn't apply to bytes or numbered symbols. It has two limits:

- One such letter is enough, so a Latin passage may still be part of a Chinese stretch.
- A language with two scripts, such as Serbian, needs a profile for each.

## Short stretches

A stretch that's too short is joined to its neighbors when both have the same label, so the number
doesn't break up "Nous avons reçu votre commande 4471 et la facture est dans le colis." Where
several follow one another, the whole chain becomes one stretch, and its telling fragments are chosen
over all of it. This goes for every kind of sequence, and "too short" follows `min_length`.

**Like any stretch, the joined one has to get its label as a whole,** short parts included: that
profile has to find it cheapest, and it has to pass the test of fit. If a chain doesn't, it's joined
from the left wherever three stretches do. The rest stay apart, and keep their labels. The demo's
French samples have no digits, so with them "La commande 4471 est prête." is unfamiliar as a whole,
and is still three stretches. If your input has numbers in its sentences, give samples that do too.

A short stretch at the start or end of the input, or between two different labels, is never joined.
Nor is an unfamiliar stretch, or one with a label of its own.

## Columns

```stet
import local/profilefit { Classifier, Sequence }

fn main() {
  profiles = profilefit.train([
    ("french", Sequence.of_text("Nous avons bien reçu votre commande, et nous vous remercions.")),
    ("french", Sequence.of_text("Le colis sera livré dans les trois jours, avec la facture.")),
    ("german", Sequence.of_text("Wir haben Ihre Bestellung erhalten und danken Ihnen dafür.")),
    ("german", Sequence.of_text("Das Paket wird in drei Tagen mit der Rechnung geliefert.")),
  ])

  cells = ["votre colis", "la facture", "", "Wir haben die Rechnung", "oui", "la commande"]
  column = Classifier.new(profiles).judge_column(cells.map(cell => Sequence.of_text(cell)))

  match column.verdict {
    :known(label) => Console.print("The column is {label}.")
    :mixed => Console.print("The column is mixed.")
    :too_short | :unfamiliar => Console.print("The column is unknown.")
  }

  for at, row in column.rows {
    match row.standing {
      :odd => Console.print("Row {at} is odd: {row.verdict.label() else "unknown"}.")
      :doubtful => Console.print("Row {at} is doubtful.")
      :blank | :fits => {}
    }
  }
}
```

```text
The column is french.
Row 3 is odd: german.
Row 4 is doubtful.
```

A column's *values* are its different cells that aren't blank. Cells are the same just when they'd
be the same sample. Each value counts once, and no fragment runs from one into the next.

Each value votes for the first profile of its own ranking, even if it's too short. The column's
`ranking` gives each profile's `votes` and its `cost` for all the values, by most votes, then lowest
cost, then label. The first is the *leader*.

Rows are numbered from 0. Whatever the column's verdict, each has the `verdict` that its cell gets
alone, and a `standing`:

| Standing | The cell |
|-|-|
| `:blank` | is blank. |
| `:fits` | gets the leader's label alone. |
| `:odd` | gets another label alone, which costs at least `margin` less than the leader does. Or it's over the leader's limit on order or on rarity by at least `margin`, as even one that's too short can be. Or it's long enough, and is barred from the leader's label for having no non-Latin letter. |
| `:doubtful` | is none of those. |

The column's verdict is the first of these that applies:

| Verdict | When |
|-|-|
| `:too_short` | The values together have fewer symbols than `min_length`. |
| `:known(label)` | No more than `allowed_share` of the values are odd, and the others together are long enough and pass the leader's test of fit, as one input. The label is the leader's. |
| `:mixed` | Two labels are each given to more than `allowed_share` of the values, judged alone. Or more than that share have a label other than the commonest one, and no more than that share are unfamiliar. |
| `:unfamiliar` | Otherwise. |

A label's `telling` fragments come from the values that aren't odd, and favor the leader over the
second in the ranking. An unfamiliar column's come from all the values, and are those strangest to
the leader. Other columns have none. Each has the `row` where it first occurs, its `start` and `end`
in that cell, and its `count` and `weight` over those values.

## How well it does

These are from translated program messages of about a line each, with profiles of French, German,
English, Russian, Japanese and Hindi. The defaults were chosen on messages from the same source.

| Samples for each profile | Those six: right | unknown | wrong | Unknown, with no profile: Finnish | Korean | Dutch |
|-|-|-|-|-|-|-|
| 50 lines | 87 to 97% | 1 to 12% | up to 4% | 96% | 99% | 60% |
| 600 lines | 87 to 94% | 5 to 13% | under 1% | 99% | 99% | 97% |

- The table leaves out the rule on non-Latin letters, which only turns labels into unknown. With it
  and 600 lines each of Japanese and Russian, Japanese took none of 300 Spanish lines, and 268 of
  300 Japanese ones.
- A close relative of a known language needs many samples to be noticed, as Dutch does here.
- Short fragments can't show what's missing. A bare number fits a profile of part numbers that are
  mostly digits, so if both can occur, give numbers a profile too.
- A profile of a few different values is lenient, however often they came. One of "shipped",
  "pending", "cancelled" and "returned" also takes "sending", and with no rival even "giraffe". If a
  field has a fixed list of values, look them up in that list instead.
- A profile with a large alphabet is lenient. If its samples have Latin words, it may take Latin
  text that has even one non-Latin letter, or any Latin text if such letters are half of it or less.
- One short sentence beside an unfamiliar passage may not save enough to pay for a switch, and is
  then part of the unknown stretch. More samples don't cure that: 15 to 20% of French lines between
  two Finnish passages were unknown, against 5 to 7% alone. A cut may also be a word or two out.
- Numbered words need more samples than letters do. With 50 lines for each language, most new lines
  were unknown, and with 3,000 a tenth were.
- Time grows in step with the input and with the number of profiles. With two profiles, 20 MB took
  1.6 s to learn, 2 s to identify and 3 s to divide, and the run peaked at 1 GB. Each further
  profile holds 4 bytes for each symbol of the input.
- Time stays in step with the input however many short stretches it has. With three profiles, 21 MB
  with 300,000 short numbers took 3 s to divide. With 600,000 more, too many for one stretch, 29 MB
  took 6 s, and the run peaked at 1.7 GB.
- With few samples, a close relative's column may get a label. With the demo's samples, a column of
  Dutch is called German.
- A near miss in a format may be only doubtful, as "KT-44" is among the demo's part numbers, or may
  even fit, as "KT4471" does. Many near misses make a column unfamiliar though no row is odd.
- A column takes about a fifth longer than identifying each of its cells does. With three profiles,
  a million different cells of 6 to 8 symbols took 2 to 3 s, and the run peaked at 0.9 GB. With 20
  profiles, a million of three words took 30 to 40 s. Each profile holds 32 bytes for each value.
- A profile's copy of its samples takes about 5 bytes for each character. Merging two profiles of
  10 MB of samples took 0.1 s, and those that they share take as long as learning them did. To merge
  many, write `all = all.merged(next)`, which doesn't copy `all`.

## What's proved

Input passes a profile's *test of fit* when it's within two limits, on how strangely its symbols are
ordered and on how rare they are, the profile has seen one of them that isn't white space, and it
isn't barred for having no non-Latin letter. Those last two parts are waived at a `tolerance` so
high that the limit on rarity allows any symbol.

### Profiles

- However a profile was made, a fragment's count is the times that it occurs in the profile's
  different samples, for each fragment no longer than the order.
- Learning adds just that sample, and changes nothing if it's blank or already there. `train` gives
  each label just its own samples.
- Merging two profiles of one order gives exactly the profile of training on both sets of samples,
  whether or not they overlap. Profiles with the same order and the same samples are equal.

### Verdicts

- The ranking has every profile once, in order of cost and then of label, and a label is that of
  the first. Each label's costs and limits are made from its own profile.
- Input or a stretch is called too short exactly when it has fewer symbols than `min_length`.
- `identify` gives any other input a label exactly when it passes the first profile's test of fit.
- At a `tolerance` up to 2.5, a profile that's mostly non-Latin letters gives its label to no text
  or stretch of text that has none. Telling which letters and profiles those are is only tested, and
  so is this rule for a column's own verdict.

### Stretches

`divide` cuts the input into *pieces*, first where the best profile changes, and then where that
profile starts or stops finding the material odd. It then joins some of the pieces into stretches.

- The stretches cover the input from start to end, with no gap, no overlap and no empty stretch. No
  two neighbors have the same label, or are both unknown.
- A stretch only has the label of the profile that finds it cheapest, and only if the whole stretch
  passes that profile's test of fit. A stretch of one piece always gets that label if it's long
  enough and passes.
- The last stretch is judged with the end of the text, and no cut is kept just before the white
  space there. If there's only one stretch and it has a label, `identify` gives the input that label.
- Stretches are only cut between pieces. Each of the two steps that make the pieces finds a cheapest
  division, where a cut costs `switch_penalty`. In text, that's doubled unless white space comes
  just before.
- Each cut saves at least its penalty, both on some symbols just before it and on some just after
  it. Those symbols needn't be whole stretches.
- Joining short stretches to their neighbors adds no cut, moves none, and takes away or changes no
  label. The only parts that gain a label are short stretches between two that have it.
- A chain of such stretches becomes one if it gets the label as a whole. A short stretch is only left
  between two with the same label if the three together wouldn't get it.

### Telling fragments

- Each is a part of its input, stretch or cell that isn't empty and has a positive weight, and the
  heaviest comes first.
- Each has the count and the first place that its symbols have in the input, the stretch or the
  values that it's chosen from.
- In `identify` and `divide`, each symbol ends one possible fragment: the longest that the profile
  could have counted, cut off at the start of the input or stretch. None of those with a positive
  weight is left out for a lighter one, or while there's room.
- There, a fragment's weight is that of its last symbol alone, added up over the places where it's
  that symbol's fragment. For a label, it's what the profile saves over the runner-up for that input
  or stretch. A lone profile is compared with what it would charge for the symbol with nothing
  before it. For unfamiliar input, it's how odd the cheapest profile finds the symbol.
- If a column has a label, none of its fragments is placed in an odd row. A column that's mixed or
  too short has none.

### Whole columns

- Two columns with the same values get the same verdict and ranking, and the same cell has the same
  standing in both. So reordering rows, repeating cells or adding blank ones changes none of those.
- A column's ranking has every profile once, in order of votes, cost and label. A column only gets
  the label of the first, and never with more than `allowed_share` of its values odd.
- A column of one value gets the verdict that the value gets alone.
- Each row has the verdict that `identify` gives its cell. It's blank exactly when the cell is, and
  fits exactly when that verdict is the leader's label.

### What isn't proved

The proofs are about calls that return. Indexes and sums are checked at run time where they aren't
proved.

Nothing proves that a label is the right one. The proofs take as given each symbol's cost, each
profile's limits, and which symbols it has seen.

Nor do they say that `divide` keeps a cut between two pieces. They'd allow mixed input to come back
as one unknown stretch, or under one label if it passes that profile's test of fit as a whole.

These are only tested against plain models:

- which samples count as the same, the smoothed costs, and how the limits follow from the samples
  and `tolerance`
- how pieces are joined into stretches, and which short stretches are joined first in a chain that
  doesn't get its label as a whole
- the fragments' order in a tie, and that none is listed twice
- a column's votes and costs, which rows are odd rather than doubtful, which verdict a column of
  several values gets, and which telling fragments it has, with their weights

These are only tested on examples and generated text:

- how text becomes symbols, apostrophes included, which of them count as white space, and that no
  cut parts a letter from its accent
- which symbols are non-Latin letters, and which profiles are mostly such letters
- that the six invisible characters change nothing but positions, and which stretch each is in
- that the limits tell real languages and formats apart
