# profilefit

This package tells which language, format or style a text is in. You give it labeled samples, and it
learns a *profile* for each label by counting their short fragments. An import tool can then ask
whether a field holds French, German, part numbers or something that it has never seen.

It can also divide mixed input into stretches, say which rows of a column don't belong, and show the
fragments that gave each answer away. Input that is too short, or like none of the samples, is
reported as unknown. Besides text, it takes bytes, or anything else that you can number.

## Getting started

Add the package to your project with `stet add PATH/TO/THIS/FOLDER local/profilefit`. Save this
program as src/main.stet, and run it with `stet run src/main.stet`. It learns two profiles,
identifies three fields, and divides a mixed one.

```stet
import local/profilefit { Classifier, Sequence }

fn main() {
  profiles = profilefit.train([
    ("french", Sequence.of_text("Nous avons bien reçu votre commande, et nous vous remercions.")),
    ("french", Sequence.of_text("Le colis sera livré dans les trois jours, avec la facture.")),
    ("german", Sequence.of_text("Wir haben Ihre Bestellung erhalten und danken Ihnen dafür.")),
    ("german", Sequence.of_text("Das Paket wird in drei Tagen mit der Rechnung geliefert.")),
  ])

  classifier = Classifier.new(profiles)

  for field in ["Nous avons votre colis", "Спасибо за заказ", "ja"] {
    match classifier.identify(Sequence.of_text(field)).verdict {
      :known(label) => Console.print(label)
      :too_short | :unfamiliar => Console.print("unknown")
    }
  }

  mixed = "Nous avons livré votre commande. Wir haben die Rechnung erhalten."
  for stretch in classifier.divide(Sequence.of_text(mixed)) {
    Console.print("{stretch.verdict.label() else "unknown"}: {mixed[stretch.start..stretch.end]}")
  }
}
```

```text
french
unknown
unknown
french: Nous avons livré votre commande. 
german: Wir haben die Rechnung erhalten.
```

Make the `Classifier` once and keep it. Real profiles need more samples than these, such as 50 lines
or more for a language, so read "Limits" before you rely on an answer.

demo/main.stet is a larger example, with part numbers and telling fragments. In this folder, build
it with `stet build demo/main.stet -o tmp/demo`, and try `tmp/demo "Guten Morgen" KT-4471`.

## What's proved, and what's only tested

Nothing proves that a label is the right one. What's proved is that every call that returns keeps
these rules, whose terms are explained under "The finer rules":

- **Profiles.** A profile's counts are exactly those of its different samples. Merging two gives
  exactly the profile of training on both sets.
- **Verdicts.** The ranking has every profile once, cheapest first. `identify` gives the first one's
  label exactly when the input is long enough and passes that profile's test of fit. At a
  `tolerance` up to 2.5, a mostly non-Latin profile labels no text or stretch without such a letter.
- **Stretches.** They cover the input with no gap or overlap, and each cut saves its penalty on some
  symbols on each side of it. A stretch only has the label of its cheapest profile, and only if all
  of it is long enough and passes the test of fit. If the only stretch has a label, `identify` gives
  the same one. Joining short stretches only removes cuts, and takes away or changes no label.
- **Telling fragments.** Each is a part of the input, with its true count and first place, and the
  heaviest comes first. In `identify` and `divide`, the weights follow from the costs and limits,
  and no fragment is left out for a lighter one.
- **Columns.** Reordering rows, repeating cells or adding blank ones changes neither the verdict,
  nor the ranking, nor any cell's standing. A column only gets its leader's label, and never with
  more than `allowed_share` of its values odd. Each row has the verdict that its cell gets alone,
  and a column of one value has that value's verdict.

Other things are only tested. The tests compare these with slow, plain models:

- which samples are the same, and each profile's costs, limits and known symbols, which the proofs
  take as given
- how pieces are joined into stretches, since the proofs alone would let mixed input come back as
  one stretch that's unknown, or whose label fits it as a whole
- the order of fragments that tie, and that none is listed twice
- a column's votes, costs and choice of fragments, which rows are odd rather than doubtful, and
  which verdict a column of several values gets, including by the rule on non-Latin letters

Examples and generated text are the only check on how text becomes symbols, on which letters and
profiles are non-Latin, and on whether the limits tell real languages and formats apart.

## Limits

**Samples**

- Near copies all count, and make a profile so strict that it can refuse even its own samples. With
  300 copies of one sentence that differ in an order number, 29 of the demo's 30 French samples are
  unfamiliar. So thin out near copies before you train on a column.
- A profile of a few different values is lenient. One of "shipped", "pending", "cancelled" and
  "returned" also takes "sending", and with no rival even "giraffe". If a field has a fixed list of
  values, look them up in that list instead.
- It takes many samples to notice a close relative of a known language. With the demo's samples, a
  column of Dutch is called German.
- Numbered words need more samples than letters do. With 50 lines for each language, most new lines
  were unknown, and with 3,000 a tenth were.
- **A profile keeps a copy of its samples,** so if they're private, so is the profile. A `Sequence`
  keeps its text too. A `Classifier` keeps no samples, though it does hold their fragments.
- Profiles have no file format. Learn them when your program starts, or in a `const`.

**Labels**

- Short fragments can't show what's missing. Bare numbers, dates, phone numbers and prices can all
  pass for part numbers, so give each kind that can occur its own profile.
- A profile with a large alphabet is lenient. If its samples have Latin words, it may take Latin
  text that has even one non-Latin letter, so a Latin passage may be part of a Chinese stretch. If
  such letters are half of the profile or less, it may take any Latin text.
- A language with two scripts, such as Serbian, needs a profile for each.

**Stretches**

- One short number or foreign word can make half a sentence an unfamiliar stretch, and a high
  `min_length` can make all of it one, though `identify` gives the sentence a label.
- The demo's French samples have no digits, so "La commande 4471 est prête." is three stretches. If
  your sentences have numbers, give samples that do too.
- One short sentence beside an unfamiliar passage may be taken as part of it, and more samples don't
  cure that. Between two Finnish passages, 15 to 20% of French lines were unknown, against 5 to 7%
  alone. A cut may also be a word or two out.

**Columns**

- A column can get a label though every row is doubtful. With the demo's samples, a column of the
  codes FR, DE, ES, IT, NL, BE, AT and CH is called German.
- Repeats count once, so a column's label can be wrong for most of its rows. Look at the rows'
  standings as well as the verdict.
- A near miss in a format may be only doubtful, as "KT-44" is among the demo's part numbers, or may
  even fit, as "KT4471" does. Many near misses make a column unfamiliar though no row is odd.

**Time**

- A high order is slow to set up. For 200 KB of DNA, `Classifier.new` took under 1 ms at order 4,
  2 s at 12, and 15 s at 31.
- `divide` isn't linear when `min_length` is huge. On 2 MB, it took 0.4 s at 100,000, 4 s at a
  million, and over 10 s at more than the input's size.

## Calls and settings

| Call | What it does |
|-|-|
| `Sequence.of_text(text)` | Reads text with no regard to case, or to which digit or apostrophe is which, and skips six invisible characters. Positions in results are byte offsets. |
| `Sequence.of_exact_text(text)` | Does the same, but keeps case, digits, apostrophes and those six. |
| `Sequence.of_bytes(bytes)`, `Sequence.of_symbols(numbers)` | Read anything else, such as numbered words or notes. Positions are indexes. |
| `train(samples, order)` | Makes a Map from each label to its `Profile`. The order is the size of the longest fragment that's counted, 4 by default. |
| `Profile.of(samples, order)`, `profile.learn(sample)` | Make or add to one profile. `count(symbols)` and `counts` show what it holds. |
| `profile.merged(other)` | Returns the profile of both sets of samples, which may overlap. It fails if their orders differ. |
| `Classifier.new(profiles, settings)` | Smooths the profiles. It fails if one has learned nothing, as when all its samples were blank. |
| `classifier.identify(input)` | Returns a `verdict`, the `ranking` of every profile, and the `telling` fragments. |
| `classifier.divide(input)` | Returns stretches, each with a `start`, an `end`, a `verdict` and `telling` fragments. |
| `classifier.judge_column(cells)` | Returns a column's `verdict`, `ranking` and `telling` fragments, and a verdict and a `standing` for each of its `rows`. |

| Field of `Settings` | Default | What it sets |
|-|-|-|
| `min_length` | 5 | Input or a stretch with fewer symbols is too short. A text's white space doesn't count. |
| `tolerance` | 0.35 | How much odder than a profile's own samples input may be, from 0 to 16. Raise it if your own kinds are called unfamiliar, and lower it if strangers get a label. |
| `switch_penalty` | 16,000 | What a switch has to save. In text it's doubled unless the switch comes just after white space. |
| `max_fragments` | 5 | How many telling fragments a result may have. |
| `margin` | 12,000 | How clearly a cell has to differ from its column to be odd. It's 0 or more. |
| `allowed_share` | 25 | The percentage of a column's values that may be odd, from 0 to 100. |

`Settings` may gain new fields that have defaults. So if you take one apart by a pattern, end the
pattern with `..`.

## The finer rules

### Samples and symbols

A *symbol* is a character of a text, a byte, or one of your numbers. Read the samples and the input
with the same kind of `Sequence`.

A profile learns each different sample once. Two samples are the same if they were read in the same
way from exactly the same text, bytes or symbols. So "Merci" and "merci" are two, and so are
"KT-4471" and "KT-1234", or two texts that differ in their apostrophes.

`of_text` reads U+2018, U+2019 and U+02BC as `'`. It reads a text exactly as if it had no byte order
mark (U+FEFF), soft hyphen (U+00AD), zero-width space (U+200B), direction mark (U+200E, U+200F) or
word joiner (U+2060), but it keeps the joiners U+200C and U+200D. Positions are still those of the
text as you gave it. A skipped character is in the stretch of the character before it, or in the
first stretch if it begins the text.

### The test of fit

A *cost* says how much input surprises a profile. Costs, weights and penalties are in thousandths of
a bit, so a profile that costs 1,000 less than another finds the input twice as likely.

The ranking is by cost, and a tie goes to the label that sorts first. Only the first profile can
give its label, and only if the input is long enough and passes its *test of fit*. Stretches and
columns take the same test:

1. The input is within the profile's two limits, on how strangely its symbols are ordered and on how
   rare they are.
2. The profile has seen one of its symbols that isn't white space.
3. It isn't *barred*. Text with no non-Latin letter is barred if such letters are more than half of
   the symbols that the profile has counted, white space aside. So a Chinese profile doesn't take
   Spanish, though its samples have some Latin words.

A *non-Latin letter* is a letter from U+0370 up, outside U+1E00 to U+1EFF, with any marks on it.
Barring changes no cost or ranking, and doesn't apply to bytes or numbered symbols. The last two
parts of the test are waived once `tolerance` allows any symbol, which takes at least 3.

### Stretches

`divide` cuts the input into *pieces*, first where the best profile changes, and then where that
profile starts or stops finding the material odd. It judges each piece, and joins those that touch
if they have the same label, or are both unknown.

A stretch that's too short is then joined to its neighbors if both have the same label, so the
number needn't break up "Nous avons reçu votre commande 4471 et la facture est dans le colis."
Stretches that are linked in this way are a *chain*, which only becomes one stretch if it gets the
label as a whole. If it doesn't, it's joined from the left wherever three stretches do, and the rest
keep their verdicts. A short stretch stays apart at either end of the input, or between different
labels.

The end of a text, with any white space just before it, is judged with the last stretch, even if
that costs the stretch its label. So a code that's cut off there is judged as one, with or without a
line break after it.

### Telling fragments

Each symbol ends one possible fragment: the longest that the profile could have counted, cut off at
the start of the input, stretch or cell. A fragment's `weight` is that of its last symbol, added up
over the places where it's that symbol's fragment. Its `count` is of all the places where its
symbols occur, and it's listed at the first of them.

For a label, a symbol weighs what the profile saves on it over the runner-up. A lone profile is
compared with what it would charge for the symbol with nothing before it. For unfamiliar input, a
symbol weighs as much as the cheapest profile finds it odd.

### Columns

This program says what a column holds, and which of its rows don't belong.

```stet
import local/profilefit { Classifier, Sequence }

fn main() {
  profiles = profilefit.train([
    ("french", Sequence.of_text("Nous avons bien reçu votre commande, et nous vous remercions.")),
    ("french", Sequence.of_text("Le colis sera livré dans les trois jours, avec la facture.")),
    ("german", Sequence.of_text("Wir haben Ihre Bestellung erhalten und danken Ihnen dafür.")),
    ("german", Sequence.of_text("Das Paket wird in drei Tagen mit der Rechnung geliefert.")),
  ])

  cells = ["votre colis", "la facture", "", "Wir haben die Rechnung", "oui", "la commande"]
  column = Classifier.new(profiles).judge_column(cells.map(cell => Sequence.of_text(cell)))

  match column.verdict {
    :known(label) => Console.print("The column is {label}.")
    :mixed => Console.print("The column is mixed.")
    :too_short | :unfamiliar => Console.print("The column is unknown.")
  }

  for at, row in column.rows {
    match row.standing {
      :odd => Console.print("Row {at} is odd: {row.verdict.label() else "unknown"}.")
      :doubtful => Console.print("Row {at} is doubtful.")
      :blank | :fits => {}
    }
  }
}
```

```text
The column is french.
Row 3 is odd: german.
Row 4 is doubtful.
```

A column's *values* are its different cells that aren't blank. Cells are the same just when they'd
be the same sample. Each value counts once, and no fragment runs from one into the next.

Each value votes for the first profile of its own ranking, even if it's too short. The column's
`ranking` gives each profile's `votes` and its `cost` for all the values, by most votes, then lowest
cost, then label. The first is the *leader*.

Rows are numbered from 0. Whatever the column's verdict, each has the `verdict` that its cell gets
alone, and a `standing`:

| Standing | The cell |
|-|-|
| `:blank` | is blank. |
| `:fits` | gets the leader's label alone. |
| `:odd` | gets another label alone, which costs at least `margin` less than the leader does. Or it's over the leader's limit on order or on rarity by at least `margin`, as even one that's too short can be. Or it's long enough, and is barred from the leader's label for having no non-Latin letter. |
| `:doubtful` | is none of those. |

The column's verdict is the first of these that applies:

| Verdict | When |
|-|-|
| `:too_short` | The values together have fewer symbols than `min_length`. |
| `:known(label)` | No more than `allowed_share` of the values are odd, and the others together are long enough and pass the leader's test of fit, as one input. The label is the leader's. |
| `:mixed` | Two labels are each given to more than `allowed_share` of the values, judged alone. Or more than that share have a label other than the commonest one, and no more than that share are unfamiliar. |
| `:unfamiliar` | Otherwise. |

A label's `telling` fragments come from the values that aren't odd, and favor the leader over the
second in the ranking. An unfamiliar column's come from all the values, and are those strangest to
the leader. Other columns have none. Each has the `row` where it first occurs, its `start` and `end`
in that cell, and its `count` and `weight` over those values.

## Accuracy

These are from translated program messages of about a line each, with profiles of French, German,
English, Russian, Japanese and Hindi. The defaults were chosen on messages from the same source.

| Samples for each profile | Those six: right | unknown | wrong | Unknown, with no profile: Finnish | Korean | Dutch |
|-|-|-|-|-|-|-|
| 50 lines | 87 to 97% | 1 to 12% | up to 4% | 96% | 99% | 60% |
| 600 lines | 87 to 94% | 5 to 13% | under 1% | 99% | 99% | 97% |

The table was measured without the rule on non-Latin letters, which only turns labels into unknown.

## Speed and memory

At ordinary settings, time grows in step with the input and with the number of profiles. With two
profiles, 20 MB took 1.6 s to learn, 2 s to identify and 3 s to divide, in 1 GB of memory. With
three, a column of a million different short cells took 2 to 3 s, in 0.9 GB. With 20, a million
cells of three words took 30 to 40 s.

Each profile holds 4 bytes for each symbol of an input, and 32 for each value of a column. Its copy
of its samples takes about 5 bytes for each character.

Merging two profiles of 10 MB of samples took 0.1 s, but samples that they share take as long as
learning them did. To merge many, write `all = all.merged(next)`, which doesn't copy `all`.
