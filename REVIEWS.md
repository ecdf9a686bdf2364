# Reviews

## 2027-01-07, at d904bbb

One small bug, in the telling fragments. I found no panic, and no verdict, ranking or stretch that
breaks a written rule. Examples use the demo's samples, `of_text` and the default settings, unless
they say otherwise.

### What I tried
- 30,000 generated texts under 300 mixes of orders, settings and 0 to 3 profiles. Each was compared
  with itself with invisible characters, with separate accents, and as a column of one value. I also
  shuffled columns, and merged overlapping profiles. Nothing differed.
- Translated program messages in 14 languages, as lines, documents and columns, with 10 to 600
  samples, and ten made-up formats as text, exact text and bytes.
- Empty and blank input, the largest symbol, the limits of the settings, 500 tied profiles, 2,000
  profiles, megabytes of accents, flags or spaces, and 100,000 merges from another package.

### Bug: a fragment at the very start of an input or a cell has the wrong count and first place
NOTES.md says that a fragment that occurs several times is listed once, at its first place, with a
count, and that a column's fragments are the same if their symbols are. README.md says that each has
the row where it first occurs, and its count over the values.

- **Input:** `judge_column` of "pour le colis", "la facture", "les prix" and "le client". The fourth
  telling fragment is the "l" that begins a word.
  **Right:** row 0, where "le" has it, with a count of 4.
  **Got:** row 1, from 0 to 1, with a count of 3.
- **Input:** `identify` of "Wir haben, wir danken, wir liefern". The third fragment is "W", from 0
  to 1.
  **Right:** a count of 3, as the fourth fragment, "Wir", has.
  **Got:** a count of 1, so "Wir" is said to occur more often than its own first letter.

No verdict changes. src/evidence.tests expects the same count for the "a" of "ababcd", so the owner
may prefer to change the rule.

### For the owner to decide
README.md or NOTES.md allows each of these, but they could hurt a user. The worst is first.

1. **One short number or foreign word can take the label from half a sentence.** With only the
   French and German profiles, the last ticket's own sentence, "Nous avons reçu votre commande 4471
   et la facture est dans le colis.", is unfamiliar from 0 to 37, and french from 37 to 69.
   `identify` calls it french. So that ticket's first case depends on there being a profile of part
   numbers. I put "4471" into French lines, and took the 446 that `identify` still called french.
   With the parts profile, 353 were one french stretch, and without it 111 were. "Стоп" in place of
   the number does the same with all three profiles. README.md only warns of a short sentence beside
   an unfamiliar *passage*.
2. **A short number still breaks up some sentences.** "Nous avons reçu votre commande 4471 et la
   facture 4472 est dans le colis." is five stretches, where the ticket asks for one. This is the
   open question in NOTES.md.
3. **A higher `min_length` can make `divide` refuse what `identify` labels.** At 30, the sentence in
   item 1 is french to `identify`, and one unfamiliar stretch to `divide`, with all three profiles.
   Only NOTES.md says so.
4. **A column can get a label that no cell supports.** FR, DE, ES, IT, NL, BE, AT and CH are a
   german column, and the years 1990 to 2027 are parts. Every row is doubtful. A column of the words
   of the first three French and the first three German samples is french, by 40 votes to 35, and
   isn't called mixed.
5. **A column's label may be wrong for nearly all its rows,** since repeats count once. Three French
   sentences and 10,000 rows of one German sentence are a french column. Those rows are marked odd.
6. **A few samples take strangers too,** as README.md warns. Four Dutch sentences are a german
   column, in which three fit, and a lone profile of four status words takes "giraffe".

### Not counted as a bug
`divide` isn't linear when `min_length` is huge. On 2.1 MB of alternating French and German
sentences, it took 0.4 s at 100,000, 3.6 s at a million, and 11 to 17 s at more than the input's
size. There, twice the input took two minutes. I know of no real use for such a setting.
