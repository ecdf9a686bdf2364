# Reviews

## 2027-01-07, at d904bbb

One small bug, in the telling fragments. I found no panic, and no verdict, ranking or stretch that
breaks a written rule. Examples use the demo's samples, `of_text` and the default settings, unless
they say otherwise.

### What I tried
- 30,000 generated texts under 300 mixes of orders, settings and 0 to 3 profiles. Each was compared
  with itself with invisible characters, with separate accents, and as a column of one value. I also
  shuffled columns, and merged overlapping profiles. Nothing differed.
- Translated program messages in 14 languages, as lines, documents and columns, with 10 to 600
  samples, and ten made-up formats as text, exact text and bytes.
- Empty and blank input, the largest symbol, the limits of the settings, 500 tied profiles, 2,000
  profiles, megabytes of accents, flags or spaces, and 100,000 merges from another package.

### Bug: a fragment at the very start of an input or a cell has the wrong count and first place
NOTES.md says that a fragment that occurs several times is listed once, at its first place, with a
count, and that a column's fragments are the same if their symbols are. README.md says that each has
the row where it first occurs, and its count over the values.

- **Input:** `judge_column` of "pour le colis", "la facture", "les prix" and "le client". The fourth
  telling fragment is the "l" that begins a word.
  **Right:** row 0, where "le" has it, with a count of 4.
  **Got:** row 1, from 0 to 1, with a count of 3.
- **Input:** `identify` of "Wir haben, wir danken, wir liefern". The third fragment is "W", from 0
  to 1.
  **Right:** a count of 3, as the fourth fragment, "Wir", has.
  **Got:** a count of 1, so "Wir" is said to occur more often than its own first letter.

No verdict changes. src/evidence.tests expects the same count for the "a" of "ababcd", so the owner
may prefer to change the rule.

### For the owner to decide
README.md or NOTES.md allows each of these, but they could hurt a user. The worst is first.

1. **One short number or foreign word can take the label from half a sentence.** With only the
   French and German profiles, the last ticket's own sentence, "Nous avons reçu votre commande 4471
   et la facture est dans le colis.", is unfamiliar from 0 to 37, and french from 37 to 69.
   `identify` calls it french. So that ticket's first case depends on there being a profile of part
   numbers. I put "4471" into French lines, and took the 446 that `identify` still called french.
   With the parts profile, 353 were one french stretch, and without it 111 were. "Стоп" in place of
   the number does the same with all three profiles. README.md only warns of a short sentence beside
   an unfamiliar *passage*.
2. **A short number still breaks up some sentences.** "Nous avons reçu votre commande 4471 et la
   facture 4472 est dans le colis." is five stretches, where the ticket asks for one. This is the
   open question in NOTES.md.
3. **A higher `min_length` can make `divide` refuse what `identify` labels.** At 30, the sentence in
   item 1 is french to `identify`, and one unfamiliar stretch to `divide`, with all three profiles.
   Only NOTES.md says so.
4. **A column can get a label that no cell supports.** FR, DE, ES, IT, NL, BE, AT and CH are a
   german column, and the years 1990 to 2027 are parts. Every row is doubtful. A column of the words
   of the first three French and the first three German samples is french, by 40 votes to 35, and
   isn't called mixed.
5. **A column's label may be wrong for nearly all its rows,** since repeats count once. Three French
   sentences and 10,000 rows of one German sentence are a french column. Those rows are marked odd.
6. **A few samples take strangers too,** as README.md warns. Four Dutch sentences are a german
   column, in which three fit, and a lone profile of four status words takes "giraffe".

### Not counted as a bug
`divide` isn't linear when `min_length` is huge. On 2.1 MB of alternating French and German
sentences, it took 0.4 s at 100,000, 3.6 s at a million, and 11 to 17 s at more than the input's
size. There, twice the input took two minutes. I know of no real use for such a setting.

## 2027-01-07, second review, at e8c4a20

One new bug, in which `divide` gives a wrong label. The code is as it was for the review above, and
so are the examples' defaults. I didn't check README.md's "What's proved" again.

### What I tried
All of it was from a program that had added the package.

- Rigid formats of 100 to 100,000 samples (dates, times, order and invoice numbers), with input cut
  off at each length. Near copies among the samples, and the same samples as lines and as a document.
- `divide` against `identify` on 64,000 short texts, at four penalties. 1,000 documents built from
  known passages in four languages, with five separators: 96% of the bytes got the right label.
- Chinese, Japanese and Korean profiles, with more and fewer Latin words and with different rivals.
- Every character of Unicode 14 that has another case or a decomposed form, in several contexts.
  Only the Turkish i's and the combining iota subscript differed.
- Orders from 1 to 80, DNA as bytes, 100,000 different symbols, and profiles and a classifier in a
  `const`, which gave the same answers as those made at run time.

### Bug: `divide` gives a cut-off code a label that it doesn't fit, or that isn't ranked first
Add a profile "invoice" to the demo's, with the samples "INV-100000-FR", "INV-100001-FR" and so on.
The input is "INV-123456", which lacks its "-FR".

| Samples of "invoice" | `identify`, and a column of that cell | Cost: invoice | parts | `divide` |
|-|-|-|-|-|
| 1,000 | unfamiliar | 36,122 | 43,486 | unfamiliar, from 0 to 10 |
| 2,000 | unfamiliar | 39,116 | 43,486 | **invoice,** from 0 to 10 |
| 10,000 | parts | 46,075 | 43,486 | **invoice,** from 0 to 10 |

**Right:** the one stretch is unfamiliar with 2,000 samples, and isn't invoice with 10,000. It's the
whole input, with nothing before it, so it has the input's costs and fit. Rule 3 in NOTES.md refuses
a label to what fits poorly, and by rule 4 a label is that of the first in the ranking. README.md
calls it proved that "a stretch only has the label of the profile that finds it cheapest, and only
if the whole stretch passes that profile's test of fit".

With 10,000 samples, even "INV-1" is invoice to `divide`, and unfamiliar to `identify`. So is
"2027-01-07T1" under a profile of 3,000 times such as "2026-01-01T00:00:00Z". The more samples a
format has, the more of its cut-off values `divide` takes.

### The earlier bug is also at the start of a stretch
`divide` of "Nous avons livré votre commande. Und wir danken und wir liefern und wir haben", with
`max_fragments` at 8, lists "Und" from 34 to 37 with a count of 1, and "Und " from 34 to 38 with a
count of 3. Both occur three times in that stretch.

### For the owner to decide
README.md or NOTES.md allows each of these, but they could hurt a user. The worst is first.

1. **A Chinese or Japanese profile with some Latin words takes most text in Latin letters,** unless
   a language in those letters has a profile too. README.md warns of leniency, but its figure is 2%.
   With 600 program messages each of Japanese and Russian, 279 of 300 Spanish lines were japanese,
   and only 272 of 300 Japanese ones. Lowering `tolerance` to 0.1 left 193 and 183. The demo's French
   and German samples were japanese columns. With README.md's six languages, 8% of Finnish lines
   were japanese. To see it in small, make one profile of "这款 iPhone 已经停产，请选择更新的型号。",
   "请把 Samsung 手机和发票一起寄回。", "可以用 Mastercard 或支付宝付款。" and
   "请先打开 Bluetooth 再连接耳机。". It takes 59 of the demo's 60 sentences, and "asdf sdfg hjkl".
2. **Near copies can make a profile refuse nearly everything, even its own samples.** README.md says
   that you can give a column just as it is, and warns only that more *new* material is refused. Add
   "Votre commande 100000 a été expédiée." to the French samples, with 300 numbers in a row, and 29 of
   the 30 original samples are unfamiliar. With 100 French program messages, 275 of 300 new ones
   were french. That fell to 32 when each sample was also given with a carriage return at its end,
   and to 34 when they were also given as one document.
3. **Dates, phone numbers and prices pass for part numbers.** README.md only names bare numbers and
   near misses. "01.02.2024", "555-123-4567" and "12,50 €" are all parts, and each fits in a column
   of part numbers. A column of 336 such dates is parts, and every row fits.
4. **A column in which every row has a label can be unfamiliar, and not mixed.** So it is with the
   first 14 French, 3 German and 3 parts samples, since only one label has more than 25%.
5. **A curly apostrophe is a strange symbol if the samples have straight ones.** "J'ai bien reçu
   l'appareil, c'est parfait." is french, and with ’ for each ' it's unfamiliar.
6. **A high order is slow to set up, and README.md gives no time for that.** For 200 KB of DNA,
   `Classifier.new` took under 1 ms at order 4, 2 s at 12, and 15 s at 31.
