# Notes

## Open questions
None.

## Rules that must always hold
1. The stretches cover my input from start to end, with no gaps and no overlaps.
2. Merging two profiles gives exactly the profile of training on both sets of samples, whether or
   not the sets overlap.
3. Input that is too short, or that fits every profile poorly, never gets a label.
4. The ranking has every profile once, best first, and a label is always that of the first.
5. Mixed input is only divided where the better fit pays for the switch.
6. The fragments that I'm shown are parts of my input, and speak for the answer that I got.
7. Giving a sample again changes no count and no answer.
8. In text that's read by `of_text`, the six invisible characters change no verdict and no ranking,
   and the stretches still cover every byte.
9. Reordering a column's rows, repeating cells or adding blank ones changes neither its verdict, nor
   its ranking, nor any cell's standing.
10. A column only gets the label that's first in its ranking, and never with more than the allowed
    share of odd values.
11. A column of one value gets the verdict that the value gets alone.
12. Joining a short stretch to its neighbors never takes a label from any part of my input, and
    never changes one.
13. That joining only removes cuts. None is added, and none moves.
14. At the default tolerance, a profile that's mostly non-Latin letters never labels text that has
    none.
15. If dividing gives one stretch and it has a label, identifying that input gives the same label.
16. Each telling fragment has its true count and its true first place.

## Other rules
- In text, a symbol is a character as a person sees it, however its accents are encoded. A run of
  white space is one symbol, and each end of the text counts as white space.
- A text with nothing but white space and skipped characters is blank. A skipped character doesn't
  part a word, or a letter from its accent, and a telling fragment includes those that follow it.
- Case is ignored letter by letter, so "ß" isn't "SS", and the Turkish "İ" and "ı" aren't "i".
- Each of the four calls that make a `Sequence` is its own way of reading, so the same numbers as
  bytes and as symbols are two samples. The same sample under two labels is learned by both.
- Texts that differ only in the characters that `of_text` skips are one sample, and one value of a
  column.
- Two profiles are equal if they have the same order and the same samples. Equal counts aren't
  enough.
- No fragment runs on from one sample into the next.
- A tie in the ranking goes to the label that sorts first.
- Input that fits the first profile in the ranking poorly is unknown, even if a later one would take
  it.
- Unknown input still gets a ranking. Input that is too short gets no telling fragments.
- Input never gets the label of a profile that has seen none of its symbols but white space, unless
  `tolerance` is 3 or more.
- A character is a non-Latin letter or not as it's written, with its accents composed and its case
  kept. So the angstrom sign isn't one, nor the micro sign, though that's the same symbol as "μ".
- A profile's bytes and numbered symbols count as symbols that aren't non-Latin letters.
- With no profiles, all input that is long enough is unfamiliar.
- With only one profile, a label's fragments are those whose last symbols it predicts best.
- A telling fragment is no longer than the longest that its profile has counted.
- A fragment that occurs several times is listed once, and places that overlap all count. The white
  space that an end of the text counts as may be part of a place, but is none by itself.
- Of fragments with the same weight, the one whose first place ends earliest is listed first.
- Empty input has no stretches, and blank input has one that is too short.
- A piece that pays for its switches but is too short, such as a number in a sentence whose profile
  has seen no digits, is an unknown stretch, unless it lies between two stretches with one label.
  Then the three are one stretch, and so is a whole chain of them, if that gets the label as a whole.
- In a chain that doesn't get its label as a whole, short stretches are joined from the left, until
  none is left that would get the label together with its two neighbors.
- Short pieces that touch get no label together, so `divide` may call all of an input unfamiliar
  where `identify` gives it a label.
- Unknown pieces that touch become one stretch, which is unfamiliar unless it's still too short.
- Touching pieces with one label become one stretch, which is unfamiliar unless it fits as a whole.
- The end of a text is judged with the last piece before short stretches are joined. It moves no
  earlier cut.
- A stretch is judged after the symbols that come before it, so `identify` may answer otherwise for
  its text alone.
- Each value of a column votes, even one that's too short or unfamiliar alone. So a column may get a
  label that none of its cells gets alone, and its leader needn't have the lowest cost.
- For a column's label, rule 3 is asked of the values that aren't odd, taken together.
- A value that's too short alone is neither labeled nor unfamiliar when a column is tested for being
  mixed, but it's one of the values that the shares are of.
- A cell that's exactly at one of the leader's limits isn't over it, even with a margin of 0.
- With no profiles, a column that is long enough is unfamiliar, and has no telling fragments.
- A column's fragments are the same if their symbols are, so they may differ in case or digits from
  row to row. Those of a repeated value are in its first row. Two that differ only in the white
  space that an end of the cell counts as may be listed at the same place.
- Profiles have no file format. A program learns them when it starts, or in a `const` when it's
  built.
