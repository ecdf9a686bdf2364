# Notes

## Open questions
None.

## Rules that must always hold
1. The stretches cover my input from start to end, with no gaps and no overlaps.
2. Merging two profiles gives exactly the profile of training on both sets of samples, whether or
   not the sets overlap.
3. Input that is too short, or that fits every profile poorly, never gets a label.
4. The ranking of an input or a column has every profile once, best first, and a label is always
   that of the first.
5. Mixed input is only divided where the better fit pays for the switch.
6. The fragments that I'm shown are parts of my input, each with its true count and its true first
   place, and they speak for the answer that I got.
7. Giving a sample again changes no count and no answer.
8. In text that's read by `of_text`, the six invisible characters change no verdict and no ranking.
9. Reordering a column's rows, repeating cells or adding blank ones changes neither its verdict, nor
   its ranking, nor any cell's standing.
10. A column never gets a label with more than the allowed share of odd values.
11. A column of one value gets the verdict that the value gets alone.
12. Joining a short stretch to its neighbors only removes cuts. It adds none, moves none, and never
    takes away or changes the label of any part of my input.
13. At the default tolerance, a profile that's mostly non-Latin letters never labels text that has
    none.
14. If dividing gives one stretch and it has a label, identifying that input gives the same label.

## Other rules
These are the ones that neither SPEC.md nor README.md gives.

### Text and samples
- A character is one as a person sees it, however its accents are encoded. A run of white space is
  one symbol, and each end of a text counts as white space.
- A text with nothing but white space and skipped characters is blank, and isn't learned. A skipped
  character doesn't part a word, or a letter from its accent, or make a new sample or value.
- Case is ignored letter by letter, so "ß" isn't "SS", and the Turkish "İ" and "ı" aren't "i".
- A character is a non-Latin letter or not as it's written, with its accents composed and its case
  kept. So the angstrom sign isn't one, nor the micro sign, though that's the same symbol as "μ". A
  profile's bytes and numbered symbols count as symbols that aren't such letters.
- The same numbers as bytes and as symbols are two samples. The same sample under two labels is
  learned by both.
- Two profiles are equal if they have the same order and the same samples. Equal counts aren't
  enough.
- No fragment runs on from one sample into the next.

### Verdicts and fragments
- Unknown input still gets a ranking. Input that is too short gets no telling fragments.
- With no profiles, an input or a column that is long enough is unfamiliar, and has no telling
  fragments.
- A telling fragment is no longer than the longest that its profile has counted, and includes any
  skipped characters that follow it.
- Places of a fragment that overlap all count. The white space that an end of the text counts as may
  be part of a place, but is none by itself.
- Of fragments with the same weight, the one whose first place ends earliest is listed first.

### Stretches
- Empty input has no stretches, and blank input has one that is too short.
- A piece or a stretch is judged after the symbols that come before it, so `identify` may answer
  otherwise for its text alone.
- Pieces with one label that are joined are unfamiliar unless they get that label as a whole.
- Unknown pieces that are joined are unfamiliar unless they're still too short, even if they'd fit a
  profile together.
- The end of a text joins the last piece before short stretches are joined to their neighbors.
- A chain is joined from the left until none of its short stretches would get the label together
  with its two neighbors.

### Columns
- A value that's too short alone is neither labeled nor unfamiliar when a column is tested for being
  mixed, but it's one of the values that the shares are of.
- A cell that's exactly at one of the leader's limits isn't over it, even with a margin of 0.
- A column's fragments are the same if their symbols are, so they may differ in case or digits from
  row to row. Those of a repeated value are in its first row. Two that differ only in the white
  space that an end of the cell counts as may be listed at the same place.
