# Notes

## Open questions
- SPEC.md says that input which "fits every profile poorly" is unknown, but not what happens when
  the first profile in the ranking fits poorly and a later, vaguer one would put up with the input.
  The answer here is unknown: a wrong label hurts an import more than a missing one.

## Rules that must always hold
1. The stretches cover my input from start to end, with no gaps and no overlaps.
2. Merging two profiles gives exactly the counts of training on both sets of samples.
3. Input that is too short, or that fits every profile poorly, never gets a label.
4. The ranking has every profile once, best first, and a label is always that of the first.
5. Mixed input is only divided where the better fit pays for the switch.
6. The fragments that I'm shown are parts of my input, and speak for the answer that I got.
