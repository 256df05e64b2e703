# Notes

## Open questions about the spec
SPEC.md is a short brief, so these were decided here. The owner may want otherwise.

- **What decides whether a blot hatches into a comma or a period?** The blot does. One with a tail
  is always a comma, and a round one is always a period. Rolled out of its gap, it's a blot again.
- **Does an order outlast its punctuation?** No. It holds only while it's written. Otherwise one
  blot could fix every sentence in turn, and there would never be too few.
- **How much does one mistake spoil?** One sentence. Periods cut a line into sentences, and each
  has its own reading or is nonsense.
- **Is progress saved?** No, since the spec calls for no files. Every room can be entered from the
  castle's plan instead.

## Rules that must always hold
1. The same marks in the same gaps always mean one thing, or else are marked as nonsense.
2. Nonsense makes the servants do nothing.
3. The bracketed reading is always there for me to see, and it's what the servants are obeying now.
4. Words never move.
5. I never gain or lose a blot, and a comma's blot never turns into a period's.
6. Neither I nor a blot is ever inside a wall, a word, the moat, a shut door or another blot.
7. Every room can be finished, though not without moving a blot, and I can take back any move.
