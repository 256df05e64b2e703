# Notes

## Open questions about the spec
SPEC.md is a short brief, so these were decided here. The owner may want otherwise.

- **What decides whether a blot hatches into a comma or a period?** The blot does. One with a tail
  is always a comma, and a round one is always a period. Rolled out of its gap, it's a blot again.
- **Does an order outlast its punctuation?** No. It holds only while it's written. Otherwise one
  blot could fix every sentence in turn, and there would never be too few.
- **How much does one mistake spoil?** One sentence. Periods cut a line into sentences, and each
  has its own reading or is nonsense.
- **Is progress saved?** No, since the spec calls for no files. Every room can be entered from the
  map instead. `q` quits at once, and the ticks go with it. It could ask first.
- **Should the map keep a half-played room?** It doesn't. Going to another room drops this one's
  moves with no warning, and so does choosing this room while standing on its stairs. Each room
  could keep its own moves instead.
- **May the apprentice follow a blot into a door that only the blot holds open?** Yes. The Postern
  and the Buttery are built on it, and would have to change otherwise.
- **Must a hint fit a window that's too small for the reading?** No. It's cut short there, and is
  shown nowhere else. It could go on the rules page, where it would be seen without being asked for.

## Rules that must always hold
1. The same marks in the same gaps always mean one thing, or else are marked as nonsense.
2. Nonsense makes the servants do nothing.
3. The bracketed reading is always there for me to see, and it's what the servants are obeying now.
4. Words never move.
5. I never gain or lose a blot, and a comma's blot never turns into a period's.
6. Neither I nor a blot is ever inside a wall, a word, the moat, a shut door or another blot.
7. Every room can be finished, though not without moving a blot, and I can take back any move that
   I've made in it.

## Other rules
- With no order about it, a door, gate, bridge, guard or hound bars the way.
- The servants read from the top, and a later order overrules an earlier one.
- RAISE opens a gate and LOWER shuts it. With a bridge it's the other way round.
- A comma before AND stops a color, and stops a condition too if a new command follows. One between
  a condition and its commands changes nothing. Any other comma makes its sentence nonsense.
- A clause has one condition at most, and a group of nouns one color, which comes first.
- A condition sees the room as the clauses above it have left it. One bell or guard is enough.
- A bell rings while the apprentice or a blot stands on it.
- Nothing closes or comes back while the apprentice or a blot is in its place. A guard who's kept
  from his post that way doesn't watch, though the others still do.
- A step's notice tells of what really changed, so a door that's held open is said to shut only once
  it's left empty. "Blue gates shut" means that at least one did.
- Words are solid. Blots are pushed one at a time, never pulled, and won't go onto the stairs.
- A restart can be undone. Leaving a room forgets the moves that were made in it.
- The stairs lead to the next room that's unfinished, or to the ending once there's none.
- In a small window the story and the legend go first, and then the room scrolls. If even the
  reading doesn't fit, the rules page scrolls through all of it, in as little as 2 columns by 3 rows.
- Below 20 columns, the labels of the reading and of the rules have no margin of their own.
