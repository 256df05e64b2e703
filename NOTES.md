# Notes

## Open questions about the spec
None.

## Rules that must always hold
1. The same marks in the same gaps always mean one thing, or else are marked as nonsense.
2. Nonsense makes the servants do nothing.
3. The bracketed reading is always there for me to see, and it's what the servants are obeying now.
4. Words never move.
5. I never gain or lose a blot, and a comma's blot never turns into a period's.
6. Neither I nor a blot is ever inside a wall, a word, the moat, a shut door or another blot.
7. Every room can be finished, though not without moving a blot.
8. Until I quit, I can take back every move that I've made in a room, wherever I've been since.
9. Nothing that I do in one room changes another room's position or moves.
10. Except on the ending page, `q` never loses a tick or a move without asking first.

## Other rules
- A blot's shape fixes its mark. One with a tail is always a comma, and a round one is always a
  period. Rolled out of its gap, it's a blot again.
- An order holds only while it's written.
- Nonsense spoils one sentence. Periods cut a line into sentences, and each has its own reading or
  is nonsense.
- With no order about it, a door, gate, bridge, guard or hound bars the way.
- The servants read from the top, and a later order overrules an earlier one.
- RAISE opens a gate and LOWER shuts it. With a bridge it's the other way round.
- A comma before AND stops a color, and stops a condition too if a new command follows. One between
  a condition and its commands changes nothing. Any other comma makes its sentence nonsense.
- A clause has one condition at most, and a group of nouns one color, which comes first.
- A condition sees the room as the clauses above it have left it. One bell or guard is enough.
- A bell rings while the apprentice or a blot stands on it.
- Nothing closes or comes back while the apprentice or a blot is in its place. A guard who's kept
  from his post that way doesn't watch, though the others still do.
- The apprentice may follow a blot into a door that only the blot holds open. The Postern and the
  Buttery are built on it.
- A step's notice tells of what really changed, so a door that's held open is said to shut only once
  it's left empty. "Blue gates shut" means that at least one did.
- Words are solid. Blots are pushed one at a time, never pulled, and won't go onto the stairs.
- A restart can be undone. Undo and restart act only on the room that the apprentice is in.
- Each room keeps its own position and moves. Coming back to it, by the map or by the stairs, puts
  the apprentice where he left off.
- Coming back to a room that was left from its stairs is a restart: the tick stays, and one undo
  puts him back on the stairs. So is choosing the room that he's in, while he's on its stairs.
  Leaving the map by Esc changes nothing.
- The stairs lead to the next room that's unfinished, or to the ending once there's none.
- On the map, a finished room has `✓`, and one with no tick but a move to take back has `…`.
- Nothing is saved between runs. Every room can be entered from the map instead.
- If any room has a `✓` or a `…`, `q` asks "Quit? Nothing is saved. y quits, any other key stays."
  Otherwise, or on the ending page, it quits at once. Ctrl-C and signals always end the game at once.
- That question takes the bottom row of the window in place of the keys, on any page and at any
  size, and is cut short if it doesn't fit. `y` or `q` quits with exit code 0. Any other key takes
  it away and does nothing else. Resizing the window leaves it up.
- In a window that's too short for the keys, the question covers whatever has the bottom row until
  it's answered. Ctrl-Z is an answer like any other key, and a paste is none.
- Once `i` has been pressed in a room, its hint is also on its rules page, after the story, labeled
  "Hint". It stays through undo, restart and leaving the room. Until then it's shown nowhere.
- In a small window the story and the legend go first, and then the room scrolls. If even the
  reading doesn't fit, the rules page scrolls through all of it, in as little as 2 columns by 3 rows.
- Below 20 columns, the labels of the reading and of the rules have no margin of their own.
