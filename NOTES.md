# Notes

## Open questions about the spec
- Below 23 columns, "More on the rules page." is cut short, as far as `More …` at 6, so it barely
  meets rule 16. Should it wrap there, at the cost of more rows of the reading? For now it has one row.
- If a signal finds the terminal open but taking no output, as when it's frozen, the screen can't be
  put back. The keys come after that, so the game ends in some 6 seconds without them. Is that good
  enough? A terminal that's closed is no trouble.

## Rules that must always hold
1. The same marks in the same gaps always mean one thing, or else are marked as nonsense.
2. Nonsense makes the servants do nothing.
3. The bracketed reading is always there for me to see, and it's what the servants are obeying now.
4. Words never move.
5. I never gain or lose a blot, and a comma's blot never turns into a period's.
6. Neither I nor a blot is ever inside a wall, a word, the moat, a shut door or another blot.
7. Outside a draft, every room that I'm given can be finished, though not without moving a blot.
8. Until I quit, I can take back every move that I've made in a room, wherever I've been since.
9. Nothing that I do in one room changes another room's position or moves.
10. Except on the ending page, `q` never loses a tick or a move without asking first.
11. Keys that a draft prints always lead from that room's start to its stairs.
12. No file, whatever its bytes, crashes the game, hangs it or garbles my terminal.
13. `g` never moves a blot.
14. `g` either brings me to the stairs or leaves me where I am, never partway.
15. Whether I quit a draft, press Ctrl-C or close the window, I get the keys of every ticked room, so
    long as standard output or standard error can still be written.
16. Under the room, I never see a later part of the reading while an earlier part is left out. If I
    see only some of it, I'm told where the rest is.

All but rule 7 hold in drafts too.

## Other rules
- A blot's shape fixes its mark. One with a tail is always a comma, and a round one is always a
  period. Rolled out of its gap, it's a blot again.
- An order holds only while it's written.
- Nonsense spoils one sentence. Periods cut a line into sentences, and each has its own reading or
  is nonsense.
- With no order about it, a door, gate, bridge, guard or hound bars the way.
- The servants read from the top, and a later order overrules an earlier one.
- RAISE opens a gate and LOWER shuts it. With a bridge it's the other way round.
- A verb does nothing to a noun that it doesn't suit, and the rest of its command still counts. The
  rules page says which verb does what to which noun, and what "withheld" means.
- A comma before AND stops a color, and stops a condition too if a new command follows. One between
  a condition and its commands changes nothing. Any other comma makes its sentence nonsense.
- A clause has one condition at most, and a group of nouns one color, which comes first.
- A condition sees the room as the clauses above it have left it. One bell or guard is enough.
- A bell rings while the apprentice or a blot stands on it.
- Nothing closes or comes back while the apprentice or a blot is in its place. A guard who's kept
  from his post that way doesn't watch, though the others still do.
- The apprentice may follow a blot into a door that only the blot holds open. The Postern and the
  Buttery are built on it.
- A step's notice tells of what really changed, so a door that's held open is said to shut only once
  it's left empty. "Blue gates shut" means that at least one did.
- Words are solid. Blots are pushed one at a time, never pulled, and won't go onto the stairs.
- `g` goes wherever steps that push no blot could, so it may cross a bell or a guard's post to open
  a door on the way. Of several stairs, it takes those that are the fewest steps away, then the
  topmost, then the leftmost. The whole walk is one move.
- With no such way, `g` says "There's no clear way to the stairs.", and is no move. On the stairs it
  does nothing, and even the notice stays.
- A restart can be undone. Undo and restart act only on the room that the apprentice is in.
- Each room keeps its own position and moves. Coming back to it, by the map or by the stairs, puts
  the apprentice where he left off.
- Coming back to a room that was left from its stairs is a restart: the tick stays, and one undo
  puts him back on the stairs. So is choosing the room that he's in, while he's on its stairs.
  Leaving the map by Esc changes nothing.
- The stairs lead to the next room that's unfinished, or to the ending once there's none.
- On the map, a finished room has `✓`, and one with no tick but a move to take back has `…`.
- Nothing is saved between runs. Every room can be entered from the map instead.
- If any room has a `✓` or a `…`, `q` asks "Quit? Nothing is saved. y quits, any other key stays."
  Otherwise, or on the ending page, it quits at once. Ctrl-C and signals never ask.
- That question takes the bottom row of the window in place of the keys, on any page and at any
  size, and is cut short if it doesn't fit. `y` or `q` quits with exit code 0. Any other key takes
  it away and does nothing else. Resizing the window leaves it up.
- In a window that's too short for the keys, the question takes a row from the reading until it's
  answered, and on other pages covers the bottom row. Ctrl-Z is an answer like any other key, and a
  paste is none.
- Once `i` has been pressed in a room, its hint is also on its rules page, after the story, labeled
  "Hint". It stays through undo, restart and leaving the room. Until then it's shown nowhere. In a
  room with no hint, `i` says "This room has no hint.", and the rules page gains nothing.
- In a small window the story and the legend go first, and then the room scrolls. If even the
  reading doesn't fit, the rules page scrolls through all of it, in as little as 2 columns by 3 rows.
- In a window of 20 rows or more, the room keeps seven rows, or all of its own if it has fewer. The
  title, the notice and the keys keep theirs. A reading that doesn't fit in the rest is shown from
  the top, even if that ends partway through a clause, and its last row says "More on the rules
  page."
- In a shorter window, the room gives up all but one row, then the keys give up theirs, and then the
  reading is cut from the bottom in the same way. The title and the notice keep their rows. If they
  and the room's one row fill the window, the reading is on the rules page alone.
- In a window of a few columns, a notice can wrap so far that it leaves the reading no row. It's then
  cut short sooner than take one of the room's seven, or its one row in a shorter window.
- A story, or a hint or notice of more than 80 columns, is cut short with `…` sooner than take a row
  from the room or its reading. Spare rows go to the hint, then the legend, then the story. The
  rules page has the story and the hint whole. A long name is cut short in the title and on the map.
- Below 20 columns, the labels of the reading and of the rules have no margin of their own.

### Castle files
- A castle from a file ends with "You've found your way through the castle.", and has no Queen.
- A room's first fault is on the earliest line that's wrong by itself. Then come what the room
  lacks, then its solution, and last a way by walking alone, of which a shortest is given.
- A row's width is judged by the plan's first row. A plan that's too high is at fault on its 31st
  row, and one with two apprentices on the second's row.
- The first stray line before the first room gets a line of its own, as a faulty room does.
- A file that isn't UTF-8, or has more than 99 rooms, gets one line beginning `FILE: `.
- Tabs, line and paragraph separators, and marks that turn the direction of text count as control
  characters.
- A label's colon is followed by a space. A room needs a name, though two may have the same one. An
  empty story or hint is none.

### Drafts
- Any text will do as a draft's solution, but a second `solution:` line is still a fault.
- Everything stands as at the start after a restart, or when the apprentice and the blots are back
  in their places, even if two blots of one kind have changed places.
- A walk by `g` counts as the steps of a shortest way to those stairs, so the keys are all `hjkl`.
- A ticked room's keys stay through undo and restart, until the apprentice is next on its stairs. An
  undo that puts him back on them counts, and brings back the keys that led there.
- The keys are printed even if there are more than 2,000, or they move no blot. `--check` would then
  refuse them.
- Ctrl-C prints them and exits with 130. Closing the window, SIGHUP, SIGTERM, SIGINT and SIGQUIT put
  the screen back, print them, and end the game by that signal. They're printed too if the terminal
  fails during play.
- If standard output can't take all the keys, standard error gets a line that begins `commas: ` and
  says why, and then all of them. The exit code after `q` is then 1. Ctrl-C and signals end the game
  as they otherwise would. With no tick, nothing is printed, so nothing fails.
- A slow reader of the keys is waited for. After a signal it gets 5 to 7 seconds more, and then they
  go to standard error.
- A draft can be played with its standard output sent to a file or a pipe.
