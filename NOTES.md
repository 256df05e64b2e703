# Notes

## Rules that must always hold
1. The same marks in the same gaps always mean one thing, or else are marked as nonsense.
2. Nonsense makes the servants do nothing.
3. The bracketed reading is always there for me to see, and it's what the servants are obeying now.
4. Words never move.
5. I never gain or lose a blot, and a comma's blot never turns into a period's.
6. Neither I nor a blot is ever inside a wall, a word, the moat, a shut door or another blot.
7. Outside a draft, every room that I'm given can be finished, though not without moving a blot.
8. Until I quit, I can take back every move that I've made in a room, wherever I've been since.
9. Nothing that I do in one room changes another room's position or moves.
10. Except on the ending page, `q` never loses a tick or a move without asking first.
11. Keys that a draft prints always lead from that room's start to its stairs.
12. No file, whatever its bytes, crashes the game, hangs it or garbles my terminal.
13. `g` never moves a blot.
14. `g` either brings me to the stairs or leaves me where I am, never partway.
15. Whether I quit a draft, press Ctrl-C or close the window, I get the keys of every ticked room, so
    long as standard output or standard error can still be written.
16. Under the room, I never see a later part of the reading while an earlier part is left out. If I
    see only some of it, I'm told where the rest is.

All but rule 7 hold in drafts too.

## Other rules

### Orders
- An order holds only while it's written. Rolled out of its gap, a mark is a blot again.
- A comma before AND stops a color, and stops a condition too if a new command follows. One between
  a condition and its commands changes nothing. Any other comma makes its sentence nonsense.
- A clause has one condition at most, and a group of nouns one color.
- A condition sees the room as the clauses above it have left it. One bell or guard is enough.
- Nothing closes or comes back while the apprentice or a blot is in its place. A guard who's kept
  from his post that way doesn't watch, though the others still do.

### Play
- A step's notice tells of what really changed, so a door that's held open is said to shut only once
  it's left empty. "Blue gates shut" means that at least one did.
- `g` may cross a bell or a guard's post to open a door on the way. If it finds no way, it says
  "There's no clear way to the stairs." On the stairs it does nothing, and even the notice stays.
- Coming back to a room that was left from its stairs is a restart: the tick stays, and one undo
  puts the apprentice back on them. So is choosing the room that he's in, while he's on its stairs.
  Leaving the map by Esc shows that room as it is, even if the map was opened from the ending.
- The stairs lead to the next room that's unfinished, or to the ending once there's none.
- The question before quitting is "Quit? Nothing is saved. y quits, any other key stays." It takes
  the bottom row in place of the keys, on any page and at any size, and is cut short if it doesn't
  fit. `y` or `q` quits with exit code 0. Any other key, even Ctrl-Z, takes it away and does nothing
  else. Resizing the window leaves it up. Ctrl-C and signals never ask.
- A paste is neither a move nor an answer to that question.
- A hint is shown nowhere until `i` is pressed in its room. On the rules page it follows the story,
  labeled "Hint". In a room with no hint, `i` says "This room has no hint.", and that page gains
  nothing.

### The window
- When the window is too small for everything, things give way in this order:
  1. The story is cut short with `…` and goes, and then the legend goes. Neither is shown below 80
     columns or 23 rows.
  2. A hint or other notice of more than 80 columns is cut short, as far as one row.
  3. The room scrolls. From 20 rows up it keeps seven rows, or all of its own if it has fewer. Below
     20 rows it keeps one.
  4. Below 20 rows the keys go, though the question before quitting still takes their row.
  5. The reading is cut from the bottom, even partway through a clause, and its last row says "More
     on the rules page." That keeps to one row, so it's cut short below 23 columns.
  6. Once the reading has no row left, any notice is cut short.
- The rules page scrolls through the whole reading, story and hint, in as little as 2 columns by 3
  rows.
- A name of more than 58 columns is cut short in the title and on the map.
- Below 20 columns, the labels of the reading and of the rules have no margin of their own.

### Castle files
- A castle from a file ends with "You've found your way through the castle.", and has no Queen.
- A room's first fault is on the earliest line that's wrong by itself. Then come what the room
  lacks, then its solution, and last a way by walking alone, of which a shortest is given.
- A row's width is judged by the plan's first row. A plan that's too high is at fault on its 31st
  row, and one with two apprentices on the second's row.
- The first stray line before the first room gets a line of its own, as a faulty room does.
- A file that isn't UTF-8, or has more than 99 rooms, gets one line beginning `FILE: `.
- Line and paragraph separators, and marks that turn the direction of text, count as control
  characters.
- A label's colon is followed by a space. A room needs a name, though two may have the same one. An
  empty story or hint is none.

### Drafts
- Any text will do as a draft's solution, but a second `solution:` line is still a fault.
- A ticked room's keys are the steps by which the apprentice last came to be on its stairs, even if
  an undo put him there. They count from when he and the blots last stood as at the start, where two
  blots of one kind may have changed places. `g` counts as the steps of a shortest way. The keys are
  printed even if there are more than 2,000 or they move no blot, though `--check` then refuses them.
- The keys are printed once the screen is put back, and also if the terminal fails during play.
  Ctrl-C then exits with 130. Closing the window, SIGHUP, SIGTERM, SIGINT and SIGQUIT end the game by
  that signal.
- A draft's standard output may be a file or a pipe. A slow reader is waited for, though after a
  signal for only 5 to 7 seconds. If it can't take all the keys, standard error gets a line that
  begins `commas: `, and then all of them. That changes the exit code only after `q`. With no tick,
  nothing is printed, so nothing fails.
