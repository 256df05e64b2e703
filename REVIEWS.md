# Reviews

## 2027-01-09, of 8ca0f86 (after `g`, and the room's seven rows)

**No bug found.**

### What was tried
All of it was on the built program, with play on a real terminal.

- 1,400 random drafts with random keys, `g`, `u`, `r` and `i` among them, in windows of 30 to 200
  columns and 24 to 60 rows. 17,000 screens, 1,400 of them with a tall reading, agreed with a separate
  model of the grammar, the servants and the moves. All 531 printed solutions led to the right stairs.
- The built-in castle to its ending, with `g`, undo and restart in each room. `g` on the map and the
  rules page. Resizing from 1 by 1 to 500 by 200. Ctrl-Z at the question, and then `fg`.
- Files that are empty, cut short, doubled, linked, piped, endless, in UTF-16, or moved during play.
  Labels inside a name or a story, 99 and 100 rooms, and solutions of 2,000 and 2,002 keys.
- A name, story or hint of nearly 1,000,000 bytes, in 11 kinds of text, such as one long word,
  combining marks and emoji. No key took over 0.3 s.
- Crowded castles of the largest size took 5 to 7 s to check on a busy machine. With 1,026 blots in a
  room, keys slow down as moves pile up, to 25 ms each after 4,000 moves.

### For the owner to decide
None of these is counted as a bug, and the first four follow NOTES.md.

1. **Closing the terminal loses a draft's keys.** Run `--draft pantry.txt > keys.txt`, press `ljg`,
   and close the window. keys.txt is empty, since a signal prints nothing. Should they be printed
   when the output is a file?
2. **A draft doesn't say which of two rooms with one name was finished.** With the Pantry twice in a
   file and only the second ticked, it prints just `room: The Pantry` and the keys.
3. **A draft gives no warning of keys that `--check` will refuse.** If `g` finishes a room at the
   start, its keys are printed like any others, though they move no blot.
4. **A window of a few columns can hide the reading.** With the ticket's tall Pantry and a hint of 77
   columns, `i` at 4 by 24 leaves no reading and no pointer to the rules page. At 6 by 24 there's just
   `More …`. The rules page is then the only place to see it.
5. **Esc doesn't go back to the ending.** On the ending page, `m` and then Esc ("back") shows the last
   room, with the apprentice on its stairs. Nothing is lost.
6. **A piped castle can be checked, but not played.** `commas --export | commas /dev/stdin` exits with
   1, and says "can't use the terminal: the path or the operation is invalid". `commas <(commas
   --export)` plays it.

## 2027-01-09, of f4fea99 (the same program, where the review above didn't look)

**One bug found, a small one of layout.** Nothing lost work or gave a wrong reading.

### The bug
**In a short window, the room can keep rows that the reading needs.**

- **Input:** the built-in castle at 40 by 10. Press `m`, End and Enter, for the Throne Room.
- **Right answer:** one row of the room, and six of the reading's seven rows. NOTES.md says of a window
  under 24 rows that "the room gives up all but one row first".
- **What it did:** the room has four rows and the reading three, so no clause is whole, and the
  condition `IF BELLS RING` is gone. At 40 by 11 the room has one row, and the reading all seven.

      The Throne Room  room 13 of 13
      ▒▒· · · · · · · · · · · · · · · · · · ·
      ▒▒· @ · · ●~· · · · · · · · · · · · · ·
      ▒▒· · · · · · · · · · · · · · · · · · ·
      ▒▒SUMMON__HOUNDS__UNLESS__GUARDS__WATCH

      obeyed    [DISMISS (RED GUARDS AND     …
      withheld  [OPEN (DOORS) AND LOWER      …
      nonsense  SUMMON HOUNDS UNLESS GUARDS  …
      ? rules  arrows move  g stairs  u undo …

It happens at 80 by 23 too. In a draft 36 squares wide, put ten copies of this row under a row with
the apprentice and the stairs. The room has nine rows, and nine of the ten sentences are cut short,
though a room of one row would leave the reading 19 of its 20.

    ##SHUT__GATES __SHUT__GATES __SHUT__GATES __SHUT__GATES __SHUT__GATES ##

It was seen only where the reading wraps, and wouldn't fit even beside one row of the room. The
rules page has the whole reading. 34468a2 does the same at 40 by 10, and the ticket after it says
"Shorter windows stay as they are", so the owner may prefer to change the line in NOTES.md.

### What was tried
All of it was on the built program, with play on a real terminal.

- The built-in castle to its ending in 168 window sizes, from 2 by 3 to 81 by 30, and each room's start
  at 20 to 80 columns by 5 to 23 rows. The rules page a row at a time, at 2 to 120 columns.
- 12,000 castle files with a few random edits each, against a separate reader written from README.md
  and NOTES.md. They agreed on which were sound, and on the line of every fault.
- 300 random drafts of 1 to 12 rooms, with keys typed singly and in bursts. 36,000 screens agreed with
  a separate model of the map, the ending, hints, the question and what a step is said to change.
  All 303 printed solutions led to the position in which the stairs were last reached.
- Ctrl-Z, `bg` and `fg` with a draft's output in a file, a pipe or `$(…)`. Starting in the background.
  Pastes, terminal replies and stray escapes. Few colors or none. Twelve kinds of non-ASCII text in
  tmux. Odd file names and arguments.
- 40,000 moves in the Throne Room, which end at 1 ms a key and 18 MB. `g` through 99 crowded mazes
  took 4 s in all, and printing their keys 0.6 s.

### For the owner to decide
None of these is counted as a bug.

1. **A draft's keys are lost if its output can't be written.** Run `--draft pantry.txt > /dev/full`,
   and press `ljgqy`. It says that it couldn't write, and exits with 101. Should the keys then go to
   the terminal?
2. **Two sound castles can't be joined by `cat` if the second has a byte-order mark.** Its `room:` line
   looks right, but gets `expected "story:", "hint:", "solution:" or a row that begins with #`.
   README.md says that such a mark doesn't matter, which holds only at the start of the file.
3. **At 23 rows, a tall reading still takes the room and the keys.** The ticket's tall Pantry at 80 by
   23 has one row of the room, no row of keys and no pointer to the rules page. That follows the
   ticket, but it's what an 80 by 24 terminal gives under tmux's status line.
4. **At 2 columns, the rules page leaves out wide characters.** A story of `漢字 end` shows only `end`.
   It's whole from 3 columns.
