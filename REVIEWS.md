# Reviews

## 2027-01-09, of 8ca0f86 (after `g`, and the room's seven rows)

**No bug found.**

### What was tried
All of it was on the built program, with play on a real terminal.

- 1,400 random drafts with random keys, `g`, `u`, `r` and `i` among them, in windows of 30 to 200
  columns and 24 to 60 rows. 17,000 screens, 1,400 of them with a tall reading, agreed with a separate
  model of the grammar, the servants and the moves. All 531 printed solutions led to the right stairs.
- The built-in castle to its ending, with `g`, undo and restart in each room. `g` on the map and the
  rules page. Resizing from 1 by 1 to 500 by 200. Ctrl-Z at the question, and then `fg`.
- Files that are empty, cut short, doubled, linked, piped, endless, in UTF-16, or moved during play.
  Labels inside a name or a story, 99 and 100 rooms, and solutions of 2,000 and 2,002 keys.
- A name, story or hint of nearly 1,000,000 bytes, in 11 kinds of text, such as one long word,
  combining marks and emoji. No key took over 0.3 s.
- Crowded castles of the largest size took 5 to 7 s to check on a busy machine. With 1,026 blots in a
  room, keys slow down as moves pile up, to 25 ms each after 4,000 moves.

### For the owner to decide
None of these is counted as a bug, and the first four follow NOTES.md.

1. **Closing the terminal loses a draft's keys.** Run `--draft pantry.txt > keys.txt`, press `ljg`,
   and close the window. keys.txt is empty, since a signal prints nothing. Should they be printed
   when the output is a file?
2. **A draft doesn't say which of two rooms with one name was finished.** With the Pantry twice in a
   file and only the second ticked, it prints just `room: The Pantry` and the keys.
3. **A draft gives no warning of keys that `--check` will refuse.** If `g` finishes a room at the
   start, its keys are printed like any others, though they move no blot.
4. **A window of a few columns can hide the reading.** With the ticket's tall Pantry and a hint of 77
   columns, `i` at 4 by 24 leaves no reading and no pointer to the rules page. At 6 by 24 there's just
   `More …`. The rules page is then the only place to see it.
5. **Esc doesn't go back to the ending.** On the ending page, `m` and then Esc ("back") shows the last
   room, with the apprentice on its stairs. Nothing is lost.
6. **A piped castle can be checked, but not played.** `commas --export | commas /dev/stdin` exits with
   1, and says "can't use the terminal: the path or the operation is invalid". `commas <(commas
   --export)` plays it.
