// The rules page, and the hints that are kept on it.
import extra/term_ui as ui
import /src/app { App }
import /src/helpers { built_in, chambers, pantry }
import /src/view { handbook_entries }
import /src/words { Verb }
import ./session {
  app_for, down, go_to, lines_of, press, reading_of, screen_after, screen_of, squeezed,
  to_the_comma,
}

test "the handbook has the reading and the rules, and moves nothing" {
  screen = screen_after(to_the_comma + "?")
  expect screen.contains("[OPEN (RED DOORS), AND (GATES)].") and screen.contains("is in its place.")
  expect screen_after(to_the_comma + "?j{down}" + each("?", "\x1b")) == screen_after(to_the_comma)
}

test "the handbook says what each verb does, and what withheld means" {
  page = squeezed(screen_after("?"))
  expect Verb.all.all(verb => page.contains(verb.text))
  expect page.contains(squeezed("DISMISS sends guards and hounds away."))
  expect page.contains(squeezed("withheld, and does nothing, while its condition isn't met."))
}

// In a small window.

test "in a tiny window, the handbook scrolls to the rest of the reading" {
  expect not screen_after("?", room: 9, size: (30, 5)).contains("NEVER")
  expect screen_after("?" + down.repeat(4), room: 9, size: (30, 5)).contains("NEVER")
}

test "the handbook has its rules in a window of 10 columns" {
  expect squeezed(screen_after("?", size: (10, 200)))
    .contains(squeezed("You can push but not pull."))
}

test "however narrow the window, the handbook scrolls through the reading, rules, story and hint" {
  var app = App.new(built_in)
  app.enter(12)
  app.page = :handbook
  rows = reading_of(app.game()) + handbook_entries
  var page = squeezed(rows.map(((label, text)) => label + text).join("") + app.chamber().story)
  if each(false, true) {
    app.give_hint()
    page.add(squeezed("Hint" + app.chamber().hint))
  }

  // The title and the keys leave one row for the page.
  var session = ui.Session.new((each(2, 5, 9, 10, 11, 12, 19, 20, 21, 80), 3)), seen = ""
  for at in 0..2 * page.size {
    screen = press(edit session, edit app, if at == 0 { "" } else { down })
    seen.add(squeezed(screen.lines()[1]))
    if seen.size >= page.size { break }
  }

  expect seen == page
}

// Hints.

test "i gives the room's hint" {
  room = each(0..chambers.size)
  expect screen_after("i", room).contains(chambers[room].hint)
}

test "i says so if a room has no hint, and the rules page gains nothing" {
  var app = app_for(pantry.replace("hint: Cut off the NEVER.", each("", "hint: ")))
  expect screen_of(edit app, "i").contains("This room has no hint.")
  expect not screen_of(edit app, "?", (80, 50)).contains("Hint")
}

test "a hint is shown nowhere until it's asked for in its room" {
  room = each(0..chambers.size)
  elsewhere = go_to((room + 1) % chambers.size) + "i" + go_to(room)
  screen = screen_after(elsewhere + "?i?mim" + each("", "?", "m"), size: (80, 50))
  expect not screen.contains("Hint")
  expect chambers.all(chamber => not squeezed(screen).contains(squeezed(chamber.hint)))
}

test "a hint stays on the rules page through undo and restart" {
  room = each(0..chambers.size)
  screen = screen_after("li" + each("", "u", "r") + "?", room, size: (80, 50))
  expect squeezed(screen).contains(squeezed(chambers[room].story + "Hint" + chambers[room].hint))
}

// Returns the rules page, scrolled to its end, without the title and the keys.
fn end_of_handbook(edit app: App, size: (Int, Int)) -> Text {
  var session = ui.Session.new(size)
  lines = lines_of(press(edit session, edit app, "?" + down.repeat(150)))
  _ = press(edit session, edit app, "?")
  squeezed(lines[1..lines.size - 1].join(""))
}

test "a hint that's cut short on the floor is whole on its own room's rules page" {
  hint = "Ring the bell with a comma, which frees the other. The period is for the gates."
  size = (30, 8)
  var app = App.new(built_in)
  _ = screen_of(edit app, go_to(12), size)
  expect end_of_handbook(edit app, size).ends_with(squeezed("will have to work twice."))
  expect squeezed(screen_of(edit app, "i", size)).contains(squeezed(hint))
  expect not squeezed(screen_of(edit app, "", (30, 4))).contains(squeezed(hint))
  _ = screen_of(edit app, "r" + go_to(0) + go_to(12), size)
  expect end_of_handbook(edit app, size).ends_with(squeezed("twice. Hint {hint}"))
  _ = screen_of(edit app, go_to(0), size)
  expect end_of_handbook(edit app, size).ends_with(squeezed("what the servants make of it."))
}
