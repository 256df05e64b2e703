// The keys that make moves. The other tests of the screen are in screens/, by topic.
import ./helpers { pantry_with_story }
import ./screens/session { app_for, down, press, right, screen_after, to_the_comma, up }

// For the tests of the rules page.
pub const handbook_entries = handbook

test "what a step did is told until the next one" {
  expect screen_after(to_the_comma).contains("A comma hatches! Blue gates open.")
  expect not screen_after(to_the_comma + "k").contains("hatches")
}

test "the arrows move as h, j, k and l do" {
  expect screen_after(right.repeat(8) + up + right + down + down + "\x1b[D")
    == screen_after(to_the_comma + "h")
}

test "u takes a move back, and r starts the room again" {
  expect screen_after(to_the_comma + "ju").contains("DOORS , AND")
  expect screen_after(to_the_comma + "j\x7f") == screen_after(to_the_comma + "ju")
  expect screen_after(to_the_comma + "r").contains("DOORS __AND")
  expect screen_after(to_the_comma + "ru").contains("DOORS , AND")
}

test "a restart at the start has its notice, but is no move" {
  var app = app_for(pantry_with_story), session = ui.Session.new((80, 24))
  expect press(edit session, edit app, "r").contains("Everything is back where it started.")
  expect press(edit session, edit app, "u").contains("There's nothing to take back.")
  _ = press(edit session, edit app, "q")
  expect session.has_quit()
}

test "Backspace takes a move back on a terminal that sends it as Ctrl-H" {
  expect screen_after(to_the_comma + "j\x08").contains("DOORS , AND")
}

// Each key that terminals send in more than one way, and a letter that does the same.
const key_codes: List<(Text, List<Text>)> = [
  ("k", ["\x1b[A", "\x1bOA"]),
  ("j", ["\x1b[B", "\x1bOB"]),
  ("l", ["\x1b[C", "\x1bOC"]),
  ("h", ["\x1b[D", "\x1bOD"]),
  ("u", ["\x7f", "\x08"]),
]

test "a key makes its move however the terminal sends it" {
  (letter, codes) = key_codes[each(0..key_codes.size)]
  expect screen_after("ll" + letter) != screen_after("ll")
  expect screen_after("ll" + each(codes)) == screen_after("ll" + letter)
}
