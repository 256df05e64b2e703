// Playing a draft, and the keys that it keeps. main.tests has how they're printed.
import extra/term_ui as ui
import /src/game { Game }
import /src/helpers { pantry, pick_squares, play }
import /src/words { vocabulary }
import ./session {
  app_for, go_to, keys_found, press, screen_of, shows_reading, squeezed, wall_rows,
}

test "a draft says so in each room's title, and may have a room that's impossible" {
  var app = app_for(pantry + pantry.replace("DOORS ", "HOUNDS").replace("db", "hb"), :draft)
  expect screen_of(edit app, "").starts_with("draft: The Pantry  room 1 of 2\n")
  expect screen_of(edit app, go_to(1), (10, 10)).starts_with("draft")
  screen = screen_of(edit app, "lj")
  expect screen.contains("obeyed    [OPEN (HOUNDS)].") and screen.contains("♞b")
  expect screen_of(edit app, "llll").contains("The blue hound growls.")
  expect squeezed(screen_of(edit app, "?"))
    .contains(squeezed("DISMISS sends guards and hounds away"))
}

fn pantry_keys_after(keys: Str) -> Text? {
  var app = app_for(pantry)
  _ = screen_of(edit app, keys)
  keys_found(app, 0)
}

test "a ticked room's keys leave out all that was refused, taken back or before the start" {
  expect pantry_keys_after("ljlllll") is none
  expect pantry_keys_after(each("hhrlkjjlulllllk", "hlljlllllk", "ljrulllllkjj")) == "ljlllllk"
  expect pantry_keys_after("ljlllllk" + each("r", "u", "uuuuuuuuh", "\rm\rh")) == "ljlllllk"
}

test "a ticked room's keys are those by which the apprentice last came to be on its stairs" {
  expect pantry_keys_after("ljlllllk" + "r" + "ljhllllllk") == "ljhllllllk"
  expect pantry_keys_after("ljlllllk" + "u" + "hlk") == "ljlllllhlk"
  expect pantry_keys_after("ljlllllk" + "r" + "ljhllllllk" + "u".repeat(11)) == "ljlllllk"
}

test "a ticked room's keys have the steps of a walk, even once an undo brings it back" {
  expect pantry_keys_after(each("ljg", "gljlgg", "ljgug", "ljgr", "ljgru")) == "ljlllllk"
  expect pantry_keys_after("ljg" + "r" + "ljhg") == "ljhllllllk"
  expect pantry_keys_after("ljg" + "r" + "ljhg" + "u".repeat(5)) == "ljlllllk"
}

const gaps: List<Text> = ["__", "__", "_,", "_.", "  "]

const draft_squares: List<Text> = [
  "  ", "  ", "o,", "o.", "~~", ">>", "dr", "gb", "br", "mr", "hb", "er",
]

test "any words and things can be played as a draft, and its keys lead to the stairs" (
  words: [(u8, u8); 7],
  things: [u8; 8],
  keys: List<u8>,
) {
  set_time_limit(120s)
  var order = ""
  for (word, gap) in words {
    if not order.is_empty() { order.add(gaps[gap % gaps.size]) }
    spelling = vocabulary[word % vocabulary.size].spelling()
    order.add(spelling.pad_end(spelling.size.round_up(2)))
  }

  yard = pick_squares(things, draft_squares)
  rows = ["", "@ {yard[..4].join("")}", "  >>{yard[4..].join("")}", order, ""]
  file = "room: A\n" + rows.map(row => "##{row}".pad_end(80, '#')).join("\n")
  var app = app_for(file, :draft), session = ui.Session.new((80, 24))
  for key in keys.first_items(30) {
    screen = press(edit session, edit app, ["h", "j", "k", "l", "g", "u", "r", "i"][key % 8])
    expect shows_reading(screen, app.game()) and wall_rows(screen) == 5
  }

  if keys_found(app, 0) is some(found) {
    var game = Game(app.game().room)
    for key in found.chars { expect play(edit game, "{key}") is :stepped | :rolled(_) }
    expect game.is_won()
  }
}
