// Quitting, and the question before it. small_window.tests has which row that takes.
import extra/term_ui as ui
import /src/app { App }
import /src/helpers { built_in, pantry_with_story, solutions }
import ./session { app_for, down, go_to, press, question, quits_after, screen_after, up }

test "q quits at once if no room has a tick or a move to take back" {
  expect quits_after(each("", "lu", "i", "r", go_to(1)) + each("", "?", "m") + "q")
}

test "q asks first if any room has a tick or a move to take back" {
  only_a_tick = solutions[0] + "u".repeat(solutions[0].size)
  keys = each("l", "lr", "l" + go_to(1), only_a_tick) + each("", "?", "m") + "q"
  expect not quits_after(keys) and screen_after(keys).ends_with(question)
  expect quits_after(keys + each("y", "q"))
}

test "q quits at once on the ending page, and asks again on the map from there" {
  whole_game = solutions.join("\r") + "\r"
  expect screen_after(whole_game).contains("The proofs are delivered")
  expect quits_after(whole_game + "q") and not quits_after(whole_game + "mq")
}

test "y quits only as an answer to the question" { expect not quits_after(each("y", "ly", "lqny")) }

test "the question leaves the reading in sight, and the key that takes it away is no move" {
  expect screen_after("lq").contains("obeyed    [OPEN (RED DOORS AND GATES)].")
  expect screen_after("lql") == screen_after("l")
}

// Every key that some page acts on, and some that are nearly y or q.
const other_keys: List<Text> = [
  "h",
  "j",
  "k",
  "l",
  "g",
  "u",
  "r",
  "i",
  "m",
  "?",
  "\r",
  "\t",
  " ",
  "\x1b",
  "\x7f",
  "\x08",
  up,
  down,
  "\x1b[5~",
  "\x1b[6~",
  "\x1b[H",
  "\x1b[F",
  "n",
  "Y",
  "Q",
  "\x19",
  "\x11",
  "\x1a",
]

test "any other key takes the question away and does nothing else, on any page" {
  var app = App.new(built_in), session = ui.Session.new((60, 10))
  before = press(edit session, edit app, "l" + each("", "?" + down, "m" + down))
  expect press(edit session, edit app, "q").ends_with(question)
  expect press(edit session, edit app, each(other_keys)) == before and not session.has_quit()
  expect app.game().past.size == 1
}

test "Enter takes the question away from the map, and chooses no room" {
  expect screen_after("lmq").contains("The castle") and screen_after("lmq").ends_with(question)
  expect screen_after("lmq\r") == screen_after("lm")
  expect screen_after("lmq\rq", size: (10, 3)).lines()[2].starts_with("Quit?")
}

fn pasted(text: Str) -> Text { "\x1b[200~{text}\x1b[201~" }

test "a paste is no answer to the question, and no move" {
  var app = app_for(pantry_with_story), session = ui.Session.new((80, 24))
  before = press(edit session, edit app, "l")
  asking = press(edit session, edit app, "q")
  expect asking.ends_with(question) and press(edit session, edit app, pasted("y")) == asking
  expect press(edit session, edit app, "n") == before
  expect press(edit session, edit app, pasted("jg")) == before and not session.has_quit()
}
