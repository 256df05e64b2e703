// The walk to the stairs that `g` takes.
import extra/term_ui as ui
import /src/app { App }
import /src/game { Game }
import /src/helpers { built_in, chambers, pantry, solutions }
import /src/room { Spot }
import ./session {
  app_for, down, go_to, marks_on, press, quits_after, screen_after, screen_of, squeezed,
  to_the_comma,
}

const no_way = "There's no clear way to the stairs."
const arrival = "You reach the stairs! Press Enter to go on."

const above_the_period = Spot { column: 7, row: 2 }

test "the row of keys has g" {
  expect screen_after("")
    .ends_with("\n? rules  arrows move  g stairs  u undo  r restart  i hint  m map  q quit")
}

test "with no clear way, g says so, and is no move" {
  expect screen_after("g").contains(no_way)
  expect squeezed(screen_after("g").replace(no_way, "")) == squeezed(screen_after(""))
  expect screen_after("gu").contains("There's nothing to take back.") and quits_after("gq")
}

test "g finishes a room that's been solved, just as its steps do" {
  keys = to_the_comma + "g"
  expect screen_after(keys) == screen_after(solutions[0])
  expect screen_after(keys).contains(arrival) and screen_after(keys).contains("DOORS , AND")
  expect marks_on(screen_after(keys + "m")) == ["✓ 1"]
  expect screen_after(keys + "\r").contains("The Drawbridge")
}

test "in every room, g spares the walk after the last push" {
  number = each(0..chambers.size)
  var game = Game(chambers[number].room), last_push = 0
  for at, direction in chambers[number].solution {
    if game.step(direction) is :rolled(_) { last_push = at }
  }

  expect screen_after(solutions[number][..last_push + 1] + "g", number)
    == screen_after(solutions[number], number)
}

const landing = """
  room: The Landing
  solution: jhh
  ##############
  ######@ ######
  ##>>  o,  >>##
  ######  ######
  ##############
  """

test "g pushes no blot, and takes the nearer stairs, or else the left ones" {
  var app = app_for(landing)
  expect screen_of(edit app, "g").contains(no_way) and app.game().now.blots == app.game().room.blots
  (keys, column) = each(("jg", 1), ("jlg", 5))
  expect screen_of(edit app, keys).contains(arrival)
  expect app.game().now.apprentice == Spot { column, row: 2 }
}

test "one u takes back the whole walk, and the tick stays" {
  var app = app_for(pantry)
  expect screen_of(edit app, each("ljgu", "ljggu")).contains("DOORS . NEVER")
  expect app.game().now.apprentice == above_the_period
  expect marks_on(screen_of(edit app, "m")) == ["✓ 1"]
  screen = screen_of(edit app, "mug")
  expect screen.contains("DOORS __NEVER") and screen.contains(no_way)
}

test "a walk can be taken back after its room has been left and restarted" {
  var app = App.new(built_in)
  _ = screen_of(edit app, to_the_comma)
  above_the_comma = copy app.game().now
  expect screen_of(edit app, "g\r" + go_to(0)) == screen_after("")
  _ = screen_of(edit app, "u")
  expect app.game().is_won()
  _ = screen_of(edit app, "u")
  expect app.game().now == above_the_comma
}

test "on the stairs, g leaves even the notice alone" {
  keys = to_the_comma + "g" + each("", "i", "ru")
  expect screen_after(keys + "g") == screen_after(keys)
}

test "g does nothing on the map or the rules page, or as an answer to the question" {
  var app = app_for(pantry), session = ui.Session.new((80, 24))
  (page, way_back) = each(("m", "m"), ("?" + down, "?"), ("", ""))
  before = press(edit session, edit app, "lj" + page)
  expect press(edit session, edit app, if page.is_empty() { "qg" } else { "g" }) == before
  expect marks_on(press(edit session, edit app, way_back + "m")) == ["… 1"]
  expect app.game().now.apprentice == above_the_period
}

test "g does nothing on the ending page" {
  var app = app_for(pantry)
  ending = screen_of(edit app, "ljg\r")
  expect ending.contains("The end") and screen_of(edit app, "g") == ending
}
