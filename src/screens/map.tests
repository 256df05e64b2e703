// The way through the castle: the stairs, the map and the ending.
import /src/app { App }
import /src/helpers { built_in, chambers, pantry, pantry_with_story, solutions }
import ./session { app_for, down, go_to, marks_on, screen_after, screen_of, to_the_comma }

test "Enter goes on to the next room, but only from the stairs" {
  expect screen_after("\r").contains("The Gatehouse")
  expect screen_after(solutions[0]).contains("Press Enter")
  expect screen_after(solutions[0] + "\r").contains("The Drawbridge")
}

test "the stairs lead to where the next room was left" {
  expect screen_after(go_to(1) + "kk" + go_to(0) + solutions[0] + "\r")
    == screen_after("kk", room: 1)
}

test "the map leads to any room, and ticks those that are finished" {
  expect screen_after("m" + down + down + "\r").contains("The Scullery  room 3")
  expect screen_after(solutions[0] + "\rm")
    .contains("✓  1  The Gatehouse\n    2  The Drawbridge  @")
}

test "the map and the stairs reach all of 99 rooms" {
  var app = app_for(pantry.repeat(99))
  expect screen_of(edit app, "m\x1b[F\r").contains("room 99 of 99")
  expect screen_of(edit app, "ljlllllk\r").contains("room 1 of 99")
  expect screen_of(edit app, "ljlllllk\r".repeat(98)).contains("all 99 rooms finished")
}

test "a look at the map doesn't disturb the room" {
  expect screen_after(to_the_comma + each("mm", "m\r", "m{down}\x1b")) == screen_after(to_the_comma)
}

test "leaving the map without choosing doesn't restart a room from its stairs" {
  expect screen_after(solutions[0] + each("mm", "m\x1b")) == screen_after(solutions[0])
}

// What each room keeps.

test "a room keeps its position and its moves while the apprentice is in another" {
  var app = App.new(built_in)
  expect screen_of(edit app, to_the_comma + go_to(1) + "kk" + go_to(0))
    .contains("[OPEN (RED DOORS), AND (GATES)].")
  expect screen_of(edit app, "u").contains("[OPEN (RED DOORS AND GATES)].")
  expect screen_of(edit app, go_to(1)) == screen_after("kk", room: 1)
  expect screen_of(edit app, "uu") == screen_after("", room: 1)
  expect screen_of(edit app, "u").contains("There's nothing to take back.")
}

test "a restart leaves the other rooms alone" {
  expect screen_after("ll" + go_to(1) + "kkr" + go_to(0)) == screen_after("ll")
}

test "a room that was left from its stairs is restarted, and one undo goes back to them" {
  var app = App.new(built_in)
  _ = screen_of(edit app, solutions[0])
  on_the_stairs = copy app.game().now
  expect screen_of(edit app, each("\r", "") + go_to(0)) == screen_after("")
  expect screen_of(edit app, "m").contains("✓  1  The Gatehouse  @")
  expect screen_of(edit app, "mu").contains("DOORS , AND") and app.game().now == on_the_stairs
  expect screen_of(edit app, "\r").contains("The Drawbridge")
}

// The marks on the map.

test "the map tells a room that's begun from one that's finished" {
  screen = screen_after(go_to(1) + "kk" + go_to(0) + solutions[0] + "\rm")
  expect marks_on(screen) == ["✓ 1", "… 2"] and screen.contains("1 of 13 rooms finished")
  expect screen.contains("✓  1  The Gatehouse\n …  2  The Drawbridge  @")
}

test "a room is marked as begun just while it has a move to take back" {
  expect marks_on(screen_after(each("l", "lh", "lr", "lru") + "m")) == ["… 1"]
  expect marks_on(screen_after(each("", "lu", "lruu", "r", "i") + "m")).is_empty()
}

test "a tick stays when every move has been taken back" {
  expect marks_on(screen_after(solutions[0] + "u".repeat(solutions[0].size) + "m")) == ["✓ 1"]
}

// The ending.

test "the game ends once every room is finished, even if some were skipped" {
  var app = App.new(built_in)
  app.enter(2)
  for at in 0..chambers.size {
    screen = screen_of(edit app, solutions[(2 + at) % chambers.size] + "\r")
    expect screen.contains("The proofs are delivered") == (at == chambers.size - 1)
  }

  expect screen_of(edit app, "m\r").contains("nonsense  LOWER BRIDGES DISMISS GUARDS")
}

test "a castle from a file has the same keys and rules, and an ending with no Queen" {
  var app = app_for(pantry)
  start = screen_of(edit app, "")
  expect start.starts_with("The Pantry  room 1 of 1\n")
  expect start.contains("withheld  [OPEN (DOORS) NEVER].")
  expect screen_of(edit app, "lj").contains("obeyed    [OPEN (DOORS)].\nnonsense  NEVER")
  ending = screen_of(edit app, "lllllk\r")
  expect ending.contains("You've found your way through the castle.")
  expect not ending.contains("Queen") and not ending.contains("APPRENTICE")
  expect screen_of(edit app, "m").contains("1 of 1 room finished")
}

test "Esc from the ending's map leads to the last room's stairs, and Enter to the ending again" {
  var app = app_for(pantry_with_story)
  ending = screen_of(edit app, "ljg\r")
  expect ending.starts_with("The end  1 room finished\n")
  expect screen_of(edit app, "m\x1b").starts_with("The Pantry") and app.game().is_won()
  expect screen_of(edit app, "\r") == ending
}
