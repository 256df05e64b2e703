import ./helpers { play }
import ./room { Room }

fn drawn(game: Game, size: (Int, Int)) -> Frame {
  var frame = Frame.new(size)
  draw(edit frame, game)
  frame
}

const cell = """
  ####@ ########
  ##  o,o.~~>>##
  OPEN__DOORS db
  ####  hrmbgrbb
  """

test "a blot hatches in a gap, and curls up outside it" {
  var game = Game(Room.from_plan(cell))
  expect drawn(game, (14, 4)).text().lines()
    == ["▒▒▒▒@ ▒▒▒▒▒▒▒▒", "▒▒· ●~● ~~▄█▒▒", "OPEN__DOORS ∩b", "▒▒▒▒· ♞r♜b#r/b"]
  _ = play(edit game, "j")
  expect drawn(game, (14, 4)).text().contains("OPEN, DOORS")
  _ = play(edit game, "j")
  expect drawn(game, (14, 4)).text().contains("OPEN@ DOORS ∩b\n▒▒▒▒●~")
}

fn is_door_solid(game: Game) -> Bool {
  drawn(game, (14, 4)).runs()[2].any(run => run.text.ends_with("b") and run.style.reverse)
}

test "a door is drawn solid only while it bars the way" {
  var game = Game(Room.from_plan(cell))
  expect not is_door_solid(game)
  _ = play(edit game, "j")
  expect is_door_solid(game)
}

// Returns the words of a one-row room that are written in a wanted style.
fn words_in(plan: Str, is_wanted: fn(Style) -> Bool) -> List<Text> {
  runs = drawn(Game(Room.from_plan(plan)), (plan.size, 1)).runs()[0]
  runs.filter(run => is_wanted(run.style)).map(run => run.text.trim())
}

test "the words on the floor show how they're read" {
  red = ink(:red)
  expect words_in("@ OPEN__RED __DOORS __AND __GATES ", style => style.color == red)
    == ["RED", "DOORS", "AND", "GATES"]
  expect words_in("@ OPEN__RED __DOORS _,AND __GATES ", style => style.color == red)
    == ["RED", "DOORS"]

  line = "@ AND _,AND _.NEVER _,SHUT__DOORS _,AND __OPEN__GATES "
  expect words_in(line, style => style == nonsense) == ["AND", "AND"]
  expect words_in(line, style => style.background == faded_paper) == ["NEVER", "SHUT", "DOORS"]
  expect words_in(line, style => style.background == paper) == ["AND", "OPEN", "GATES"]
}

test "the apprentice is in sight in any window" {
  game = Game(Room.from_plan(each(cell, "@ ######\n########", "########\n########\n######@ ")))
  expect drawn(game, (each(1..16), each(1..6))).text().contains("@")
}

test "the legend names only what's in the room" {
  expect legend(Game(Room.from_plan("@ o.erdb>>"))).map(run => run.text).join("")
    == "● period  Π door  Ω bell  ▄█ exit"
}
