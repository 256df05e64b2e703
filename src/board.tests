import ./helpers { chambers, drawn, game_in, play, room_from, solutions, squares_of }
import ./room { Blot, Room }

const cell = """
  ####@ ########
  ##  o,o.~~>>##
  OPEN__DOORS db
  ####  hrmbgrbb
  """

test "a blot hatches in a gap, and curls up outside it" {
  var game = game_in(cell)
  expect drawn(game, (14, 4)).text().lines()
    == ["▒▒▒▒@ ▒▒▒▒▒▒▒▒", "▒▒· ●~● ~~▄█▒▒", "OPEN__DOORS ∩b", "▒▒▒▒· ♞r♜b#r/b"]
  _ = play(edit game, "j")
  expect drawn(game, (14, 4)).text().contains("OPEN, DOORS")
  _ = play(edit game, "j")
  expect drawn(game, (14, 4)).text().contains("OPEN@ DOORS ∩b\n▒▒▒▒●~")
}

fn is_door_solid(game: Game) -> Bool {
  drawn(game, (14, 4)).runs()[2].any(run => run.text.ends_with("b") and run.style.reverse)
}

test "a door is drawn solid only while it bars the way" {
  var game = game_in(cell)
  expect not is_door_solid(game)
  _ = play(edit game, "j")
  expect is_door_solid(game)
}

test "a blot or the apprentice is drawn on whatever it stands on" {
  ground = each("  ", "dr", "db", "gr", "gb", "br", "bb", "mr", "mb", "hr", "hb", "er", "eb")
  room = room_from("@ {ground}##")
  at = Spot { column: 1, row: 0 }
  expect squares_of(Game(Room { ..room, blots: [Blot { at, mark: :comma }] }))[0][1] == "●~"
  expect squares_of(Game(Room { ..room, blots: [Blot { at, mark: :period }] }))[0][1] == "● "
  expect squares_of(Game(Room { ..room, entrance: at }))[0][..2] == ["· ", "@ "]
}

test "a thing is drawn as open just when it can be stepped into" {
  (letter, verb, nouns, barred, open) = each(
    ("d", "OPEN", "DOORS ", "Π", "∩"),
    ("g", "OPEN", "GATES ", "#", "∩"),
    ("b", "LOWER ", "BRIDGES ", "/", "="),
    ("m", "DISMISS ", "GUARDS", "♜", "◦"),
    ("h", "DISMISS ", "HOUNDS", "♞", "◦"),
  )
  var game = game_in("{letter}b@ {letter}r\n{verb}__RED __{nouns}")
  expect squares_of(game)[0][..3] == ["{barred}b", "@ ", "{open}r"]
  expect play(edit game, "h") is :barred(_) and play(edit game, "l") == :stepped
}

// Checks that the words are where the plan has them, and that the blots drawn are the room's own.
fn check_picture(game: Game) {
  var blots = List<Blot>(), apprentices = List<Spot>()
  for row, squares in squares_of(game) {
    for column, square in squares {
      at = Spot { column, row }
      tile = game.room.tile_at(at)
      if tile is :letters(letters) { expect square == letters }
      if square == "@ " { apprentices.push(at) }
      if square == if tile is :gap { ", " } else { "●~" } { blots.push(Blot { at, mark: :comma }) }
      if square == if tile is :gap { ". " } else { "● " } { blots.push(Blot { at, mark: :period }) }
    }
  }

  expect apprentices == [game.now.apprentice]
  expect blots == game.now.blots.sorted_by(blot => (blot.at.row, blot.at.column))
}

test "all the way through each room, every blot is drawn once and the words stay put" {
  number = each(0..chambers.size)
  var game = Game(chambers[number].room)
  check_picture(game)
  for key in solutions[number].chars {
    _ = play(edit game, "{key}")
    check_picture(game)
  }
}

// Returns the words of a one-row room that are written in a wanted style.
fn words_in(plan: Str, is_wanted: fn(Style) -> Bool) -> List<Text> {
  runs = drawn(game_in(plan), (plan.size, 1)).runs()[0]
  runs.filter(run => is_wanted(run.style)).map(run => run.text.trim())
}

test "the words on the floor show how they're read" {
  red = ink(:red)
  expect words_in("@ OPEN__RED __DOORS __AND __GATES ", style => style.color == red)
    == ["RED", "DOORS", "AND", "GATES"]
  expect words_in("@ OPEN__RED __DOORS _,AND __GATES ", style => style.color == red)
    == ["RED", "DOORS"]
  expect words_in("@ OPEN__RED __DOORS _,AND __BLUE__GATES ", style => style.color == ink(:blue))
    == ["BLUE", "GATES"]

  line = "@ AND _,AND _.NEVER _,SHUT__DOORS _,AND __OPEN__GATES "
  expect words_in(line, style => style == nonsense) == ["AND", "AND"]
  expect words_in(line, style => style.background == faded_paper) == ["NEVER", "SHUT", "DOORS"]
  expect words_in(line, style => style.background == paper) == ["AND", "OPEN", "GATES"]
}

test "the apprentice is in sight in any window" {
  game = game_in(each(cell, "@ ######\n########", "########\n########\n######@ "))
  expect drawn(game, (each(1..16), each(1..6))).text().contains("@")
}

// Returns each character that's drawn, by how far it is from the apprentice.
fn around_apprentice(game: Game, size: (Int, Int)) -> Map<(Int, Int), Char> {
  rows = drawn(game, size).text().lines().map(line => line.char_list())
  top = rows.find_where(chars => chars.has('@')) else panic("the apprentice isn't drawn")
  left = rows[top].find('@') else panic("that row has the apprentice")
  var found = Map<(Int, Int), Char>()
  for row, chars in rows {
    for column, char in chars {
      if char != ' ' { found[(column - left, row - top)] = char }
    }
  }

  found
}

test "when the room scrolls, its words and blots keep their places in it" {
  number = each(0..chambers.size)
  var game = Game(chambers[number].room)
  for keys in solutions[number].bytes.chunks(10) {
    _ = play(edit game, keys.utf8_lossy())
    whole = around_apprentice(game, (80, 14))
    for size in [(31, 14), (80, 4), (20, 5)] {
      expect around_apprentice(game, size).all((offset, char) => whole.get(offset) == char)
    }
  }
}

test "the legend names only what's in the room" {
  expect legend(game_in("@ o.erdb>>")).map(run => run.text).join("")
    == "● period  Π door  Ω bell  ▄█ exit"
}
