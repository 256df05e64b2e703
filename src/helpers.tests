import extra/tui { Frame }
import ./board
import ./castle { Castle }
import ./castle_file { Chamber }
import ./game { Direction, Game, Outcome, keys_of }
import ./room { Blot, Plan, Room, Spot }
import ./sentences { Marked, Sentence, sentences_of }
import ./words { Token, word_named }

// Returns the tokens of a sentence such as "OPEN RED DOORS, AND GATES".
pub fn tokens_of(sentence: Str) -> List<Token> {
  var tokens = List<Token>()
  for word in sentence.replace(",", " ,").words() {
    tokens.push(if word == "," { :comma } else { word_named(word) else panic("no word {word}") })
  }

  tokens
}

// Returns the sentences of a line such as "OPEN DOORS. SHUT GATES".
pub fn read_line(line: Str) -> List<Sentence> {
  sentences_of(line.words().map(written => Marked {
    word: word_named(written.trim_suffix(",").trim_suffix(".")) else panic("no word {written}"),
    mark: if written.ends_with(",") {
      :comma
    } else if written.ends_with(".") {
      :period
    } else {
      none
    },
  }))
}

// Unlike a plan in a castle's file, this may have any shape, and needs no walls or stairs.
pub fn room_from(drawing: Str) -> Room {
  var plan = Plan()
  for text in drawing.lines() { plan.add_row(text) }
  plan.into_room()
}

pub fn game_in(drawing: Str) -> Game { Game(room_from(drawing)) }

// Makes the moves that these keys stand for, and returns what came of the last h, j, k or l.
pub fn play(edit game: Game, keys: Str) -> Outcome? {
  var outcome: Outcome? = none
  for key in keys.chars {
    match key {
      'g' => _ = game.walk_to_stairs()
      'r' => game.restart()
      else => outcome = game.step(direction_for(key))
    }
  }

  outcome
}

pub fn steps_for(keys: Str) -> List<Direction> { keys.char_list().map(key => direction_for(key)) }

fn direction_for(key: Char) -> Direction {
  match key {
    'h' => :west
    'j' => :south
    'k' => :north
    'l' => :east
    else => panic("{key} isn't a direction")
  }
}

// Searches for a way to the stairs that rolls no blot.
fn can_walk_out(edit game: Game, edit seen: Set<Spot>) -> Bool {
  if game.is_won() { return true }
  seen.add(game.now.apprentice)
  for direction in Direction.all {
    outcome = game.step(direction)
    if outcome is :stepped
        and not seen.has(game.now.apprentice)
        and can_walk_out(edit game, edit seen) {
      return true
    }

    if outcome is :stepped | :rolled(_) { _ = game.undo() }
  }

  false
}

pub fn is_open(room: Room) -> Bool {
  var game = Game(room), seen = Set<Spot>()
  can_walk_out(edit game, edit seen)
}

// Tries every way that rolls no blot, and notes the fewest steps that reach each square.
fn wander(edit game: Game, distance: Int, edit fewest: Map<Spot, Int>) {
  if fewest.get(game.now.apprentice) is some(known) and known <= distance { return }
  fewest[game.now.apprentice] = distance
  for direction in Direction.all {
    outcome = game.step(direction)
    if outcome is :stepped { wander(edit game, distance + 1, edit fewest) }
    if outcome is :stepped | :rolled(_) { _ = game.undo() }
  }
}

// A slow model of which stairs `g` leads to, and how many steps away they are.
pub fn nearest_stairs(game: Game) -> (Spot, Int)? {
  var wanderer = copy game, fewest = Map<Spot, Int>()
  wander(edit wanderer, 0, edit fewest)
  fewest
    .map((spot, distance) => (spot, distance))
    .filter(((spot, _)) => game.room.tile_at(spot) is :stairs)
    .sorted_by(((spot, distance)) => (distance, spot.row, spot.column))
    .first()
}

// Turns generated numbers into squares of a plan, each of one of these kinds.
pub fn pick_squares(choices: [u8], kinds: [Text]) -> List<Text> {
  choices.map(choice => kinds[choice % kinds.size])
}

pub fn drawn(game: Game, size: (Int, Int)) -> Frame {
  var frame = Frame.new(size)
  board.draw(edit frame, game)
  frame
}

// Returns the two characters that are drawn for each square, in a window that's just large enough.
pub fn squares_of(game: Game) -> List<List<Text>> {
  tiles = game.room.tiles
  width = tiles[0].size
  drawn(game, (2 * width, tiles.size)).text().lines().map(line => {
    chars = line.char_list().map(char => "{char}")
    List.filled_by(width, at => (chars.get(2 * at) else " ") + (chars.get(2 * at + 1) else " "))
  })
}

pub const built_in = Castle.built_in()
pub const chambers: List<Chamber> = built_in.chambers

// The keys that finish each room of the castle.
pub const solutions: List<Text> = chambers.map(chamber => keys_of(chamber.solution))

// Returns every way of putting none, some or all of a room's blots in its gaps.
pub fn arrangements_of(room: Room) -> List<List<Blot>> {
  gaps = room.lines.flat_map(line => line.filter_map(printed => printed.gap_after))
  var found: List<List<Blot>> = [[]]
  for blot in room.blots {
    for placed in copy found {
      for at in gaps.filter(gap => placed.all(other => other.at != gap)) {
        found.push(placed + [Blot { at, mark: blot.mark }])
      }
    }
  }

  found
}

// A sound castle of one room, in eight lines.
pub const pantry = """
  room: The Pantry
  hint: Cut off the NEVER.
  solution: ljlllllk
  ############################
  ##          @         ##>>##
  ##            o.      db  ##
  ##OPEN__DOORS __NEVER ######
  ############################

  """

pub const pantry_story = "The cook has thought better of her order."

// The Pantry as README.md has it.
pub const pantry_with_story = pantry.replace("hint:", "story: {pantry_story}\nhint:")

// Its solution works, but so does walking straight to the stairs.
pub const porch = """
  room: The Porch
  solution: jlkllllllllllllll
  ####################################
  ##@                         erdb>>##
  ##  o,                    ##########
  ##                        ##########
  ##OPEN__DOORS __IF__BELLS __RING####
  ####################################

  """
