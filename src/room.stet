// The parts of a room that never change, and how they're read from a floor plan.
// README.md has the table of a plan's squares.
import ./sentences { Mark }
import ./servants { Thing }
import ./words { Color, Noun, Token, word_named }

pub data Spot { column: Int, row: Int }

pub type Tile = wall | moat | floor | stairs | gap | letters(Text) | thing(Thing)

pub data Blot { at: Spot, mark: Mark }

// A word on the floor. The last of a line has no gap after it.
pub data Printed { word: Token, start: Spot, gap_after: Spot? }

pub data Room {
  tiles: List<List<Tile>>,
  // In the order that the servants read them: from the top, and from the left.
  lines: List<List<Printed>>,
  entrance: Spot,
  blots: List<Blot>,
}

pub type BadPlan =
  | unknown_square(Text)
  | unknown_word(Text)
  | stray_gap(Spot)
  | no_entrance
  | second_entrance

// All that's outside the plan is wall.
pub fn Room.tile_at(self, spot: Spot) -> Tile {
  row = @tiles.get(spot.row) else return :wall
  row.get(spot.column) else :wall
}

// A plan that's being read a row at a time, so that a fault can be put down to its row.
pub type Plan {
  pub readonly tiles: List<List<Tile>> = [],
  lines: List<List<Printed>> = [],
  entrance: Spot? = none,
  blots: List<Blot> = [],
}

pub fn Plan.new() -> Plan { Plan {} }

pub fn Plan.add_row(edit self, text: Str) {
  row = @tiles.size
  squares = text.char_list().chunks(2).map(pair => pair.map(char => "{char}").join(""))
  @tiles.push(squares.map(square => tile_of(square)))
  @lines.append(lines_in(@tiles[row], row))
  for column, square in squares {
    at = Spot { column, row }
    if mark_in(square) is some(mark) { @blots.push(Blot { at, mark }) }
    if square == "@ " {
      if @entrance is not none { fail BadPlan.second_entrance }
      @entrance = at
    }
  }
}

pub fn Plan.into_room(take self) -> Room {
  entrance = @entrance else fail BadPlan.no_entrance
  Room { tiles: @tiles, lines: @lines, entrance, blots: @blots }
}

table mark_in(square: Str) -> Mark? {
  "o," or "_," => :comma
  "o." or "_." => :period
  else         => none
}

fn tile_of(square: Str) -> Tile {
  match square {
    "##" => :wall
    "~~" => :moat
    ">>" => :stairs
    "  " | "@ " | "o," | "o." => :floor
    "__" | "_," | "_." => :gap
    _ if square.bytes is ['A'..='Z', 'A'..='Z' | ' '] => :letters(square)
    else => :thing(thing_in(square) else fail BadPlan.unknown_square(square))
  }
}

fn thing_in(square: Str) -> Thing? {
  [first, second] = square.bytes else return none
  Thing { noun: try noun_for(first), color: try color_for(second) }
}

table noun_for(letter: u8) -> Noun? {
  'd'  => :doors
  'g'  => :gates
  'b'  => :bridges
  'm'  => :guards
  'h'  => :hounds
  'e'  => :bells
  else => none
}

table color_for(letter: u8) -> Color? {
  'r'  => :red
  'b'  => :blue
  else => none
}

// Finds the lines of words in one row of tiles.
fn lines_in(tiles: [Tile], row: Int) -> List<List<Printed>> {
  var lines = List<List<Printed>>(), line = List<Printed>(), spelling = ""
  for column, tile in tiles {
    next = tiles.get(column + 1) else :wall
    if tile is :gap and (line.is_empty() or next is not :letters(_)) {
      fail BadPlan.stray_gap(Spot { column, row })
    }

    :letters(letters) = tile else continue
    spelling.add(letters)
    if next is :letters(_) { continue }

    // Only a word's last square may be padded.
    word = word_named(spelling.trim()) else fail BadPlan.unknown_word(spelling.trim())
    start = Spot { column: column + 1 - spelling.size / 2, row }
    spelling.clear()
    gap_after: Spot? = if next is :gap { Spot { column: column + 1, row } } else { none }
    line.push(Printed { word, start, gap_after })
    if gap_after is none { lines.push(replace(edit line, [])) }
  }

  lines
}
