// Play in one room: walking, rolling blots, and taking moves back.
import ./room { Blot, Printed, Room, Spot, Tile }
import ./sentences { Mark, Marked, sentences_of }
import ./servants { Fixture, Servants }

pub table Direction | across: Int | down: Int {
  north             | 0           | -1
  south             | 0           | 1
  west              | -1          | 0
  east              | 1           | 0
}

pub fn next_to(spot: Spot, direction: Direction) -> Spot {
  Spot { column: spot.column + direction.across, row: spot.row + direction.down }
}

// All that can change in a room. Doors, guards and the rest follow from it.
pub data Position { apprentice: Spot, blots: List<Blot> }

// What came of a step. `barred` has what stopped the apprentice, and `stuck` what stopped a blot.
pub type Outcome = walked | rolled(Blot) | barred(Tile) | stuck(Tile) | crowded | already_left

pub type Game {
  pub readonly room: Room,
  pub readonly now: Position,
  pub readonly past: List<Position>,
}

pub fn Game.new(room: Room) -> Game { Game { room, now: start_of(room), past: [] } }

fn start_of(room: Room) -> Position { Position { apprentice: room.entrance, blots: room.blots } }

pub fn Game.is_won(self) -> Bool { @room.tile_at(@now.apprentice) is :stairs }

pub fn Game.mark_at(self, spot: Spot) -> Mark? {
  @now.blots.first_where(blot => blot.at == spot)?.mark
}

// Has the servants read the floor as it is now. Nothing is kept from one reading to the next.
pub fn Game.servants(self) -> Servants {
  fixtures = @fixtures().map(((_, fixture)) => fixture)
  var servants = Servants()
  for line in @room.lines {
    for sentence in sentences_of(line.map(printed => @marked(printed))) {
      servants.hear(sentence, fixtures)
    }
  }

  servants
}

fn Game.marked(self, printed: Printed) -> Marked {
  mark = if printed.gap_after is some(gap) { @mark_at(gap) } else { none }
  Marked { word: printed.word, mark }
}

// Returns the room's things, and where each is.
pub fn Game.fixtures(self) -> List<(Spot, Fixture)> {
  var fixtures = List<(Spot, Fixture)>()
  for row, tiles in @room.tiles {
    for column, tile in tiles {
      :thing(thing) = tile else continue
      spot = Spot { column, row }
      is_occupied = @now.apprentice == spot or @mark_at(spot) is not none
      fixtures.push((spot, Fixture { thing, is_occupied }))
    }
  }

  fixtures
}

// Walks one square, and rolls a blot that's there one square farther.
pub fn Game.step(edit self, direction: Direction) -> Outcome {
  if @is_won() { return :already_left }
  servants = @servants()
  ahead = next_to(@now.apprentice, direction)
  index = @now.blots.find_where(blot => blot.at == ahead) else {
    tile = @room.tile_at(ahead)
    if not can_enter(tile, servants) { return :barred(tile) }
    @move_to(Position { ..@now, apprentice: ahead })
    return :walked
  }

  beyond = next_to(ahead, direction)
  tile = @room.tile_at(beyond)
  if @now.blots.any(blot => blot.at == beyond) { return :crowded }
  if tile is :stairs or not can_enter(tile, servants) { return :stuck(tile) }
  var blots = @now.blots
  blots[index].at = beyond
  @move_to(Position { apprentice: ahead, blots })
  :rolled(@now.blots[index])
}

// Returns whether there's a way onto a square that nothing stands on.
fn can_enter(tile: Tile, servants: Servants) -> Bool {
  match tile {
    :floor | :gap | :stairs => true
    :wall | :moat | :letters(_) => false
    :thing(thing) => servants.let_pass(Fixture { thing, is_occupied: false })
  }
}

// Takes back the last move. Returns false if there's none.
pub fn Game.undo(edit self) -> Bool {
  @now = @past.pop() else return false
  true
}

// Puts everything back where it started. This is a move too, so it can be taken back.
pub fn Game.restart(edit self) {
  start = start_of(@room)
  if @now != start { @move_to(start) }
}

fn Game.move_to(edit self, take next: Position) { @past.push(replace(edit @now, next)) }
