// Play in one room: steps, which may roll a blot, walks to the stairs, and taking moves back.
part arrangement, trials, walks

import ./room { Blot, Printed, Room, Spot, Tile }
import ./sentences { Mark, Marked, Sentence, cut_at_periods, sentences_of }
import ./servants { Fixture, Servants, Verdict, leave_cleared, verdicts_on }
import ./words { Token }

pub table Direction | across: Int | down: Int | key: Char {
  north             | 0           | -1        | 'k'
  south             | 0           | 1         | 'j'
  west              | -1          | 0         | 'h'
  east              | 1           | 0         | 'l'
}

pub fn keys_of(steps: [Direction]) -> Text { steps.map(step => "{step.key}").join("") }

pub fn next_to(spot: Spot, direction: Direction) -> Spot {
  Spot { column: spot.column + direction.across, row: spot.row + direction.down }
}

// All that can change in a room. Doors, guards and the rest follow from it.
pub data Position { apprentice: Spot, blots: List<Blot> }

// What came of a step. `barred` has what stopped the apprentice, and `stuck` what stopped a blot.
pub type Outcome = stepped | rolled(Blot) | barred(Tile) | stuck(Tile) | crowded | already_left

pub type Game {
  pub readonly room: Room,
  pub readonly now: Position,
  pub readonly past: List<Position>,
}
  claim is_legal(@room, start_of(@room)) and is_legal(@room, @now)
  claim every earlier in @past { is_legal(@room, earlier) }

  // Words never move, and nor do walls.
  claim every method { identical(@room, old @room) }

// What's true of a position after any moves at all.
fn is_legal(room: Room, position: Position) -> Bool {
  blots = position.blots
  has_same_blots = blots.size == room.blots.size
    and every i in 0..blots.size { blots[i].mark == room.blots[i].mark }
  are_apart = every i in 0..blots.size {
    blots[i].at != position.apprentice and every j in 0..i { blots[i].at != blots[j].at }
  }

  has_same_blots
    and are_apart
    and is_ground(room.tile_at(position.apprentice))
    and blots.all(blot => is_ground(room.tile_at(blot.at)))
}

fn is_ground(tile: Tile) -> Bool { tile is not :wall | :moat | :letters(_) }

pub fn Game.new(room: Room) -> Game {
  require is_legal(room, start_of(room))
  claim identical(result.room, room) and result.past.is_empty()
  claim result.now.apprentice == room.entrance and result.now.blots == room.blots

  Game { room, now: start_of(room), past: [] }
}

fn start_of(room: Room) -> Position { Position { apprentice: room.entrance, blots: room.blots } }

pub fn Game.is_won(self) -> Bool { @room.tile_at(@now.apprentice) is :stairs }

pub fn Game.mark_at(self, spot: Spot) -> Mark? {
  claim every mark: Mark { (result == mark) == @now.blots.has(Blot { at: spot, mark }) }

  @now.blots.first_where(blot => blot.at == spot)?.mark
}

// Looking through the blots for every gap and thing would be too slow in a room that's full of
// them.
fn Game.marks(self) -> Map<Spot, Mark> {
  claim every spot: Spot { result.get(spot) == @mark_at(spot) }

  var marks = Map<Spot, Mark>()
  for blot in @now.blots { marks[blot.at] = blot.mark }
  marks
}

// Has the servants read the floor as it is now. Nothing is kept from one reading to the next.
pub fn Game.servants(self) -> Servants {
  claim result.verdicts == verdicts_on(@sentences(), @fixtures().map(((_, fixture)) => fixture))

  fixtures = @fixtures().map(((_, fixture)) => fixture)
  sentences = @sentences()
  var servants = Servants()
  for sentence in sentences { servants.hear(sentence, fixtures) }

  servants
}

// Returns the sentences on the floor, in the order that they're read.
fn Game.sentences(self) -> List<Sentence> {
  claim result.map(sentence => sentence.tokens) == written_on_floor(@room.lines, @now.blots)

  marks = @marks()
  var sentences = List<Sentence>()
  for line in @room.lines {
    prove line.map(printed => @marked(printed, marks))
      == line.map(printed => as_marked(printed, @now.blots))
    sentences.append(sentences_of(line.map(printed => @marked(printed, marks))))
  }

  sentences
}

fn Game.marked(self, printed: Printed, marks: Map<Spot, Mark>) -> Marked {
  proved require every spot: Spot { marks.get(spot) == @mark_at(spot) }
  claim result == as_marked(printed, @now.blots)

  mark: Mark? = if printed.gap_after is some(gap) { marks.get(gap) } else { none }
  Marked { word: printed.word, mark }
}

// Returns the room's things, and where each is.
pub fn Game.fixtures(self) -> List<(Spot, Fixture)> {
  // Each is really there, and is occupied just when the apprentice or a blot is in its place.
  claim every (spot, fixture) in result {
    @room.tile_at(spot) == :thing(fixture.thing) and fixture.is_occupied == is_taken(@now, spot)
  }

  // None is left out.
  claim every spot: Spot {
    if @room.tile_at(spot) is :thing(_) { result.any(each => each.0 == spot) }
  }

  marks = @marks()
  var fixtures = List<(Spot, Fixture)>()
  for row, tiles in @room.tiles {
    for column, tile in tiles {
      invariant every spot: Spot {
        if (spot.row < row or (spot.row == row and spot.column < column))
            and @room.tile_at(spot) is :thing(_) {
          fixtures.any(each => each.0 == spot)
        }
      }

      :thing(thing) = tile else continue
      spot = Spot { column, row }
      is_occupied = @now.apprentice == spot or marks.has(spot)
      fixtures.push((spot, Fixture { thing, is_occupied }))
    }
  }

  fixtures
}

// Steps one square, and rolls a blot that's there one square farther.
pub fn Game.step(edit self, direction: Direction) -> Outcome {
  // A step moves the apprentice one square and is remembered, or else it changes nothing.
  claim if result is :stepped | :rolled(_) {
    @now.apprentice == next_to(old @now.apprentice, direction) and @past == old @past + [old @now]
  } else {
    identical(self, old self)
  }

  // A step is refused only if something is in its way, or the apprentice has reached the stairs.
  spec has_left = (old @room).tile_at(old @now.apprentice) is :stairs
  spec verdicts = (old self).servants().verdicts
  spec first = next_to(old @now.apprentice, direction)
  spec second = next_to(first, direction)
  claim (result is :stepped) == (not has_left and is_free(first, old self, verdicts))
  claim (result is :rolled(_))
    == (not has_left
      and (old @now.blots).any(blot => blot.at == first)
      and is_free(second, old self, verdicts)
      and @room.tile_at(second) is not :stairs)

  // Only a blot that's pushed moves, and it goes one square.
  claim every i, blot in old @now.blots {
    @now.blots[i].at
      == if blot.at == @now.apprentice { next_to(blot.at, direction) } else { blot.at }
  }

  // Nothing gets into an empty door, gate or post that the servants haven't cleared.
  claim every spot: Spot {
    if is_taken(@now, spot)
        and not is_taken(old @now, spot)
        and @room.tile_at(spot) is :thing(thing) {
      thing.noun == :bells or (old self).servants().have_cleared(thing)
    }
  }

  if @is_won() { return :already_left }
  ahead = next_to(@now.apprentice, direction)
  index = @now.blots.find_where(blot => blot.at == ahead) else {
    tile = @room.tile_at(ahead)
    if not @can_enter(tile) { return :barred(tile) }
    @move_to(Position { ..@now, apprentice: ahead })
    return :stepped
  }

  beyond = next_to(ahead, direction)
  tile = @room.tile_at(beyond)
  if @now.blots.any(blot => blot.at == beyond) { return :crowded }
  if tile is :stairs or not @can_enter(tile) { return :stuck(tile) }
  var blots = @now.blots
  blots[index].at = beyond
  @move_to(Position { apprentice: ahead, blots })
  :rolled(@now.blots[index])
}

// This is how claims speak of a step. It's never none, but as ordinary code with an optional
// result, it spares a proof from showing that it returns.
pub fn after_step(game: Game, direction: Direction) -> (Game, Outcome)? {
  var next = copy game
  outcome = next.step(direction)
  (next, outcome)
}

spec fn is_free(spot: Spot, game: Game, verdicts: [Verdict]) -> Bool {
  if is_taken(game.now, spot) { return false }
  :thing(thing) = game.room.tile_at(spot) else return is_ground(game.room.tile_at(spot))
  thing.noun == :bells or leave_cleared(verdicts, thing)
}

spec fn is_taken(position: Position, spot: Spot) -> Bool {
  position.apprentice == spot or any blot in position.blots { blot.at == spot }
}

// Returns whether there's a way onto a square that nothing stands on.
fn Game.can_enter(self, tile: Tile) -> Bool {
  match tile {
    :floor | :gap | :stairs => true
    :wall | :moat | :letters(_) => false
    :thing(thing) => @servants().let_pass(Fixture { thing, is_occupied: false })
  }
}

// Goes to the nearest stairs in one move. Returns false if he can't walk there without pushing a
// blot. On the stairs, he stays where he is.
pub fn Game.walk_to_stairs(edit self) -> Bool {
  // No blot moves, and he's either on the stairs or else nothing has changed.
  claim @now.blots == old @now.blots
  claim result == @is_won()
  claim if not result or (old self).is_won() { identical(self, old self) }

  // It's one move, to where the best walk would have led, and it's refused only if there's none.
  claim if not result { is_cut_off(old self) }
  claim if result and not (old self).is_won() {
    @past == old @past + [old @now]
      and any steps: List<Direction> { is_best_walk(old self, steps, @now.apprentice) }
  }

  if @is_won() { return true }
  walk = @best_walk() else return false
  @move_to(Position { ..@now, apprentice: walk.end })
  true
}

// Takes back the last move. Returns false if there's none.
pub fn Game.undo(edit self) -> Bool {
  claim result == not (old @past).is_empty()
  claim if result { old @past == @past + [@now] } else { identical(self, old self) }

  @now = @past.pop() else return false
  true
}

// Puts everything back where it started. This is a move too, so it can be taken back.
pub fn Game.restart(edit self) {
  claim is_restart_of(self, old self)

  start = start_of(@room)
  if @now != start { @move_to(start) }
}

// The room is as it started. If that's a change, an undo puts back the position from before it.
pub spec fn is_restart_of(game: Game, earlier: Game) -> Bool {
  game.now.apprentice == earlier.room.entrance
    and game.now.blots == earlier.room.blots
    and game.past == earlier.past + if game.now == earlier.now { [] } else { [earlier.now] }
}

// Returns the steps that led here from when everything last stood as at the start.
pub fn Game.steps_since_start(self) -> List<Direction> {
  var game = copy self, steps = List<Direction>()
  while not looks_like_start(@room, game.now) {
    later = game.now.apprentice
    if not game.undo() { panic("a game's first position is the start") }
    if Direction.all.first_where(each => next_to(game.now.apprentice, each) == later)
        is some(step) {
      steps.push(step)
    } else {
      // That move was a walk to the stairs. It may have crossed the start, so it's taken again, to
      // be taken back a step at a time.
      walk = game.best_walk() else panic("any other move is a restart, and leads to the start")
      for direction in walk.steps { _ = game.step(direction) }
    }
  }

  steps.reversed()
}

// Nobody can tell if two blots of one kind have changed places.
fn looks_like_start(room: Room, position: Position) -> Bool {
  position.apprentice == room.entrance and position.blots.all(blot => room.blots.has(blot))
}

fn Game.move_to(edit self, take next: Position) {
  proved require is_legal(@room, next)

  @past.push(replace(edit @now, next))
}
