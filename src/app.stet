// The player's way through the castle. This module knows nothing about the screen.
import ./castle { Chamber, chambers }
import ./game { Direction, Game }
import ./narration

pub type RoomNumber = Int where 0 <= it < chambers.size

pub type Page = floor | handbook | plan(selected: RoomNumber) | ending

pub type App {
  pub page: Page = :floor,
  pub readonly number: RoomNumber,
  pub readonly game: Game,
  pub readonly finished: Set<RoomNumber> = Set(),
  // What came of the last key.
  pub readonly notice: Text = "",
}
  // The words and walls that are played with are those of the room's plan.
  claim identical(@game.room, chambers[@number].room)

  // A room is ticked off when the apprentice stands on its stairs, and then stays so.
  claim every method {
    every number: RoomNumber {
      if @finished.has(number) != (old @finished).has(number) {
        number == @number and @game.is_won() and @finished.has(number)
      }
    }
  }

  // No move, undo or restart leaves the room.
  claim every method except [climb_stairs, enter] { @number == old @number }

  // The moves made in a room are forgotten only on leaving it, or from its stairs.
  claim every method except [undo] {
    if @number == old @number and not (old @game).is_won() {
      (old @game.past).is_prefix_of(@game.past)
    }
  }

pub fn App.new() -> App { App { number: 0, game: Game(chambers[0].room) } }

pub fn App.chamber(self) -> read Chamber { chambers[@number] }

pub fn App.step(edit self, direction: Direction) {
  claim identical(@game, after_step(old @game, direction))
  claim if @game.is_won() { @finished.has(@number) }

  before = narration.active_things(@game)
  outcome = @game.step(direction)
  if @game.is_won() {
    @finished.add(@number)
    @notice = "You reach the stairs! Press Enter to go on."
  } else {
    @notice = narration.narrate(outcome, @game, before)
  }
}

spec fn after_step(game: Game, direction: Direction) -> Game {
  var next = copy game
  _ = next.step(direction)
  next
}

pub fn App.undo(edit self) {
  // Just the last move is taken back, if there is one.
  claim if (old @game.past).is_empty() {
    identical(@game, old @game)
  } else {
    old @game.past == @game.past + [@game.now]
  }

  @notice = if @game.undo() { "" } else { "There's nothing to take back." }
}

pub fn App.restart(edit self) {
  // The room is as it started, and the position before that is the one that an undo puts back.
  claim @game.now.apprentice == @game.room.entrance and @game.now.blots == @game.room.blots
  claim @game.past == old @game.past + if @game.now == old @game.now { [] } else { [old @game.now] }

  @game.restart()
  @notice = "Everything is back where it started."
}

pub fn App.give_hint(edit self) { @notice = chambers[@number].hint }

// Goes on from the stairs to the next room that's unfinished, coming round to any that were
// skipped.
pub fn App.climb_stairs(edit self) {
  if not @game.is_won() { return }
  for ahead in 1..chambers.size {
    next = (@number + ahead) % chambers.size
    if not @finished.has(next) { return @enter(next) }
  }

  @page = :ending
}

// A room is entered afresh, unless the apprentice is already at work in it.
pub fn App.enter(edit self, number: RoomNumber) {
  @page = :floor
  if number == @number and not @game.is_won() { return }
  @number = number
  @game = Game(chambers[number].room)
  @notice.clear()
}
