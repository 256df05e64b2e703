// The player's way through the castle. This module knows nothing about the screen.
import ./castle { Chamber, chambers }
import ./game { Direction, Game }
import ./narration

pub type RoomNumber = Int where 0 <= it < chambers.size

pub type App {
  pub readonly number: RoomNumber,
  pub readonly game: Game,
  // What came of the last key.
  pub readonly notice: Text = "",
}

pub fn App.new() -> App { App { number: 0, game: Game(chambers[0].room) } }

pub fn App.chamber(self) -> read Chamber { chambers[@number] }

pub fn App.step(edit self, direction: Direction) {
  before = narration.active_things(@game)
  outcome = @game.step(direction)
  @notice = if @game.is_won() {
    "You reach the stairs! Press Enter to go on."
  } else {
    narration.narrate(outcome, @game, before)
  }
}

pub fn App.undo(edit self) {
  @notice = if @game.undo() { "" } else { "There's nothing to take back." }
}

pub fn App.restart(edit self) {
  @game.restart()
  @notice = "Everything is back where it started."
}

// Goes on to the next room, if the apprentice is on the stairs.
pub fn App.climb_stairs(edit self) {
  if @game.is_won() and RoomNumber.of(@number + 1) is some(next) { @enter(next) }
}

pub fn App.enter(edit self, number: RoomNumber) {
  @number = number
  @game = Game(chambers[number].room)
  @notice.clear()
}
