// The player's way through the castle. This module knows nothing about the screen.
import ./castle { Chamber, chambers }
import ./game { Direction, Game }

pub type RoomNumber = Int where 0 <= it < chambers.size

pub type App { pub readonly number: RoomNumber, pub readonly game: Game }

pub fn App.new() -> App { App { number: 0, game: Game(chambers[0].room) } }

pub fn App.chamber(self) -> read Chamber { chambers[@number] }

pub fn App.step(edit self, direction: Direction) { _ = @game.step(direction) }

pub fn App.undo(edit self) { _ = @game.undo() }

pub fn App.restart(edit self) { @game.restart() }

// Goes on to the next room, if the apprentice is on the stairs.
pub fn App.climb_stairs(edit self) {
  if @game.is_won() and RoomNumber.of(@number + 1) is some(next) { @enter(next) }
}

pub fn App.enter(edit self, number: RoomNumber) {
  @number = number
  @game = Game(chambers[number].room)
}
