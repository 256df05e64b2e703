// The player's way through the castle. This module knows nothing about the screen.
import ./castle { Castle }
import ./castle_file { Chamber, max_rooms }
import ./game { Direction, Game, Position, after_step, is_finished_by, is_restart_of, shortfall_of }
import ./narration

pub type RoomNumber = Int where 0 <= it < max_rooms

pub type Page = floor | handbook | map(selected: RoomNumber) | ending

// A room is `begun` while it has no tick, but has a move to take back.
pub type Progress = untouched | begun | finished

pub type App {
  // This and the games are frozen because the whole app is copied at every key.
  pub readonly castle: Frozen<Castle>,
  pub page: Page = :floor,
  pub readonly number: RoomNumber,
  // One for each room.
  pub readonly games: List<Frozen<Game>>,
  // The rooms that are ticked off, each with the steps that last led to its stairs.
  pub readonly finished: Map<RoomNumber, List<Direction>> = Map(),
  // The rooms whose hints have been asked for.
  pub readonly hinted: Set<RoomNumber> = Set(),
  pub readonly is_asking_to_quit: Bool = false,
  // What came of the last key.
  pub readonly notice: Text = "",
}
  claim @number < @games.size and every number, _ in @finished { number < @games.size }
  claim every method { identical(@castle, old @castle) }

  // The words and walls that are played with are those of each room's plan.
  claim @games.size == @castle.chambers.size
  claim every number, game in @games { identical(game.room, @castle.chambers[number].room) }

  // A room is ticked off when the apprentice stands on its stairs, and then stays so.
  claim every method {
    every number: RoomNumber {
      if @finished.has(number) != (old @finished).has(number) {
        number == @number and @games[number].is_won() and @finished.has(number)
      }
    }
  }

  // A hint is given only when it's asked for, and is never taken away.
  claim every method except [give_hint] { identical(@hinted, old @hinted) }

  // No move, undo or restart leaves the room.
  claim every method except [climb_stairs, enter] { @number == old @number }

  // Nothing changes a room but the one that the apprentice is then in.
  claim every method {
    every number in 0..@games.size {
      if number != @number { identical(@games[number], old @games[number]) }
    }
  }

  // Apart from a move, an undo or a restart, a room changes only if it's entered on its stairs.
  claim every method except [step, walk_to_stairs, undo, restart] {
    every number in 0..@games.size {
      if not (old @games[number]).is_won() { identical(@games[number], old @games[number]) }
    }
  }

  // Only an undo forgets a position, in any room.
  claim every method except [undo] {
    every number in 0..@games.size {
      positions_in(old @games[number]).is_prefix_of(positions_in(@games[number]))
    }
  }

spec fn positions_in(game: Game) -> [Position] { game.past + [game.now] }

pub fn App.new(take castle: Castle) -> App {
  games = castle.chambers.map(chamber => Frozen.of(Game(chamber.room)))
  App { castle: Frozen.of(castle), number: 0, games }
}

// Returns the game in the room that the apprentice is in.
pub fn App.game(self) -> read Game { @games[@number].value }

pub fn App.chamber(self) -> read Chamber { @castle.chambers[@number] }

pub fn App.room_count(self) -> Size { @games.size }

pub fn App.progress_in(self, number: RoomNumber) -> Progress {
  if @finished.has(number) { return :finished }
  if @games[number].past.is_empty() { :untouched } else { :begun }
}

pub fn App.step(edit self, direction: Direction) {
  claim after_step(old @game(), direction) is some((next, _)) and identical(@game(), next)
  claim if @game().is_won() { @finished.has(@number) }

  before = narration.active_things(@game())
  outcome = @games[@number].edit_value(game => game.step(direction))
  if @game().is_won() {
    @reach_stairs()
  } else {
    @notice = narration.narrate(outcome, @game(), before)
  }
}

pub fn App.walk_to_stairs(edit self) {
  claim identical(@game(), after_walk(old @game()))
  claim if @game().is_won() and not (old @game()).is_won() { @finished.has(@number) }
  claim if (old @game()).is_won() { identical(self, old self) }

  if @game().is_won() { return }
  if @games[@number].edit_value(game => game.walk_to_stairs()) {
    @reach_stairs()
  } else {
    @notice = "There's no clear way to the stairs."
  }
}

spec fn after_walk(game: Game) -> Game {
  var next = copy game
  _ = next.walk_to_stairs()
  next
}

fn App.reach_stairs(edit self) {
  proved require @game().is_won()

  @tick_off()
  @notice = "You reach the stairs! Press Enter to go on."
}

// Ticks the room off, with the steps that led to its stairs this time.
fn App.tick_off(edit self) {
  proved require @game().is_won()

  @finished[@number] = @game().steps_since_start()
}

pub fn App.undo(edit self) {
  // Just the last move is taken back, if there is one.
  claim if (old @game().past).is_empty() {
    identical(@game(), old @game())
  } else {
    old @game().past == @game().past + [@game().now]
  }

  was_undone = @games[@number].edit_value(game => game.undo())
  @notice = if was_undone { "" } else { "There's nothing to take back." }

  // Undoing a restart can lead back to the stairs. The room may have been finished another way
  // since, but a draft prints the steps that led to where the apprentice last stood on them.
  if @game().is_won() { @tick_off() }
}

pub fn App.restart(edit self) {
  claim is_restart_of(@game(), old @game())

  @games[@number].edit_value(game => game.restart())
  @notice = "Everything is back where it started."
}

pub fn App.give_hint(edit self) {
  claim every number: RoomNumber {
    @hinted.has(number) == (number == @number or (old @hinted).has(number))
  }

  @hinted.add(@number)
  @notice = if @chamber().hint.is_empty() { "This room has no hint." } else { @chamber().hint }
}

// Goes on from the stairs to the next room that's unfinished, coming round to any that were
// skipped.
pub fn App.climb_stairs(edit self) {
  if not @game().is_won() { return }
  for ahead in 1..@room_count() {
    next = (@number + ahead) % @room_count()
    if not @finished.has(next) { return @enter(next) }
  }

  @page = :ending
}

// A room is found as it was left, unless that was on its stairs. Then it's restarted.
pub fn App.enter(edit self, number: RoomNumber) {
  require number < @room_count()

  spec left = old @games[number].value
  claim @number == number
  claim if left.is_won() { is_restart_of(@game(), left) } else { identical(@game(), left) }

  @page = :floor
  if number == @number and not @game().is_won() { return }
  @number = number
  if @game().is_won() { @games[number].edit_value(game => game.restart()) }
  @notice.clear()
}

// Returns the steps by which a room's stairs were last reached, if it's ticked off.
pub fn App.solution_found(self, number: RoomNumber) -> List<Direction>? {
  require number < @room_count()
  claim (result is not none) == @finished.has(number)
  claim if result is some(steps) {
    is_finished_by(@castle.chambers[number].room, steps, may_roll: true)
  }

  steps = try @finished.get(number)
  if shortfall_of(@castle.chambers[number].room, steps) is not none {
    panic("the steps that were taken don't lead to the stairs")
  }

  steps
}

// Returns true if the game may end at once. Otherwise the player is asked first.
pub fn App.request_quit(edit self) -> Bool {
  // No tick or move is lost without asking, and there's no question if there's nothing to lose.
  claim result
    == (@page is :ending
      or (@finished.is_empty() and every game in @games { game.past.is_empty() }))
  claim @is_asking_to_quit == not result

  has_work = any number in 0..@room_count() { @progress_in(number) != :untouched }
  @is_asking_to_quit = has_work and @page is not :ending
  not @is_asking_to_quit
}

pub fn App.stay(edit self) { @is_asking_to_quit = false }
