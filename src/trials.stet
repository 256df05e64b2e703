// The two trials of a room: that its solution finishes it, and that walking alone doesn't.
part of game

// Why some steps don't finish a room. They're numbered from 1.
pub type Shortfall = refused(number: Int, outcome: Outcome) | stairs_not_reached

// Returns none if no step is refused and the last reaches the stairs.
pub fn shortfall_of(room: Room, steps: [Direction]) -> Shortfall? {
  claim if result is none { is_finished_by(room, steps, may_roll: true) }

  var game = Game(room)
  spec start = game
  for at, direction in steps {
    invariant after_steps(start, steps[..at], may_roll: true) is some(played)
      and identical(played, game)

    outcome = game.step(direction)
    if outcome is not :stepped | :rolled(_) { return :refused(at + 1, outcome) }
  }

  if game.is_won() { none } else { :stairs_not_reached }
}

// Returns a shortest way from the start to the stairs that moves no blot, if there is one.
pub fn way_on_foot(room: Room) -> List<Direction>? {
  claim if result is none { needs_a_blot(room) }

  Game(room).shortest_walks().first()?.steps
}

// What the trials are meant to find, in terms of the steps that a player takes.

// The room can be finished by these steps, and not by walking alone.
pub spec fn passes_trials(room: Room, solution: [Direction]) -> Bool {
  is_finished_by(room, solution, may_roll: true) and needs_a_blot(room)
}

spec fn needs_a_blot(room: Room) -> Bool {
  every steps: List<Direction> { not is_finished_by(room, steps, may_roll: false) }
}

pub spec fn is_finished_by(room: Room, steps: [Direction], may_roll: Bool) -> Bool {
  new_game(room) is some(start)
    and after_steps(start, steps, may_roll) is some(game)
    and game.is_won()
}

// It's none if a step is refused, or rolls a blot when it may not.
spec fn after_steps(start: Game, steps: [Direction], may_roll: Bool) -> Game? {
  last = steps.last() else return start
  (game, outcome) = try after_step(try after_steps(start, steps[..steps.size - 1], may_roll), last)
  if outcome is :stepped or (may_roll and outcome is :rolled(_)) { game } else { none }
}

// This is ordinary code with an optional result, so that a proof needn't show that it returns.
fn new_game(room: Room) -> Game? {
  if is_legal(room, start_of(room)) { Game(room) } else { none }
}
