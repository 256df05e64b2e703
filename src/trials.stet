// The two trials of a room: that its solution finishes it, and that walking alone doesn't.
part of game

// Why some steps don't finish a room. They're numbered from 1.
pub type Shortfall = refused(number: Int, outcome: Outcome) | stairs_not_reached

// Returns none if no step is refused and the last reaches the stairs.
pub fn shortfall_of(room: Room, steps: [Direction]) -> Shortfall? {
  claim if result is none { is_finished_by(room, steps, may_roll: true) }

  var game = Game(room)
  for at, direction in steps {
    invariant after_steps(room, steps[..at], may_roll: true) is some(played)
      and identical(played, game)

    outcome = game.step(direction)
    if outcome is not :walked | :rolled(_) { return :refused(at + 1, outcome) }
  }

  if game.is_won() { none } else { :stairs_not_reached }
}

// Returns a shortest way to the stairs that moves no blot, if there is one. While the blots stay
// put, all else follows from where the apprentice stands, so each square is tried once.
pub fn way_on_foot(room: Room) -> List<Direction>? {
  claim if result is none { needs_a_blot(room) }

  var game = Game(room), ways = Ways(), waiting: List<Spot> = [room.entrance]
  ways[room.entrance] = []
  while not waiting.is_empty() {
    invariant every spot in waiting { can_stand(room, spot) }
    invariant every spot, _ in ways { waiting.has(spot) or is_dead_end(room, spot, ways) }

    spot = waiting.remove(0)
    way = copy (ways.get(spot) else panic("a square waits only once it has a way"))
    if room.tile_at(spot) is :stairs { return way }
    for tried, direction in Direction.all {
      invariant every other, _ in ways {
        other == spot or waiting.has(other) or is_dead_end(room, other, ways)
      }

      invariant every earlier in Direction.all[..tried] { finds_nothing(room, spot, earlier, ways) }

      next = next_to(spot, direction)
      if not ways.has(next) and game.can_walk_from(spot, direction) {
        ways[next] = way + [direction]
        waiting.push(next)
      }
    }
  }

  prove every steps: List<Direction> { not is_finished_by(room, steps, may_roll: false) } by {
    never_leaves(room, ways, steps)
  }

  none
}

// The squares that have been reached, and how.
type Ways = Map<Spot, List<Direction>>

// Tries a step with the apprentice put on a square, and the blots where they started.
fn Game.can_walk_from(edit self, spot: Spot, direction: Direction) -> Bool {
  proved require can_stand(@room, spot)
  claim if result {
    can_stand(@room, next_to(spot, direction))
  } else {
    is_blocked(@room, spot, direction)
  }

  @now = Position { apprentice: spot, blots: @room.blots }
  @past.clear()
  @step(direction) is :walked
}

// What the trials are meant to find, in terms of the steps that a player takes.

// The room can be finished by these steps, and not by walking alone.
pub spec fn passes_trials(room: Room, solution: [Direction]) -> Bool {
  is_finished_by(room, solution, may_roll: true) and needs_a_blot(room)
}

spec fn needs_a_blot(room: Room) -> Bool {
  every steps: List<Direction> { not is_finished_by(room, steps, may_roll: false) }
}

pub spec fn is_finished_by(room: Room, steps: [Direction], may_roll: Bool) -> Bool {
  after_steps(room, steps, may_roll) is some(game) and game.is_won()
}

// It's none if a step is refused, or rolls a blot when it may not.
spec fn after_steps(room: Room, steps: [Direction], may_roll: Bool) -> Game? {
  last = steps.last() else return new_game(room)
  after_one(try after_steps(room, steps[..steps.size - 1], may_roll), last, may_roll)
}

// These two are ordinary code with an optional result, so that a proof needn't show that they
// return.
fn new_game(room: Room) -> Game? {
  if is_sound(room, start_of(room)) { Game(room) } else { none }
}

fn after_one(game: Game, direction: Direction, may_roll: Bool) -> Game? {
  var next = copy game
  outcome = next.step(direction)
  if outcome is :walked or (may_roll and outcome is :rolled(_)) { next } else { none }
}

// The rest are only steps toward the claim of `way_on_foot`.

spec fn can_stand(room: Room, spot: Spot) -> Bool {
  is_ground(room.tile_at(spot)) and every blot in room.blots { blot.at != spot }
}

spec fn is_dead_end(room: Room, spot: Spot, ways: Ways) -> Bool {
  room.tile_at(spot) is not :stairs
    and every direction: Direction { finds_nothing(room, spot, direction, ways) }
}

spec fn finds_nothing(room: Room, spot: Spot, direction: Direction, ways: Ways) -> Bool {
  is_blocked(room, spot, direction) or ways.has(next_to(spot, direction))
}

spec fn is_blocked(room: Room, spot: Spot, direction: Direction) -> Bool {
  opaque

  every game: Game {
    if identical(game.room, room) and game.now.apprentice == spot and game.now.blots == room.blots {
      after_one(game, direction, may_roll: false) is none
    }
  }
}

proof fn never_leaves(room: Room, ways: Ways, steps: [Direction]) {
  require ways.has(room.entrance), every spot, _ in ways { is_dead_end(room, spot, ways) }
  claim if after_steps(room, steps, may_roll: false) is some(game) {
    identical(game.room, room) and game.now.blots == room.blots and ways.has(game.now.apprentice)
  }

  if not steps.is_empty() { never_leaves(room, ways, steps[..steps.size - 1]) }
}
