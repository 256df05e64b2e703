// The two trials of a room: that its solution finishes it, and that walking alone doesn't.
part of game

// Why some steps don't finish a room. They're numbered from 1.
pub type Shortfall = refused(number: Int, outcome: Outcome) | stairs_not_reached

// Returns none if no step is refused and the last reaches the stairs.
pub fn shortfall_of(room: Room, steps: [Direction]) -> Shortfall? {
  var game = Game(room)
  for at, direction in steps {
    outcome = game.step(direction)
    if outcome is not :walked | :rolled(_) { return :refused(at + 1, outcome) }
  }

  if game.is_won() { none } else { :stairs_not_reached }
}

// Returns a shortest way to the stairs that moves no blot, if there is one. While the blots stay
// put, all else follows from where the apprentice stands, so each square is tried once.
pub fn way_on_foot(room: Room) -> List<Direction>? {
  var game = Game(room), found: List<(Spot, List<Direction>)> = [(room.entrance, [])]
  var seen = Set.of([room.entrance]), done = 0
  while done < found.size {
    (spot, way) = copy found[done]
    if room.tile_at(spot) is :stairs { return way }
    for direction in Direction.all {
      next = next_to(spot, direction)
      if seen.has(next) { continue }
      game.now = Position { apprentice: spot, blots: room.blots }
      game.past.clear()
      if game.step(direction) is :walked {
        seen.add(next)
        found.push((next, way + [direction]))
      }
    }

    done += 1
  }

  none
}
