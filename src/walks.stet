// The search for a way to the stairs that moves no blot.
part of game

// A way to the stairs, and the square where it ends.
data Walk { steps: List<Direction>, end: Spot }

// The squares that have been reached, and how.
type Ways = Map<Spot, List<Direction>>

// Of the nearest stairs, this leads to the topmost, and then the leftmost.
fn Game.best_walk(self) -> Walk? {
  @shortest_walks().min_by(walk => (walk.end.row, walk.end.column))
}

// Returns a shortest walk to each of the stairs that are the fewest steps away. While the blots
// stay put, all else follows from where the apprentice stands, so each square is tried once.
fn Game.shortest_walks(self) -> List<Walk> {
  // The search spreads in rings, each a step farther away than the last.
  var ring: List<Spot> = [@now.apprentice]
  var scout = Game { room: @room, now: @now, past: [] }, ways = Ways()
  ways[@now.apprentice] = []
  while not ring.is_empty() {
    stairs = ring.filter(spot => @room.tile_at(spot) is :stairs)
    if not stairs.is_empty() {
      return stairs.map(end => Walk { steps: way_to(end, ways), end })
    }

    var next_ring = List<Spot>()
    for spot in ring {
      for direction in Direction.all {
        next = next_to(spot, direction)
        if not ways.has(next) and scout.can_walk_from(spot, direction, @now.blots) {
          ways[next] = way_to(spot, ways) + [direction]
          next_ring.push(next)
        }
      }
    }

    ring = next_ring
  }

  []
}

fn way_to(spot: Spot, ways: Ways) -> List<Direction> {
  ways.get(spot) else panic("a square is in a ring only once it has a way")
}

// Tries a step with the apprentice put on a square, and the blots in these places.
fn Game.can_walk_from(edit self, spot: Spot, direction: Direction, blots: [Blot]) -> Bool {
  @now = Position { apprentice: spot, blots }
  @past.clear()
  @step(direction) is :walked
}
