// The search for a walk: a way to the stairs by plain steps, which are those that roll no blot.
part of game

data Walk { steps: List<Direction>, end: Spot }

// The squares that have been reached, and how.
type Ways = Map<Spot, List<Direction>>

// Of the nearest stairs, this leads to the topmost, and then the leftmost.
fn Game.best_walk(self) -> Walk? {
  claim if result is some(walk) {
    is_best_walk(self, walk.steps, walk.end)
  } else {
    is_cut_off(self)
  }

  @shortest_walks().min_by(walk => (walk.end.row, walk.end.column))
}

// Returns a shortest walk to each of the stairs that are the fewest steps away. While the blots
// stay put, all else follows from where the apprentice stands, so each square is tried once.
fn Game.shortest_walks(self) -> List<Walk> {
  claim every walk in result {
    leads_to(self, walk.steps, walk.end) and @room.tile_at(walk.end) is :stairs
  }

  claim every steps: List<Direction> {
    if stairs_after(self, steps) is some(end) {
      not result.is_empty() and every walk in result {
        walk.steps.size < steps.size
          or (walk.steps.size == steps.size and result.any(each => each.end == end))
      }
    }
  }

  // The search spreads in rings, each a step farther away than the last.
  var ring: List<Spot> = [@now.apprentice]
  var scout = Game { room: @room, now: @now, past: [] }, ways = Ways()
  ways[@now.apprentice] = []
  spec var distance = 0
  while not ring.is_empty() {
    invariant identical(scout.room, @room) and are_ways_within(self, ways, distance)
    invariant is_ring(ring, ways, distance)
    invariant every spot, _ in ways { ring.has(spot) or is_explored(self, spot, ways) }

    stairs = ring.filter(spot => @room.tile_at(spot) is :stairs)
    if not stairs.is_empty() {
      prove every steps: List<Direction> {
        if stairs_after(self, steps) is some(end) and steps.size <= distance {
          stairs.has(end) and steps.size == distance
        }
      } by {
        stays_within(self, ways, ring, distance, steps)
      }

      return stairs.map(end => Walk { steps: way_to(end, ways), end })
    }

    var next_ring = List<Spot>()
    for done, spot in ring {
      invariant identical(scout.room, @room) and are_ways_within(self, ways, distance + 1)
      invariant is_ring(ring, ways, distance) and is_ring(next_ring, ways, distance + 1)
      invariant every other, _ in ways {
        ring[done..].has(other) or next_ring.has(other) or is_explored(self, other, ways)
      }

      for tried, direction in Direction.all {
        invariant identical(scout.room, @room) and are_ways_within(self, ways, distance + 1)
        invariant is_ring(ring, ways, distance) and is_ring(next_ring, ways, distance + 1)
        invariant every other, _ in ways {
          ring[done..].has(other) or next_ring.has(other) or is_explored(self, other, ways)
        }

        invariant every earlier in Direction.all[..tried] { is_tried(self, spot, earlier, ways) }

        next = next_to(spot, direction)
        if not ways.has(next) and send_scout(edit scout, spot, direction, self) is :stepped {
          ways[next] = way_to(spot, ways) + [direction]
          next_ring.push(next)
        }
      }
    }

    ring = next_ring
    spec distance += 1
  }

  prove every steps: List<Direction> { stairs_after(self, steps) is none } by {
    stays_within(self, ways, ring, distance, steps)
  }

  []
}

fn way_to(spot: Spot, ways: Ways) -> List<Direction> {
  ways.get(spot) else panic("a square is in a ring only once it has a way")
}

// Puts the scout on a square, with the blots where they are in `start`, and has it take a step. The
// scout is a spare game that's used again and again, so that the room is copied only once.
fn send_scout(edit scout: Game, spot: Spot, direction: Direction, start: Game) -> Outcome {
  proved require identical(scout.room, start.room) and can_stand(start, spot)
  claim if result is :stepped {
    is_plain_step(start, spot, direction) and can_stand(start, next_to(spot, direction))
  } else {
    is_blocked(start, spot, direction)
  }

  scout.now = Position { apprentice: spot, blots: start.now.blots }
  scout.past.clear()
  scout.step(direction)
}

// What the search is meant to find, in terms of the steps that a player takes.

// The stairs that these steps lead to, if none is refused and none rolls a blot.
spec fn stairs_after(start: Game, steps: [Direction]) -> Spot? {
  game = try after_steps(start, steps, may_roll: false)
  if game.is_won() { game.now.apprentice } else { none }
}

spec fn is_cut_off(start: Game) -> Bool {
  every steps: List<Direction> { stairs_after(start, steps) is none }
}

// No stairs are fewer steps away, and none that are as few are higher, or as high and farther left.
spec fn is_best_walk(start: Game, steps: [Direction], end: Spot) -> Bool {
  leads_to(start, steps, end)
    and start.room.tile_at(end) is :stairs
    and every others: List<Direction> {
      if stairs_after(start, others) is some(other) {
        steps.size < others.size
          or (steps.size == others.size
            and (end.row < other.row or (end.row == other.row and end.column <= other.column)))
      }
    }
}

// Each of these steps is a plain one, which pushes nothing, and the last ends on this square.
spec fn leads_to(start: Game, steps: [Direction], end: Spot) -> Bool {
  can_stand(start, end) and end_of(start, steps) == end
}

spec fn end_of(start: Game, steps: [Direction]) -> Spot? {
  last = steps.last() else return start.now.apprentice
  spot = try end_of(start, steps[..steps.size - 1])
  if is_plain_step(start, spot, last) { next_to(spot, last) } else { none }
}

spec fn is_plain_step(start: Game, spot: Spot, direction: Direction) -> Bool {
  opaque

  every game: Game {
    if stands_on(game, spot, start) and after_step(game, direction) is some((_, outcome)) {
      outcome is :stepped
    }
  }
}

spec fn can_stand(start: Game, spot: Spot) -> Bool {
  is_ground(start.room.tile_at(spot)) and every blot in start.now.blots { blot.at != spot }
}

spec fn stands_on(game: Game, spot: Spot, start: Game) -> Bool {
  identical(game.room, start.room)
    and game.now.apprentice == spot
    and game.now.blots == start.now.blots
}

// The rest are only steps toward the claims of `shortest_walks`.

spec fn are_ways_within(start: Game, ways: Ways, max_steps: Int) -> Bool {
  is_ring([start.now.apprentice], ways, 0)
    and every spot, way in ways { leads_to(start, way, spot) and way.size <= max_steps }
}

spec fn is_ring(spots: [Spot], ways: Ways, distance: Int) -> Bool {
  every spot in spots { ways.get(spot) is some(way) and way.size == distance }
}

spec fn is_explored(start: Game, spot: Spot, ways: Ways) -> Bool {
  start.room.tile_at(spot) is not :stairs
    and every direction: Direction { is_tried(start, spot, direction, ways) }
}

spec fn is_tried(start: Game, spot: Spot, direction: Direction, ways: Ways) -> Bool {
  is_blocked(start, spot, direction)
    or (ways.get(spot) is some(here)
      and ways.get(next_to(spot, direction)) is some(there)
      and there.size <= here.size + 1)
}

spec fn is_blocked(start: Game, spot: Spot, direction: Direction) -> Bool {
  opaque

  every game: Game {
    if stands_on(game, spot, start) and after_step(game, direction) is some((_, outcome)) {
      outcome is not :stepped
    }
  }
}

proof fn stays_within(start: Game, ways: Ways, ring: [Spot], distance: Int, steps: [Direction]) {
  require is_ring([start.now.apprentice], ways, 0), is_ring(ring, ways, distance)
  require every spot, _ in ways { ring.has(spot) or is_explored(start, spot, ways) }
  claim if (ring.is_empty() or steps.size <= distance)
      and after_steps(start, steps, may_roll: false) is some(game) {
    stands_on(game, game.now.apprentice, start)
      and ways.get(game.now.apprentice) is some(way)
      and way.size <= steps.size
  }

  if not steps.is_empty() {
    stays_within(start, ways, ring, distance, steps[..steps.size - 1])
  }
}
