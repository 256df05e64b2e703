// A castle that's ready to be played.
import ./castle_file { Chamber, max_rooms, read_chambers }
import ./game { passes_trials }

// A draft is a file whose rooms haven't been tried, so they may be impossible.
pub type Origin = built_in | file | draft

pub type Castle { pub readonly origin: Origin, pub readonly chambers: List<Chamber> }
  claim 1 <= @chambers.size <= max_rooms

  // Outside a draft, every room can be finished, though not without moving a blot.
  claim if @origin is not :draft {
    every chamber in @chambers { passes_trials(chamber.room, chamber.solution) }
  }

pub fn Castle.from_file(contents: [u8], origin: Origin) -> Castle {
  claim if succeeds { result.origin == origin }

  Castle { origin, chambers: read_chambers(contents, is_draft: origin is :draft) }
}

// An ordinary castle file. Each of its rooms adds one idea to those before it.
pub const built_in_file: [u8] = embed "castle.txt"

// This isn't a constant, since the prover would then have to try its rooms by itself.
pub fn Castle.built_in() -> Castle {
  Castle.from_file(built_in_file, :built_in) catch e { panic("castle.txt is faulty: {e}") }
}
