// A castle that's ready to be played.
import ./castle_file { Chamber, max_rooms, read_chambers }

// A draft is a file whose rooms haven't been tried, so they may be impossible.
pub type Origin = built_in | file | draft

pub type Castle { pub readonly origin: Origin, pub readonly chambers: List<Chamber> }
  claim 1 <= @chambers.size <= max_rooms

pub fn Castle.from_file(contents: [u8], origin: Origin) -> Castle {
  Castle { origin, chambers: read_chambers(contents, is_draft: origin is :draft) }
}

// An ordinary castle file, which is read and tried when the program is built. Each of its rooms
// adds one idea to those before it.
pub const built_in_file: [u8] = embed "castle.txt"

pub const built_in: Castle = read_built_in()

fn read_built_in() -> Castle {
  Castle.from_file(built_in_file, :built_in) catch e { panic("castle.txt is faulty: {e}") }
}
