// The built-in castle. It's an ordinary castle file, which is read and tried when the program is
// built. Each of its rooms adds one idea to those before it.
import ./castle_file { Chamber, read_chambers }

pub const built_in_file: [u8] = embed "castle.txt"

pub const chambers: List<Chamber> = read_built_in()

fn read_built_in() -> List<Chamber> {
  read_chambers(built_in_file, is_draft: false) catch e { panic("castle.txt is faulty: {e}") }
}
