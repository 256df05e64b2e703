// Types into the built program, PROGRAM, on a terminal of its own, and checks what it draws.
//
// It plays the first room, and walks through a room of the largest size. The rest of the castle is
// played in src/view.tests.
import exec
import io
import net
import tasks
import extra/tui

// Plays the program's output on `screen`, which is a terminal emulator, until that shows `text`.
fn wait_for(terminal: net.Conn, edit screen: tui.Pane, text: Str) {
  while not screen.frame(0).text().contains(text) {
    output = tasks.limit_waits(10s, () => terminal.next()) catch _ { none }
    _ = screen.push(output else panic("it didn't show {text}, but {screen.frame(0).text()}"))
  }
}

// Types each of the script's keys, waits for the text that comes with them, and then quits.
fn play(command: exec.Command, script: [(Str, Str)]) {
  options = exec.Start {
    input: :terminal,
    output: :terminal,
    rows: 24,
    columns: 80,
    input_permit: exec.any_input(),
  }

  :started(child) = exec.start(command, options) else panic("it didn't start")
  terminal = Exec.stream(child, :input) else panic("it has no terminal")
  var screen = tui.Pane.new(80, 24, 0)
  for (keys, text) in script {
    terminal.add(keys.bytes)
    wait_for(terminal, edit screen, text)
  }

  terminal.add("q".bytes)
  wait_for(terminal, edit screen, "Quit? Nothing is saved.")
  terminal.add("y".bytes)

  // Read to the end, since it can't end while the terminal's buffer is full.
  while tasks.limit_waits(10s, () => terminal.next()) is not none {}
  if not exec.wait_for_end(child) is :exited(0) { panic("it didn't end cleanly") }
}

// Its floor is all guards' posts, so the servants read its many orders again at every square.
fn largest_room() -> Text {
  var rows: List<Text> = ["DISMISS __GUARDS"]
  rows.grow_by(12, "OPEN__DOORS __UNLESS__GUARDS__WATCH ##".repeat(2))
  rows.push("@ " + "mr".repeat(37))
  rows.grow_to(27, "mr".repeat(38))
  rows.push("mr".repeat(37) + ">>")
  wall = "#".repeat(80)
  plan = rows.map(row => "##{row.pad_end(78, '#')}").join("\n")
  "room: Crowded\n{wall}\n{plan}\n{wall}\n"
}

fn main() {
  program = Env.get("PROGRAM") else panic("PROGRAM isn't set")
  play("{program}", [
    ("", "[OPEN (RED DOORS AND GATES)]."),
    ("llllllllkljj", "[OPEN (RED DOORS), AND (GATES)]."),
    ("kllllllllljljjjllk\r", "The Drawbridge"),
  ])

  io.save("castle.txt", largest_room())
  play("{program} --draft castle.txt", [
    ("", "More on the rules page."),
    ("g", "You reach the stairs!"),
  ])
}
