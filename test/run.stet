// Types into the built program, PROGRAM, on a terminal of its own, and checks what it draws.
//
// It plays the first room, and walks through a room of the largest size. The rest of the castle is
// played in src/screens/map.tests.
import exec
import io
import net
import tasks
import extra/tui
import ./crowded { crowded_plan, watching }

// Plays the program's output on `screen`, which is a terminal emulator, until that shows `text`.
fn wait_for(terminal: net.Conn, edit screen: tui.Pane, text: Str) {
  while not screen.frame(0).text().contains(text) {
    output = tasks.limit_waits(10s, () => terminal.next()) catch _ { none }
    _ = screen.push(output else panic("it didn't show {text}, but {screen.frame(0).text()}"))
  }
}

// Types each of the script's keys, waits for the text that comes with them, and then quits.
fn play(command: exec.Command, script: [(Str, Str)]) {
  options = exec.Start {
    input: :terminal,
    output: :terminal,
    rows: 24,
    columns: 80,
    input_permit: exec.any_input(),
  }

  :started(child) = exec.start(command, options) else panic("it didn't start")
  terminal = Exec.stream(child, :input) else panic("it has no terminal")
  var screen = tui.Pane.new(80, 24, 0)
  for (keys, text) in script {
    terminal.add(keys.bytes)
    wait_for(terminal, edit screen, text)
  }

  terminal.add("q".bytes)
  wait_for(terminal, edit screen, "Quit? Nothing is saved.")
  terminal.add("y".bytes)

  // Read to the end, since it can't end while the terminal's buffer is full.
  while tasks.limit_waits(10s, () => terminal.next()) is not none {}
  if not exec.wait_for_end(child) is :exited(0) { panic("it didn't end cleanly") }
}

fn main() {
  program = Env.get("PROGRAM") else panic("PROGRAM isn't set")
  play("{program}", [
    ("", "[OPEN (RED DOORS AND GATES)]."),
    ("llllllllkljj", "[OPEN (RED DOORS), AND (GATES)]."),
    ("kllllllllljljjjllk\r", "The Drawbridge"),
  ])

  // This floor is all guards' posts, so the servants read its many orders again at every square.
  posts = "mr".repeat(37)
  plan = crowded_plan(watching, 12, top: ["@ {posts}"], filler: "mr{posts}", bottom: ["{posts}>>"])
  io.save("castle.txt", "room: Crowded\n{plan}")
  play("{program} --draft castle.txt", [
    ("", "More on the rules page."),
    ("g", "You reach the stairs!"),
  ])
}
