// These tests run the real main on a fake terminal. Time is simulated, so waiting takes no time.
import sockets { FakeSignals }
import system { FakeDisk, FakeEnv, FakeLog, FakeStdin, FakeStdout }
import unix { FakeTerminal }
import extra/tui
import ./helpers { built_in, pantry, pantry_with_story, porch }

shared type FakeStderr { out: List<u8> = [] }

FakeStderr is Stderr {
  fn write(edit self, bytes: [u8]) -> Stderr.write {
    @out.extend(bytes)
    :done
  }
}

with Env = FakeEnv.new(),
  Fs, Disk, FileInfo, FileControl = FakeDisk.new(),
  Log = FakeLog.new(),
  Signals = FakeSignals.new(),
  Stderr = FakeStderr {},
  Stdin = FakeStdin { input: [], stays_open: true },
  Stdout, Console = FakeStdout.new(),
  Terminal = FakeTerminal.new()

test "q quits, and the terminal is put back" {
  // If the q were lost, the program would rightly keep running.
  run_as_written()
  Stdin.after(1s, each("", "lu"))
  Stdin.after(2s, "q")
  expect main() == 0 and Terminal.mode is :normal
  expect Stdout.out.contains("The Gatehouse") and not Stdout.out.contains("Quit?")
}

test "after a move, q asks, and then y or q quits" {
  run_as_written()
  Stdin.after(1s, "l")
  Stdin.after(2s, "q")
  Stdin.after(3s, each("y", "q"))
  expect main() == 0 and Terminal.mode is :normal
  expect Stdout.out.contains("The Gatehouse") and Stdout.out.contains("Quit?")
}

test "Ctrl-C isn't a success" {
  run_as_written()
  Stdin.after(1s, "\x03")
  expect main() == 130
}

test "Ctrl-C doesn't ask, or wait for an answer" {
  run_as_written()
  Stdin.after(1s, each("l", "lmq\rq"))
  Terminal.after(2s, columns: 10, rows: 3)
  Stdin.after(3s, "\x03")
  expect main() == 130 and Terminal.mode is :normal
}

test "the terminal is put back after SIGTERM" {
  run_as_written()  // If the signal were lost, the program would rightly keep running.
  Stdin.after(500ms, each("", "l", "lq"))
  Signals.after(1s, :term)
  _ = main()
  expect Terminal.mode is :normal and Signals.exit_signal == :term
}

test "it says so if there's no terminal" {
  Terminal.attached = false
  expect main() == 1 and Log.lines.any(line => line.contains("can't use the terminal"))
}

// Runs main with these arguments, where a.txt has these contents.
fn run_with(arguments: Str, contents: [u8]) -> u8 {
  Env.arguments = arguments.words().map(word => "{word}")
  Fs.files["a.txt"] = contents
  main()
}

test "--check needs no terminal, and counts a sound castle's rooms" {
  Terminal.attached = false
  (count, expected) = each((1, "Sound: 1 room.\n"), (2, "Sound: 2 rooms.\n"))
  expect run_with("--check a.txt", pantry.replace("\n", each("\n", "\r\n")).repeat(count)) == 0
  expect Stdout.out == expected.bytes and Stderr.out.is_empty()
}

test "what --export prints is sound, and has the built-in rooms" {
  Terminal.attached = false
  expect run_with("--export", "") == 0
  exported = replace(edit Stdout.out, [])
  expect Castle.from_file(exported, :file).chambers == built_in.chambers
  expect run_with("--check a.txt", exported) == 0 and Stdout.out == "Sound: 13 rooms.\n".bytes
}

const put_screen_back = "\x1b[?1049l"

// Only what changes is sent to the terminal, so it takes an emulator to see a whole line.
fn last_screen() -> Text {
  var pane = tui.Pane.new(80, 24, 0)
  _ = pane.push(Stdout.out.cut_bytes(put_screen_back).0)
  pane.frame(0).text()
}

test "a castle is played from its file, and no file is written" {
  run_as_written()
  Stdin.after(1s, "ljlllllk\r")
  Stdin.after(2s, "q")
  expect run_with("a.txt", pantry) == 0 and Terminal.mode is :normal
  expect last_screen().contains("You've found your way through the castle.")
  expect Fs.changes_tried == 0
}

test "q exits with 0 at once from an ending that's reached a second time" {
  run_as_written()
  Stdin.after(1s, "ljg\rm")
  Stdin.after(2s, "\x1b")
  Stdin.after(3s, "\r")
  Stdin.after(4s, "q")
  expect run_with("a.txt", pantry_with_story) == 0 and not Stdout.out.contains("Quit?")
  expect last_screen().starts_with("The end  1 room finished\n")
}

// Returns what's said of a file that's refused before the screen is touched.
fn refusal(arguments: Str, contents: [u8]) -> List<Text> {
  expect run_with(arguments, contents) == 1 and Stdout.out.is_empty() and not Terminal.has_set_mode
  Stderr.out.utf8_lossy().lines().map(line => "{line}")
}

test "a room that needs no blot is refused, with the way to walk it" {
  expect refusal(each("--check a.txt", "a.txt"), porch)
    == ["a.txt:1: the stairs can be reached without moving a blot: lllllllllllllll"]
}

test "each faulty room gets one line, in order" {
  four = pantry.replace("__NEVER", "__NEVAR")
    + pantry
    + pantry.replace("ljlllllk", "ljjllllk")
    + pantry.replace("ljlllllk", "ljlllll")
  expect refusal(each("--check a.txt", "a.txt"), four) == [
    `a.txt:7: unknown word "NEVAR"`,
    "a.txt:19: step 3 of the solution is refused: the blot is stopped by a wall",
    "a.txt:27: the solution doesn't reach the stairs",
  ]
}

test "a solution's fault says what stops the blot" {
  wall = "#".repeat(12)
  rooms = ["##@ o,o.>>##", "##@ o,~~>>##", "##@ o,>>  ##"].map(
    row => "room: A\nsolution: l\n{wall}\n{row}\n{wall}\n"
  )
  expect refusal("--check a.txt", rooms.join("")) == [
    "a.txt:2: step 1 of the solution is refused: the blot is stopped by another blot",
    "a.txt:7: step 1 of the solution is refused: the blot is stopped by the moat",
    "a.txt:12: step 1 of the solution is refused: the blot is stopped by the stairs",
  ]
}

test "two castles with byte-order marks can be joined" {
  marked = "\u{feff}" + pantry.replace("hint:", "story: A tale.\nhint:")
  expect refusal("--check a.txt", marked + marked.replace("__NEVER", "__NEVAR"))
    == [`a.txt:17: unknown word "NEVAR"`]
  expect run_with("--check a.txt", marked + marked) == 0 and Stdout.out == "Sound: 2 rooms.\n".bytes
  expect Castle.from_file(marked + marked, :file).chambers.map(chamber => chamber.name)
    == ["The Pantry", "The Pantry"]
}

const ways_to_load: List<Text> = ["", "--check", "--draft"]

test "a file that isn't well formed is refused, even as a draft" {
  (contents, place) = each(
    (pantry.replace("##            o.", "##  @         o."), "a.txt:6: "),
    (pantry.replace("db  ##", "db  "), "a.txt:6: "),
    (pantry.replace("Cut", "\x1b[31mCut"), "a.txt:2: "),
    (pantry.replace("solution", "hint: Again.\nsolution"), "a.txt:3: "),
    (pantry.repeat(100), "a.txt: "),
  )
  lines = refusal("{each(ways_to_load)} a.txt", contents)
  expect lines.size == 1 and lines[0].starts_with(place) and not lines[0].contains("\x1b")
}

test "a file that's missing or has no rooms gets one line, without a line number" {
  (name, expected) = each(
    ("a.txt", `a.txt: it has no rooms. A room begins with "room: NAME"`),
    ("b.txt", "b.txt: it can't be read: no such file or folder"),
    ("\x1b[31m", "\u{fffd}[31m: it can't be read: no such file or folder"),
  )
  expect refusal("{each(ways_to_load)} {name}", "") == [expected]
}

test "a file has at most 1,000,000 bytes" {
  text = each("{pantry}", "\u{feff}{pantry}".repeat(2))
  largest = text + " ".repeat(1_000_000 - text.size)
  expect refusal("{each(ways_to_load)} a.txt", largest + " ")
    == ["a.txt: it has more than 1,000,000 bytes"]
  expect run_with("--check a.txt", largest) == 0
}

test "wrong arguments exit with 2" {
  arguments = each(
    "--check",
    "--draft",
    "--draft a.txt --check a.txt",
    "--solve",
    "a.txt a.txt",
    "--check a.txt a.txt",
    "--check a.txt --check a.txt",
    "--export a.txt",
    "--export --check a.txt",
  )
  expect run_with(arguments, pantry) == 2 and Stdout.out.is_empty()
}

const unsolved = pantry.replace("solution: ljlllllk\n", "")

// Returns what's been printed since the screen was put back.
fn printed_afterward() -> Text {
  expect Terminal.mode is :normal
  (_, after) = Stdout.out.cut_bytes(put_screen_back)
  (after else panic("the screen wasn't put back")).utf8_lossy()
}

test "a room with no solution is refused, unless it's a draft" {
  expect refusal(each("--check a.txt", "a.txt"), unsolved) == ["a.txt:1: the room has no solution"]
}

test "a draft prints its keys after the screen is put back, however it's quit" {
  run_as_written()
  Terminal.has_piped_output = each(false, true)
  (ending, code) = each(("rqy", 0), ("\rq", 0), ("r\x03", 130), ("q\x03", 130))
  Stdin.after(1s, each("hhrlkjjlulllllk", "ljg") + ending)
  expect run_with("--draft a.txt", unsolved) == code and Stdout.out.contains("draft: The Pantry")
  expect printed_afterward() == "room: The Pantry\nsolution: ljlllllk\n"
}

test "a draft prints just its ticked rooms, in the castle's order" {
  run_as_written()
  Stdin.after(1s, "m\x1b[F\r" + "l".repeat(15) + "\rljlllllk\rljqy")
  expect run_with("--draft a.txt", unsolved + unsolved.replace("Pantry", "Larder") + porch) == 0
  expect printed_afterward()
    == "room: The Pantry\nsolution: ljlllllk\nroom: The Porch\nsolution: lllllllllllllll\n"
}

test "a draft prints more than 2,000 keys, which --check then refuses" {
  set_time_limit(120s)
  run_as_written()
  keys = "lj" + "hl".repeat(1_000) + "lllllk"
  Stdin.after(1s, keys + "qy")
  expect keys.size == 2_008 and run_with("--draft a.txt", pantry_with_story) == 0
  expect printed_afterward() == "room: The Pantry\nsolution: {keys}\n"
  expect run_with("--check a.txt", pantry_with_story.replace("ljlllllk", keys)) == 1
  expect Stderr.out == "a.txt:4: a solution has 1 to 2,000 keys\n".bytes
}

test "a draft prints its keys at a signal, even while it's asking whether to quit" {
  run_as_written()
  Terminal.has_piped_output = each(false, true)
  signal: unix.SignalKind = each(:term, :hup, :int, :quit)
  Stdin.after(1s, each("ljg", "ljgq"))
  Signals.after(2s, signal)
  _ = run_with("--draft a.txt", unsolved)
  expect printed_afterward() == "room: The Pantry\nsolution: ljlllllk\n"
  expect Signals.exit_signal == signal and Stderr.out.is_empty()
}

test "nothing is printed with no tick, or outside a draft, even at a signal" {
  run_as_written()
  (arguments, keys) = each(("--draft a.txt", "lj"), ("a.txt", "ljlllllk"))
  Stdin.after(1s, keys + each("qy", ""))
  Signals.after(2s, :term)
  _ = run_with(arguments, pantry)
  expect printed_afterward() == ""
}

// It takes all that's drawn on the terminal, and fails once the screen has been put back.
shared type BrokenStdout { reason: system.FsError, has_screen: Bool = true }

BrokenStdout is Stdout {
  fn write(edit self, bytes: [u8]) {
    if bytes.contains(put_screen_back) { @has_screen = false }
  }

  fn flush(edit self) -> Stdout.flush { :done }

  fn write_unbuffered(edit self, bytes: [u8], _more_ms: Int) -> Stdout.write_unbuffered {
    if not @has_screen { return :failed(@reason) }
    @write(bytes)
    :done
  }
}

BrokenStdout is Console {
  fn print(edit self, _text: Str) {}
  fn line(edit self, _line: LogLine) {}
}

test "keys that can't be printed go to standard error, after the reason" {
  run_as_written()
  (reason, why): (system.FsError, Str) = each((:full, "the disk is full"), (:closed, "it's closed"))
  (ending, code) = each(("qy", 1), ("\x03", 130))
  Stdin.after(1s, "ljg" + ending)
  with Stdout, Console = BrokenStdout { reason } {
    expect run_with("--draft a.txt", unsolved) == code
  }

  expect Stderr.out.utf8_lossy().lines()
    == ["commas: can't write to standard output: {why}", "room: The Pantry", "solution: ljlllllk"]
}

test "with no tick, it doesn't matter that nothing can be printed" {
  run_as_written()
  Stdin.after(1s, each("q", "ljqy"))
  with Stdout, Console = BrokenStdout { reason: :full } {
    expect run_with("--draft a.txt", unsolved) == 0
  }

  expect Stderr.out.is_empty() and Log.lines.is_empty()
}
