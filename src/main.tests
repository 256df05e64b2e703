// These tests run the real main on a fake terminal. Time is simulated, so waiting takes no time.
import sockets { FakeSignals }
import system { FakeDisk, FakeEnv, FakeLog, FakeStdin, FakeStdout }
import unix { FakeTerminal }
import ./helpers { pantry, porch }

shared type FakeStderr { out: List<u8> = [] }

FakeStderr is Stderr {
  fn write(edit self, bytes: [u8]) -> Stderr.write {
    @out.extend(bytes)
    :done
  }
}

with Env = FakeEnv.new(),
  Fs, Disk, FileInfo, FileControl = FakeDisk.new(),
  Log = FakeLog.new(),
  Signals = FakeSignals.new(),
  Stderr = FakeStderr {},
  Stdin = FakeStdin { input: [], stays_open: true },
  Stdout, Console = FakeStdout.new(),
  Terminal = FakeTerminal.new()

test "q quits, and the terminal is put back" {
  // If the q were lost, the program would rightly keep running.
  run_as_written()
  Stdin.after(1s, each("", "lu"))
  Stdin.after(2s, "q")
  expect main() == 0 and Terminal.mode is :normal
  expect Stdout.out.contains("The Gatehouse") and not Stdout.out.contains("Quit?")
}

test "after a move, q asks, and then y or q quits" {
  run_as_written()
  Stdin.after(1s, "l")
  Stdin.after(2s, "q")
  Stdin.after(3s, each("y", "q"))
  expect main() == 0 and Terminal.mode is :normal
  expect Stdout.out.contains("The Gatehouse") and Stdout.out.contains("Quit?")
}

test "Ctrl-C isn't a success" {
  run_as_written()
  Stdin.after(1s, "\x03")
  expect main() == 130
}

test "Ctrl-C doesn't ask, or wait for an answer" {
  run_as_written()
  Stdin.after(1s, each("l", "lmq\rq"))
  Terminal.after(2s, columns: 10, rows: 3)
  Stdin.after(3s, "\x03")
  expect main() == 130 and Terminal.mode is :normal
}

test "the terminal is put back after SIGTERM" {
  run_as_written()  // If the signal were lost, the program would rightly keep running.
  Stdin.after(500ms, each("", "l", "lq"))
  Signals.after(1s, :term)
  _ = main()
  expect Terminal.mode is :normal and Signals.exit_signal == :term
}

test "it says so if there's no terminal" {
  Terminal.attached = false
  expect main() == 1 and Log.lines.any(line => line.contains("can't use the terminal"))
}

// Runs main with these arguments, where a.txt has these contents.
fn run_with(arguments: Str, contents: [u8]) -> u8 {
  Env.arguments = arguments.words().map(word => "{word}")
  Fs.files["a.txt"] = contents
  main()
}

test "--check needs no terminal, and counts a sound castle's rooms" {
  Terminal.attached = false
  (count, expected) = each((1, "Sound: 1 room.\n"), (2, "Sound: 2 rooms.\n"))
  expect run_with("--check a.txt", pantry.replace("\n", each("\n", "\r\n")).repeat(count)) == 0
  expect Stdout.out == expected.bytes and Stderr.out.is_empty()
}

test "what --export prints is sound, and has the built-in rooms" {
  Terminal.attached = false
  expect run_with("--export", "") == 0
  exported = replace(edit Stdout.out, [])
  expect Castle.from_file(exported, :file).chambers == built_in.chambers
  expect run_with("--check a.txt", exported) == 0 and Stdout.out == "Sound: 13 rooms.\n".bytes
}

test "a castle is played from its file, and no file is written" {
  run_as_written()
  Stdin.after(1s, "ljlllllk\r")
  Stdin.after(2s, "q")
  expect run_with("a.txt", pantry) == 0 and Terminal.mode is :normal
  expect Stdout.out.contains("The Pantry") and Stdout.out.contains("You've found")
  expect Fs.changes_tried == 0
}

// Returns what's said of a file that's refused before the screen is touched.
fn refusal(arguments: Str, contents: [u8]) -> List<Text> {
  expect run_with(arguments, contents) == 1 and Stdout.out.is_empty() and not Terminal.has_set_mode
  Stderr.out.utf8_lossy().lines().map(line => "{line}")
}

test "a room that needs no blot is refused, with the way to walk it" {
  expect refusal(each("--check a.txt", "a.txt"), porch)
    == ["a.txt:1: the stairs can be reached without moving a blot: lllllllllllllll"]
}

test "each faulty room gets one line, in order" {
  four = pantry.replace("__NEVER", "__NEVAR")
    + pantry
    + pantry.replace("ljlllllk", "ljjllllk")
    + pantry.replace("ljlllllk", "ljlllll")
  expect refusal(each("--check a.txt", "a.txt"), four) == [
    `a.txt:7: unknown word "NEVAR"`,
    "a.txt:19: step 3 of the solution is refused: the blot is stopped by a wall",
    "a.txt:27: the solution doesn't reach the stairs",
  ]
}

const ways_to_load: List<Text> = ["", "--check"]

test "a file that's missing or has no rooms gets one line, without a line number" {
  (name, expected) = each(
    ("a.txt", `a.txt: it has no rooms. A room begins with "room: NAME"`),
    ("b.txt", "b.txt: it can't be read: no such file or folder"),
    ("\x1b[31m", "\u{fffd}[31m: it can't be read: no such file or folder"),
  )
  expect refusal("{each(ways_to_load)} {name}", "") == [expected]
}

test "a file has at most 1,000,000 bytes" {
  largest = pantry.pad_end(1_000_000)
  expect refusal("{each(ways_to_load)} a.txt", largest + " ")
    == ["a.txt: it has more than 1,000,000 bytes"]
  expect run_with("--check a.txt", largest) == 0
}

test "wrong arguments exit with 2" {
  arguments = each(
    "--check",
    "--solve",
    "a.txt a.txt",
    "--check a.txt a.txt",
    "--check a.txt --check a.txt",
    "--export a.txt",
    "--export --check a.txt",
  )
  expect run_with(arguments, pantry) == 2 and Stdout.out.is_empty()
}
