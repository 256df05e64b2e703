// Plays a draft in the built program, PROGRAM, and ends it in every way, with every kind of output.
//
// The keys have to reach the maker each time: on standard output if that can be written, and on
// standard error if not.
import exec
import io
import net
import tasks
import unix

const pantry = """
  room: The Pantry
  ############################
  ##          @         ##>>##
  ##            o.      db  ##
  ##OPEN__DOORS __NEVER ######
  ############################

  """

const keys = "room: The Pantry\nsolution: ljlllllk\n"
const put_screen_back = "\x1b[?1049l"

type Ending = typed(Text) | signal(unix.SignalKind) | window_closed

const endings: List<(Ending, exec.StopResult)> = [
  (:typed("qy"), :exited(0)),
  (:typed("\x03"), :exited(130)),
  (:window_closed, :killed(1)),
  (:signal(:hup), :killed(1)),
  (:signal(:int), :killed(2)),
  (:signal(:quit), :killed(3)),
  (:signal(:term), :killed(15)),
]

type Output = terminal | file | pipe | full_disk | closed_pipe

fn stream_for(output: Output) -> exec.Stdio {
  match output {
    :terminal => :terminal
    :file => :file("keys.txt", :truncate)
    :pipe | :closed_pipe => :pipe
    :full_disk => :file("/dev/full", :append)
  }
}

data Outcome { status: exec.StopResult, printed: Text, errors: Text }

fn end_of(child: exec.Child, stream: exec.Stream) -> net.ConnId {
  Exec.stream(child, stream) else panic("it has no {stream}")
}

fn next_from(stream: net.Conn) -> List<u8>? { tasks.limit_waits(20s, () => stream.next()) }

fn rest_of(stream: net.Conn) -> Text {
  var all = List<u8>()
  while next_from(stream) is some(more) { all.extend(more) }
  all.utf8_lossy()
}

fn press(terminal: net.Conn, typed: Str, expected: Str) {
  terminal.add(typed)
  var drawn = List<u8>()
  while not drawn.contains(expected) { drawn.extend(next_from(terminal) else panic("it ended")) }
}

// Starts a draft of the Pantry, and plays it as far as the stairs.
fn start_solved(program: Setting, take output: exec.Stdio) -> exec.Child {
  options = exec.Start {
    input: :terminal,
    output,
    error: :pipe,
    rows: 24,
    columns: 80,
    limits: [exec.ResourceLimit { resource: :core, soft: 0, hard: 0 }],
    input_permit: exec.any_input(),
  }

  :started(child) =
    exec.start("{program} --draft pantry.txt", options) else panic("it didn't start")
  press(end_of(child, :input), "", "draft")
  press(end_of(child, :input), "ljg", "Enter")
  child
}

fn run_draft(program: Setting, ending: Ending, output: Output) -> Outcome {
  child = start_solved(program, stream_for(output))
  if output is :closed_pipe { Net.close(end_of(child, :output)) }
  terminal = end_of(child, :input)
  match ending {
    :typed(typed) => terminal.add(typed)
    :signal(signal) => _ = Exec.signal(child, signal, false)
    :window_closed => Net.close(terminal)
  }

  var shown = ""
  if ending is not :window_closed {
    all = rest_of(terminal)
    shown = all.cut_text(put_screen_back).1 else panic("the screen wasn't put back")
  }

  errors = rest_of(end_of(child, :error))
  printed = match output {
    :terminal => shown.replace("\r\n", "\n")
    :file => io.read_text("keys.txt")
    :pipe => rest_of(end_of(child, :output))
    :full_disk | :closed_pipe => ""
  }

  Outcome { status: exec.wait_for_end(child), printed, errors }
}

fn is_right(outcome: Outcome, ending: Ending, status: exec.StopResult, output: Output) -> Bool {
  is_broken =
    output is :full_disk | :closed_pipe or (output is :terminal and ending is :window_closed)
  if not is_broken {
    return outcome == Outcome { status, printed: keys, errors: "" }
  }

  (reason, rest) = outcome.errors.cut('\n')
  reason.starts_with("commas: ")
    and rest == keys
    and outcome.status == if status is :exited(0) { :exited(1) } else { status }
}

// The pipe is full, so the game is still waiting to print the keys when the signal comes.
fn check_slow_reader(program: Setting, reads_in_time: Bool) {
  :ok(reader, writer) = Exec.pipe() else panic("there's no pipe")
  tasks.limit_waits(500ms, () => {
    loop { writer.add(" ".repeat(4096)) }
  }) catch _ {}

  child = start_solved(program, :conn(writer.id()))
  Net.close(writer)
  press(end_of(child, :input), "qy", put_screen_back)
  _ = Exec.signal(child, :term, false)
  received = if reads_in_time { rest_of(reader) } else { rest_of(end_of(child, :error)) }
  if not received.ends_with(keys) { panic("a slow reader lost the keys") }
  if exec.wait_for_end(child) is not :killed(15) { panic("it didn't end by the signal") }
}

fn main() -> u8 {
  program = Env.get("PROGRAM") else panic("PROGRAM isn't set")
  io.save("pantry.txt", pantry)
  var exit_code: u8 = 0
  for (ending, status) in endings {
    for output in Output.all {
      outcome = run_draft(program, ending, output)
      if not is_right(outcome, ending, status, output) {
        io.print_error("{ending}, with output to a {output}: {outcome}")
        exit_code = 1
      }
    }
  }

  for reads_in_time in [true, false] { check_slow_reader(program, reads_in_time) }
  exit_code
}
