// Plays a draft in the built program, PROGRAM, and ends it in every way, with every kind of output.
//
// The keys have to reach the maker each time, just as `q` prints them.
import exec
import io
import net
import tasks
import unix

const pantry = """
  room: The Pantry
  ############################
  ##          @         ##>>##
  ##            o.      db  ##
  ##OPEN__DOORS __NEVER ######
  ############################

  """

const keys = "room: The Pantry\nsolution: ljlllllk\n"
const put_screen_back = "\x1b[?1049l"

type Ending = typed(Text) | signal(unix.SignalKind) | window_closed

const endings: List<(Ending, exec.StopResult)> = [
  (:typed("qy"), :exited(0)),
  (:typed("\x03"), :exited(130)),
  (:window_closed, :killed(1)),
  (:signal(:hup), :killed(1)),
  (:signal(:int), :killed(2)),
  (:signal(:quit), :killed(3)),
  (:signal(:term), :killed(15)),
]

type Output = terminal | file | pipe

table stream_for(output: Output) -> exec.Stdio {
  :terminal => :terminal
  :file     => :file("keys.txt", :truncate)
  :pipe     => :pipe
}

data Outcome { status: exec.StopResult, printed: Text, errors: Text }

fn next_from(stream: net.Conn) -> List<u8>? { tasks.limit_waits(10s, () => stream.next()) }

fn rest_of(stream: net.Conn) -> Text {
  var all = List<u8>()
  while next_from(stream) is some(more) { all.extend(more) }
  all.utf8_lossy()
}

fn run_draft(program: Setting, ending: Ending, output: Output) -> Outcome {
  options = exec.Start {
    input: :terminal,
    output: stream_for(output),
    error: :pipe,
    rows: 24,
    columns: 80,
    limits: [exec.ResourceLimit { resource: :core, soft: 0, hard: 0 }],
    input_permit: exec.any_input(),
  }

  :started(child) =
    exec.start("{program} --draft pantry.txt", options) else panic("it didn't start")
  terminal = Exec.stream(child, :input) else panic("it has no terminal")
  for (typed, text) in [("", "Pantry"), ("ljg", "Enter")] {
    terminal.add(typed)
    var drawn = List<u8>()
    while not drawn.contains(text) { drawn.extend(next_from(terminal) else panic("it ended")) }
  }

  match ending {
    :typed(typed) => terminal.add(typed)
    :signal(signal) => _ = Exec.signal(child, signal, false)
    :window_closed => Net.close(terminal)
  }

  var shown = ""
  if ending is not :window_closed {
    all = rest_of(terminal)
    shown = all.cut_text(put_screen_back).1 else panic("the screen wasn't put back")
  }

  errors = rest_of(Exec.stream(child, :error) else panic("it has no standard error"))
  printed = match output {
    :terminal => shown.replace("\r\n", "\n")
    :file => io.read_text("keys.txt")
    :pipe => rest_of(Exec.stream(child, :output) else panic("it has no pipe"))
  }

  Outcome { status: exec.wait_for_end(child), printed, errors }
}

fn main() -> u8 {
  program = Env.get("PROGRAM") else panic("PROGRAM isn't set")
  io.save("pantry.txt", pantry)
  var exit_code: u8 = 0
  for (ending, status) in endings {
    for output in Output.all {
      outcome = run_draft(program, ending, output)
      is_right = if output is :terminal and ending is :window_closed {
        outcome.status == status
      } else {
        outcome == Outcome { status, printed: keys, errors: "" }
      }

      if not is_right {
        io.print_error("{ending}, with output to a {output}: {outcome}")
        exit_code = 1
      }
    }
  }

  exit_code
}
