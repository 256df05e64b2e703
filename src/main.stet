// commas [FILE | --check FILE | --draft FILE | --export]
//
// Pushing Commas Around: a puzzle game that fills the terminal.
import cli
import io
import printf
import screen_io { ScreenIo }
import sockets
import terminal
import extra/term_ui as ui
import ./app { App }
import ./castle { Castle, Origin, built_in_file }
import ./castle_file { Fault, Refusal, max_file_bytes }
import ./game { keys_of }
import ./view

// Roll ink blots into a castle's written orders, and change what its servants do.
data Options {
  file: cli.File?,   // the castle to play, in place of the built-in one
  check: cli.File?,  // say whether a castle is sound, without playing it
  draft: cli.File?,  // try unfinished rooms, and print the keys that finish them
  export: Bool,      // print the built-in castle as a file
}
  where [file is not none, check is not none, draft is not none, export].count(is_given => is_given)
      <= 1, "give just one of FILE, --check, --draft and --export"

Options is cli.Cli {
  file as "FILE", check as "--check FILE", draft as "--draft FILE"
}

// How long the program has to leave the screen after a signal such as SIGTERM.
const time_to_stop = 5s

// After a signal, a slow reader of a draft's keys gets up to 7 s. This leaves time to fall back on
// standard error.
const time_to_print = 10s

// Takes over the terminal, runs the view until it ends, and then puts the terminal back.
fn run_on_screen(edit app: App) -> ui.Ending {
  (ending, _) = terminal.full_screen(time_to_stop, screen => with ScreenIo = screen.io() {
    options = ui.Options { uses_mouse: false, uses_alt: false }
    ui.run(edit app, options, (edit draft, edit provider) => with ui.View = edit provider {
      view.show(edit draft)
    })
  })

  ending
}

fn play(take castle: Castle) -> u8 {
  // There's no way out of a draft that skips its keys.
  claim if castle.origin is :draft {
    print_solutions called and after play_until_ended returned _ { print_solutions called }
  }

  is_draft = castle.origin is :draft
  var app = App.new(castle)

  // Signals are caught until the keys are out, since one may come after the screen is put back.
  (exit_code, received) = sockets.until_signal([:term, :int, :hup, :quit], time_to_print, () => {
    code = play_until_ended(edit app)
    has_failed = is_draft and not print_solutions(app)
    if has_failed and code == 0 { 1 } else { code }
  })

  // This takes effect once main has returned.
  if received is some(signal) { Signals.exit_with_signal(signal) }
  exit_code
}

// Returns the exit code.
fn play_until_ended(edit app: App) -> u8 {
  // A draft prints its keys afterward, so its output may be a file or a pipe.
  ending = {
    if app.castle.origin is :draft {
      terminal.take_over_output(() => run_on_screen(edit app))
    } else {
      run_on_screen(edit app)
    }
  } catch e {
    return io.report(1, "commas: can't use the terminal: {e}")
  }

  match ending {
    :quit => 0
    :interrupted => 130  // as a shell reports Ctrl-C
  }
}

// If standard output can't take them all, this prints them on standard error and returns false.
fn print_solutions(app: App) -> Bool {
  var lines = List<Text>()
  for number, chamber in app.castle.chambers {
    steps = app.solution_found(number) else continue
    lines += ["room: {chamber.name}", "solution: {keys_of(steps)}"]
  }

  if lines.is_empty() { return true }
  text = lines.join("\n")

  // A signal cancels this task, and a canceled task can write only as cleanup.
  as_cleanup(() => io.write_stdout(text + "\n")) catch e {
    io.print_error("commas: can't write to standard output: {e.reason}\n{text}")
    return false
  }

  true
}

// If the file is refused, this says why on standard error and returns none.
fn load(path: Path, name: Str, origin: Origin) -> Castle? {
  Castle.from_file(io.read(path, max_file_bytes), origin) catch e {
    faults: List<Fault> = match e {
      Refusal(refusal) => refusal.faults
      io.Error(error) => [Fault { line: none, message: why_unread(error) }]
    }

    for fault in faults {
      place = if fault.line is some(line) { "{name}:{line}" } else { "{name}" }
      io.print_error("{printf.replace_control_chars(place)}: {fault.message}")
    }

    return none
  }
}

fn why_unread(error: io.Error) -> Text {
  if error.reason is :too_large {
    return "it has more than {max_file_bytes.with_commas()} bytes"
  }

  "it can't be read: {error.reason}"
}

fn main() -> u8 {
  options = cli.read<Options>("commas", reject_repeats: true) catch e { return cli.report(e) }
  if options.export {
    io.write_stdout(built_in_file) catch e { return io.report(1, "commas: {e}") }
    return 0
  }

  if options.check is some(file) {
    castle = load(file.path(), file.text(), :file) else return 1
    Console.print("Sound: {castle.chambers.size.with_noun("room")}.")
    return 0
  }

  if options.draft is some(file) {
    return play(load(file.path(), file.text(), :draft) else return 1)
  }

  file = options.file else return play(Castle.built_in())
  play(load(file.path(), file.text(), :file) else return 1)
}
