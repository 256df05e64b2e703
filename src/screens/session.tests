// What the tests of the screen share. A Session runs the view with no terminal.
import extra/term_ui as ui
import extra/tui
import /src/app { App, RoomNumber }
import /src/brackets { bracket_passage }
import /src/castle { Castle, Origin }
import /src/game { Game, keys_of }
import /src/helpers { built_in, chambers }
import /src/sentences { Passage }
import /src/view { show }
import /src/words { written }

// Keys to type.

pub const right = "\x1b[C"
pub const down = "\x1b[B"
pub const up = "\x1b[A"

// These keys roll the first room's blot into the gap before AND.
pub const to_the_comma = "llllllllkljj"

// Returns the keys that go to a room by the map, from any other.
pub fn go_to(room: RoomNumber) -> Text { "m" + up.repeat(chambers.size) + down.repeat(room) + "\r" }

// Making a castle, and playing it.

// Returns numbered words, so that no part of the text is like another.
pub fn tale(size: Int) -> Text {
  List.filled_by(size / 5, at => "w{at.zero_pad(3)}").join(" ") + "."
}

pub fn app_for(file: Str, origin: Origin = :file) -> App { App.new(Castle.from_file(file, origin)) }

// Types into a session that goes on, so that its scrolling is kept. Returns the screen.
pub fn press(edit session: ui.Session, edit app: App, keys: Str) -> Text {
  session.send_keys(keys)
  session.render((edit provider) => with ui.View = edit provider { show(edit app) }).text()
}

pub fn screen_of(edit app: App, keys: Str, size: (Int, Int) = (80, 24)) -> Text {
  var session = ui.Session.new(size)
  press(edit session, edit app, keys)
}

// Returns the text on the screen after these keys are typed in a room.
pub fn screen_after(keys: Str, room: RoomNumber = 0, size: (Int, Int) = (80, 24)) -> Text {
  var app = App.new(built_in)
  app.enter(room)
  screen_of(edit app, keys, size)
}

pub fn quits_after(keys: Str) -> Bool {
  var app = App.new(built_in), session = ui.Session.new((80, 24))
  _ = press(edit session, edit app, keys)
  session.has_quit()
}

pub fn keys_found(app: App, room: RoomNumber) -> Text? {
  app.solution_found(room).map(steps => keys_of(steps))
}

// Reading the screen.

pub const question = "Quit? Nothing is saved. y quits, any other key stays."

pub fn lines_of(screen: Str) -> List<Text> { screen.lines().map(line => "{line}") }

// Leaves out the spaces, the line breaks and any scroll bar, so that wrapping makes no difference.
pub fn squeezed(text: Str) -> Text { text.replace("┃", "").words().list().join("") }

pub fn wall_rows(screen: Str) -> Int { screen.lines().count(line => line.contains("▒▒")) }

// Returns each mark that's on the map, with its room's number as shown.
pub fn marks_on(screen: Str) -> List<Text> {
  screen.lines()
    .filter(line => line.contains("✓") or line.contains("…"))
    .map(line => line.words().list().first_items(2).join(" "))
}

pub fn wrapped_height(text: Str, columns: Int) -> Int { tui.wrap([tui.Run { text }], columns).size }

pub const reading_labels: List<Text> = ["obeyed    ", "withheld  ", "nonsense  "]

// Returns whether the screen has every row of the reading, in order, and no other row.
pub fn shows_reading(screen: Str, game: Game) -> Bool {
  reading = reading_of(game)
  squeezed(screen).contains(squeezed(reading.map(((label, text)) => label + text).join("")))
    and screen.lines().count(line => reading_labels.any(label => line.trim().starts_with(label)))
      == reading.size
}

// Returns the label and the text that each row of the reading ought to have.
pub fn reading_of(game: Game) -> List<(Text, Text)> {
  game.servants().verdicts.map(verdict => match verdict {
    :obeyed(passage) => ("obeyed", passage_text(passage))
    :withheld(passage) => ("withheld", passage_text(passage))
    :ignored(tokens, flaw) => ("nonsense", "{written(tokens)}  {flaw.reason}")
  })
}

fn passage_text(passage: Passage) -> Text {
  bracket_passage(passage).map(phrase => phrase.text).join("")
}
