// What gives way in a window that's too small for the room and its reading.
import extra/term_ui as ui
import extra/tui
import /src/app { App }
import /src/helpers { built_in, chambers, pantry }
import ./session {
  app_for, lines_of, press, question, reading_labels, reading_of, screen_after, screen_of,
  shows_reading, squeezed, tale, to_the_comma, wall_rows, wrapped_height,
}

const more = "More on the rules page."

// The rooms that are tried.

const bottom_wall = "#".repeat(28) + "\n"

// Returns the Pantry with more orders above its bottom wall, each in a row of its own.
fn pantry_with_orders(count: Size) -> Text {
  pantry.trim_suffix(bottom_wall) + "##SHUT__GATES ##############\n".repeat(count) + bottom_wall
}

const tall_pantry = pantry_with_orders(19)

const long_hall_wall = "#".repeat(72) + "\n"

const long_hall = "room: The Long Hall\n{long_hall_wall}##@{" ".repeat(65)}>>##\n"
  + "##{"SHUT__GATES __".repeat(4)}SHUT__GATES ##\n".repeat(10)
  + long_hall_wall

// Each of its sentences takes two rows at 80 columns.
const long_hall_reading: List<Text> = List.filled_by(20, at => if at % 2 == 0 {
  "nonsense  {"SHUT GATES ".repeat(5)} orders run"
} else {
  "          together"
})

const throne_reading: List<Text> = [
  "obeyed    [DISMISS (RED GUARDS AND",
  "          HOUNDS)].",
  "withheld  [OPEN (DOORS) AND LOWER",
  "          (BRIDGES) IF BELLS RING].",
  "nonsense  SUMMON HOUNDS UNLESS GUARDS",
  "          WATCH OPEN GATES  orders run",
  "          together",
]

// Kinds of reading, each with a room that has one.
type Sample = empty | short | wrapped | tall | tall_and_wrapped

fn Sample.app(self) -> App {
  match self {
    :empty => app_for("room: Bare\n########\n##@ >>##\n########\n", :draft)
    :short => app_for(pantry)
    :wrapped => {
      var app = App.new(built_in)
      app.enter(12)
      app
    }
    :tall => app_for(tall_pantry.replace("Cut off the NEVER.", tale(300)))
    :tall_and_wrapped => app_for(long_hall, :draft)
  }
}

// What a page has to fit.

// Returns the rows that the floor page needs for its whole reading and its notice, in a window of
// some height. The title and the keys take one each.
fn rows_needed(app: App, columns: Int, rows: Int) -> Int {
  width = min(columns, 80)
  for_room = if rows < 20 { 1 } else { min(app.game().room.tiles.size, 7) }
  2
    + for_room
    + max(wrapped_height(app.notice, width), 1)
    + reading_of(app.game()).sum(((_, text)) => wrapped_height(text, width - 10))
}

// Returns the rows of the notice and those of the reading, from a window with space to spare.
fn notice_and_reading(edit app: App, columns: Int) -> (List<Text>, List<Text>) {
  lines = lines_of(screen_of(edit app, "", (columns, 900)))
  wall = lines.find_last_where(line => line.contains("▒")) else panic("there's no room")

  // A blank row follows the room, and then the legend if the window is wide enough.
  notice = wall + if columns < 80 { 2 } else { 3 }
  reading = notice + max(wrapped_height(app.notice, min(columns, 80)), 1)
  (lines[notice..reading], lines[reading..899].filter(line => not line.is_empty()))
}

// The room scrolls first.

test "a small window keeps the reading and the apprentice" {
  screen = screen_after(to_the_comma, size: (44, 9))
  expect screen.contains("[OPEN (RED DOORS), AND (GATES)].") and screen.contains("@")
}

test "the room gives up all but one row, or seven in a tall window, before the reading loses any" {
  var app = App.new(built_in)
  app.enter(each(0..chambers.size))
  if each(false, true) { app.give_hint() }
  columns = each(20, 30, 44, 79, 80, 121)
  var rows = 0
  while rows < rows_needed(app, columns, rows) { rows += 1 }
  screen = screen_of(edit app, "", (columns, rows))
  expect shows_reading(screen, app.game()) and screen.contains("@")
}

type BuiltInRoom = Int where 0 <= it < chambers.size

test "no keys crash the game, or hide the apprentice or the reading, in a window of any size" (
  room: BuiltInRoom,
  choices: List<u8>,
  columns: u8,
  rows: u8,
) {
  var app = App.new(built_in), session = ui.Session.new((Int(columns), Int(rows)))
  app.enter(room)
  for choice in choices.first_items(40) {
    screen = press(edit session, edit app, "")
    if app.page is :floor and columns >= 40 and rows >= 16 { expect screen.contains("@") }
    if app.page is :floor and columns >= 20 and rows >= rows_needed(app, Int(columns), Int(rows)) {
      expect shows_reading(screen, app.game())
    }

    events = session.active_events()
    if not session.has_quit() { session.send_event(events[choice % events.size]) }
  }
}

// From 20 rows up, the room keeps seven.

test "a reading that just fits beside seven rows is whole" {
  var app = app_for(tall_pantry)
  rows = each(29, 30, 31, 40)
  screen = screen_of(edit app, "", (80, rows))
  expect shows_reading(screen, app.game()) == (rows >= 30) and screen.contains(more) == (rows < 30)
  expect wall_rows(screen) == max(rows - 23, 7)
}

test "a tall reading leaves the room seven rows, and says where the rest is" {
  var app = app_for(tall_pantry)
  (rows, shown) = each((24, 13), (23, 12), (20, 9))
  screen = screen_of(edit app, "", (80, rows))
  lines = screen.lines()
  expect lines.size == rows and lines[0] == "The Pantry  room 1 of 1"
  expect wall_rows(lines[1..8].join("\n")) == 7 and screen.contains("@") and lines[8] == ""
  expect lines[9] == "withheld  [OPEN (DOORS) NEVER]."
  expect lines[10..9 + shown].all(line => line == "obeyed    [SHUT (GATES)].")
  expect lines[9 + shown] == more and lines[rows - 1].ends_with("q quit")
  expect shows_reading(screen_of(edit app, "?"), app.game())
}

test "at 23 rows, a tall reading that wraps leaves the room seven rows, and the keys theirs" {
  var app = app_for(long_hall, :draft)
  lines = lines_of(screen_of(edit app, "", (80, 23)))
  expect wall_rows(lines[1..8].join("\n")) == 7 and lines[2].contains("@") and lines[8] == ""
  expect lines[9..22] == long_hall_reading[..12] + ["{more}"] and lines[22].ends_with("q quit")
}

test "at any width, a tall reading is its own top rows, below the room and the whole notice" {
  set_time_limit(120s)
  wall = "#".repeat(80) + "\n"
  orders = "##" + "SHUT__GATES _.".repeat(4) + "SHUT__GATES _.NEVER ##\n"
  wordy = "##" + "OPEN__GATES __AND __".repeat(3) + "SHUT__GATES ######\n"
  plan = wall + "##@ ##>>" + wall[8..] + (wordy + orders + orders).repeat(each(1, 2, 9)) + wall
  var app = app_for("room: A\nhint: {tale(300)}\n{plan}", :draft)
  _ = screen_of(edit app, each("", "g"))
  columns = each(6..80)
  rows = each(20..=25)
  kept = min(app.game().room.tiles.size, 7)
  lines = lines_of(screen_of(edit app, "", (columns, rows)))
  whole = lines_of(screen_of(edit app, "", (columns, 900)))

  // With space to spare, the room has a blank row above it and another below.
  below_room = whole[3 + app.game().room.tiles.size..899]
  needed = (below_room.find_last_where(line => not line.is_empty()) else panic("it's blank")) + 1
  if needed > rows - 2 - kept {
    expect wall_rows(lines[1..1 + kept].join("\n")) == kept
    expect lines[1 + kept..rows - 2] == below_room[..rows - 3 - kept]
    expect lines[rows - 2] == tui.truncate(more, columns)
  } else {
    expect squeezed(lines.join("")).contains(squeezed(below_room.join("")))
  }

  expect lines.size == rows and lines[0] == whole[0] and lines[rows - 1] == whole[899]
}

test "no notice takes the room's seven rows, however long it is or narrow the window" {
  var app = app_for(tall_pantry.replace("Cut off the NEVER.", tale(each(20, 80, 3_000))))
  columns = each(2..12)
  rows = each(20..=24)
  screen = screen_of(edit app, "i", (columns, rows))
  lines = screen.lines()
  expect lines.size == rows and lines[2].contains("@") and lines[8].trim().starts_with("w")
  expect lines[rows - 1].starts_with("?")
}

// Below 20 rows it keeps one, and then the keys go.

test "below 20 rows, a reading that fits beside one row of the room is whole" {
  var app = app_for(pantry_with_orders(14))
  screen = screen_of(edit app, "", (80, 19))
  expect wall_rows(screen) == 1 and shows_reading(screen, app.game()) and not screen.contains(more)
}

test "below 20 rows the room gives way, then the keys, and then the end of the reading" {
  (rows, expected) = each(
    (11, throne_reading + ["? rules  arrows move  g stairs  u undo …"]),
    (10, throne_reading),
    (9, throne_reading[..5] + ["{more}"]),
  )
  lines = lines_of(screen_after("m\x1b[F\r", size: (40, rows)))
  expect lines[0] == "The Throne Room  room 13 of 13" and lines[1].contains("@") and lines[2] == ""
  expect lines[3..] == expected
}

test "at 19 rows, a tall reading has all but the title, the notice and a row of the room" {
  var app = app_for(long_hall, :draft)
  lines = lines_of(screen_of(edit app, "", (80, 19)))
  expect lines[1].contains("@")
    and lines[2] == ""
    and lines[3..] == long_hall_reading[..15] + ["{more}"]
}

test "at every size below 20 rows, things give way in order, and nothing else is cut" {
  set_time_limit(120s)
  var app = each(Sample.all).app()
  _ = screen_of(edit app, each("", "g"))
  columns = each(2, 7, 19, 20, 23, 40, 79, 80, 121)
  (notice, reading) = notice_and_reading(edit app, columns)
  whole = lines_of(screen_of(edit app, "", (columns, 900)))
  indent = " ".repeat(max(columns - 80, 0) / 2)
  for rows in 2..20 {
    var lines = lines_of(screen_of(edit app, "", (columns, rows)))
    lines.grow_to(rows, "")
    left = rows - 2 - notice.size
    expect lines[0] == whole[0]
    if left > reading.size {
      // The room has the spare rows, as far as a blank one above it and another below.
      end = 1 + min(left - reading.size, app.game().room.tiles.size + 2)
      expect lines[1..end].any(line => line.contains("@")) and lines[rows - 1] == whole[899]
      expect lines[end..].starts_with(notice + reading)
      continue
    }

    expect lines[1].contains("@")
    if left == reading.size {
      expect lines[2..] == notice + reading
    } else if left > 0 {
      expect lines[2..] == notice + reading[..left - 1] + [indent + tui.truncate(more, columns)]
    } else if left == 0 {
      expect lines[2..] == notice
    } else if rows > 2 {
      expect lines[2..rows - 1] == notice[..rows - 3] and lines[rows - 1].ends_with("…")
    }
  }
}

// The reading is cut from the bottom, even for the question before quitting.

type Columns = Int where more.size <= it <= 130

test "at any height, the reading is shown from its top, and says where any rest of it is" (
  sample: Sample,
  columns: Columns,
  keys: [u8; 3],
  is_quitting: Bool,
) {
  set_time_limit(120s)
  var app = sample.app()
  _ = screen_of(edit app, keys.map(key => ["i", "g", "l", "j"][key % 4]).join(""))
  (_, reading) = notice_and_reading(edit app, columns)
  if is_quitting { _ = app.request_quit() }
  for rows in 0..=30 {
    lines = lines_of(screen_of(edit app, "", (columns, rows)))
    top = lines.find_where(line => reading_labels.any(label => line.contains(label))) else continue
    end = lines.find_where(line => line.trim() == more)
    if end is some(pointer) {
      expect pointer - top < reading.size and reading.starts_with(lines[top..pointer])
    } else {
      expect lines[top..].starts_with(reading)
    }
  }
}

test "the question before quitting doesn't hide where the rest of the reading is" {
  rows = each(9, 10)
  lines = lines_of(screen_after("lm\x1b[F\rq", size: (40, rows)))
  expect lines[3..] == throne_reading[..rows - 5] + ["{more}", tui.truncate(question, 40)]
}

test "the question stays through a resize, and takes just the bottom row at any size" {
  var app = App.new(built_in), session = ui.Session.new((80, 24))
  keys = "l" + each("", "?", "m")
  _ = press(edit session, edit app, keys + "q")
  columns = each(1, 2, 6, 10, 52, 53, 80, 121)
  rows = each(1, 2, 3, 4, 5, 24, 50)
  session.resize((columns, rows))
  lines = lines_of(press(edit session, edit app, ""))
  shown = if columns < question.size { question[..columns - 1] + "…" } else { "{question}" }
  expect lines.size == rows and lines[rows - 1] == " ".repeat(max(columns - 80, 0) / 2) + shown

  // With no row of keys for the question to cover, the floor page makes do with a row less.
  var page_rows = rows
  if app.page is :floor and 2 < rows < 20 {
    (notice, reading) = notice_and_reading(edit app, columns)
    if rows <= 2 + notice.size + reading.size { page_rows -= 1 }
  }

  page = lines_of(screen_after(keys, size: (columns, page_rows)))
  expect every row in 0..rows - 1 { lines[row] == (page.get(row) else "") }
}
