// The keys that make moves. The other tests of the screen are in screens/, by topic.
import ./castle { draft_of }
import ./castle_file { Chamber }
import ./helpers {
  arrangements_of, built_in, chambers, pantry, pantry_story, pantry_with_story, solutions,
}
import ./room { Blot, Room }
import ./screens/session {
  app_for, down, lines_of, press, question, reading_labels, reading_of, right, screen_after,
  screen_of, shows_reading, squeezed, to_the_comma, up, wall_rows, wrapped_height,
}

// For the tests of the rules page.
pub const handbook_entries = handbook

test "what a step did is told until the next one" {
  expect screen_after(to_the_comma).contains("A comma hatches! Blue gates open.")
  expect not screen_after(to_the_comma + "k").contains("hatches")
}

test "the arrows move as h, j, k and l do" {
  expect screen_after(right.repeat(8) + up + right + down + down + "\x1b[D")
    == screen_after(to_the_comma + "h")
}

test "u takes a move back, and r starts the room again" {
  expect screen_after(to_the_comma + "ju").contains("DOORS , AND")
  expect screen_after(to_the_comma + "j\x7f") == screen_after(to_the_comma + "ju")
  expect screen_after(to_the_comma + "r").contains("DOORS __AND")
  expect screen_after(to_the_comma + "ru").contains("DOORS , AND")
}

test "a restart at the start has its notice, but is no move" {
  var app = app_for(pantry_with_story), session = ui.Session.new((80, 24))
  expect press(edit session, edit app, "r").contains("Everything is back where it started.")
  expect press(edit session, edit app, "u").contains("There's nothing to take back.")
  _ = press(edit session, edit app, "q")
  expect session.has_quit()
}

test "Backspace takes a move back on a terminal that sends it as Ctrl-H" {
  expect screen_after(to_the_comma + "j\x08").contains("DOORS , AND")
}

// Each key that terminals send in more than one way, and a letter that does the same.
const key_codes: List<(Text, List<Text>)> = [
  ("k", ["\x1b[A", "\x1bOA"]),
  ("j", ["\x1b[B", "\x1bOB"]),
  ("l", ["\x1b[C", "\x1bOC"]),
  ("h", ["\x1b[D", "\x1bOD"]),
  ("u", ["\x7f", "\x08"]),
]

test "a key makes its move however the terminal sends it" {
  (letter, codes) = key_codes[each(0..key_codes.size)]
  expect screen_after("ll" + letter) != screen_after("ll")
  expect screen_after("ll" + each(codes)) == screen_after("ll" + letter)
}

test "the question stays through a resize, and takes just the bottom row at any size" {
  var app = App.new(built_in), session = ui.Session.new((80, 24))
  keys = "l" + each("", "?", "m")
  _ = press(edit session, edit app, keys + "q")
  columns = each(1, 2, 6, 10, 52, 53, 80, 121)
  rows = each(1, 2, 3, 4, 5, 24, 50)
  session.resize((columns, rows))
  lines = lines_of(press(edit session, edit app, ""))
  shown = if columns < question.size { question[..columns - 1] + "…" } else { "{question}" }
  expect lines.size == rows and lines[rows - 1] == " ".repeat(max(columns - 80, 0) / 2) + shown

  // With no row of keys for the question to cover, the floor page makes do with a row less.
  var page_rows = rows
  if app.page is :floor and 2 < rows < 20 {
    (notice, reading) = notice_and_reading(edit app, columns)
    if rows <= 2 + notice.size + reading.size { page_rows -= 1 }
  }

  page = lines_of(screen_after(keys, size: (columns, page_rows)))
  expect every row in 0..rows - 1 { lines[row] == (page.get(row) else "") }
}

test "a small window keeps the reading and the apprentice" {
  screen = screen_after(to_the_comma, size: (44, 9))
  expect screen.contains("[OPEN (RED DOORS), AND (GATES)].") and screen.contains("@")
}

test "the Throne Room is whole at 80 by 22, when its reading has grown to five rows" {
  screen = screen_after(solutions[12][..74], room: 12, size: (80, 22))
  expect wall_rows(screen) == chambers[12].room.tiles.size
}

// Returns the rows that the floor page needs for its whole reading and its notice, in a window of
// some height. The title and the keys take one each.
fn rows_needed(app: App, columns: Int, rows: Int) -> Int {
  width = min(columns, 80)
  for_room = if rows < 20 { 1 } else { min(app.game().room.tiles.size, 7) }
  2
    + for_room
    + max(wrapped_height(app.notice, width), 1)
    + reading_of(app.game()).sum(((_, text)) => wrapped_height(text, width - 10))
}

test "the room gives up all but one row, or seven in a tall window, before the reading loses any" {
  var app = App.new(built_in)
  app.enter(each(0..chambers.size))
  if each(false, true) { app.give_hint() }
  columns = each(20, 30, 44, 79, 80, 121)
  var rows = 0
  while rows < rows_needed(app, columns, rows) { rows += 1 }
  screen = screen_of(edit app, "", (columns, rows))
  expect shows_reading(screen, app.game()) and screen.contains("@")
}

// Returns the words and commas in some text, without the brackets or anything else.
fn wording(text: Str) -> List<u8> { text.bytes.filter(byte => byte is 'A'..='Z' | ',') }

// Returns a draft of one built-in room, with these blots in place of its own.
fn app_with_blots(number: RoomNumber, blots: [Blot]) -> App {
  chamber = chambers[number]
  App.new(draft_of(Chamber { ..chamber, room: Room { ..chamber.room, blots } }))
}

test "80 by 24 has space for the whole room and the whole reading, however the blots are placed" {
  set_time_limit(120s)
  number = each(0..chambers.size)
  room = chambers[number].room
  for blots in arrangements_of(room) {
    var app = app_with_blots(number, blots)
    screen = screen_of(edit app, "")
    game = app.game()
    expect wall_rows(screen) == room.tiles.size
    expect shows_reading(screen, game)
    expect reading_of(game).all(((_, text)) => screen.contains(text))
    expect wording(screen.lines().filter(line => line.contains("▒▒")).join(""))
      == wording(reading_of(game).map(((_, text)) => text.replace("AND needs", "")).join(""))
    expect screen.contains("exit") and screen.contains("q quit")
  }
}

test "no room scrolls while its story or its legend is shown, however long its reading" {
  set_time_limit(120s)
  number = each(0..chambers.size)
  room = chambers[number].room
  apps = arrangements_of(room).map(blots => app_with_blots(number, blots))
  var app =
    copy apps.max_by(each => reading_of(each.game()).size) else panic("a room has an arrangement")
  for rows in 0..=30 {
    screen = screen_of(edit app, "", (80, rows))
    if screen.contains(chambers[number].story.first_bytes(30)) or screen.contains("exit") {
      expect wall_rows(screen) == room.tiles.size
    }
  }
}

type BuiltInRoom = Int where 0 <= it < chambers.size

test "no keys crash the game, or hide the apprentice or the reading, in a window of any size" (
  room: BuiltInRoom,
  choices: List<u8>,
  columns: u8,
  rows: u8,
) {
  var app = App.new(built_in), session = ui.Session.new((Int(columns), Int(rows)))
  app.enter(room)
  for choice in choices.first_items(40) {
    screen = press(edit session, edit app, "")
    if app.page is :floor and columns >= 40 and rows >= 16 { expect screen.contains("@") }
    if app.page is :floor and columns >= 20 and rows >= rows_needed(app, Int(columns), Int(rows)) {
      expect shows_reading(screen, app.game())
    }

    events = session.active_events()
    if not session.has_quit() { session.send_event(events[choice % events.size]) }
  }
}

// Returns numbered words, so that no part of the text is like another.
fn tale(size: Int) -> Text {
  List.filled_by(size / 5, at => "w{at.zero_pad(3)}").join(" ") + "."
}

const pantry_legend = "● period  Π door  ▄█ exit"

test "the story is above the room and the legend under it, from 80 by 23 up" {
  var app = app_for(pantry_with_story)
  lines = lines_of(screen_of(edit app, "", (80, 23)))
  expect lines[1] == pantry_story and wall_rows(lines[3..8].join("\n")) == 5
  expect lines[9].trim() == pantry_legend

  smaller = screen_of(edit app, "", each((80, 22), (79, 24)))
  expect not smaller.contains("The cook") and not smaller.contains("exit")
}

test "a wide window has the page in its middle" {
  var app = app_for(pantry_with_story)
  lines = lines_of(screen_of(edit app, "", (120, 24)))
  start = " ".repeat(20) + each("The Pantry", pantry_story, "withheld", "? rules")
  expect lines.any(line => line.starts_with(start))
}

test "a long story gives way to the room and its reading, and is whole on the rules page" {
  story = tale(3_000)
  var app = app_for(pantry.replace("hint: Cut off the NEVER.", "story: {story}"))
  screen = screen_of(edit app, "i")
  expect story.size == 3_000 and screen.contains("w000 w001") and screen.contains("…")
  expect wall_rows(screen) == 5 and shows_reading(screen, app.game())
  expect screen.contains("This room has no hint.") and screen.ends_with("q quit")

  var session = ui.Session.new((80, 24)), seen = press(edit session, edit app, "?")
  for _ in 0..3 { seen.add(press(edit session, edit app, "\x1b[6~")) }
  expect story.words().all(word => seen.contains(word))
}

test "a long hint gives way too, and is whole on the rules page" {
  var app = app_for(pantry.replace("Cut off the NEVER.", tale(3_000)))
  screen = screen_of(edit app, "i")
  expect screen.contains("w000 w001") and screen.contains("…") and wall_rows(screen) == 5
  expect shows_reading(screen, app.game())
  expect squeezed(screen_of(edit app, "?", (80, 80))).contains(squeezed("Hint {tale(3_000)}"))
}

test "a story or a hint that fits is whole on the floor, beside the legend" {
  var app = app_for(pantry.replace("Cut off the NEVER.", "{tale(300)}\nstory: {tale(500)}"))
  screen = squeezed(screen_of(edit app, "i"))
  expect screen.contains(squeezed(tale(300))) and screen.contains(squeezed(tale(500)))
  expect screen.contains("exit") and not screen.contains("…")
}

test "whatever a room's size, no story, hint or legend takes a row from it or its reading" {
  set_time_limit(120s)
  order = "##" + "OPEN__GATES __AND __".repeat(3) + "SHUT__GATES ####\n"
  wall = "##".repeat(39) + "\n"
  text = each(tale(200), tale(3_000), "w".repeat(3_000), "長".repeat(2_000))
  plan = wall + "##@ >>" + wall[6..] + order + wall.repeat(each(1, 14, 15, 16, 17, 27))
  var app = app_for("room: A\nstory: {text}\nhint: {text}\n{plan}", :draft)
  if each(false, true) { app.give_hint() }
  for (columns, rows) in [(80, 24), (80, 23), (81, 30), (79, 24), (40, 20), (120, 50)] {
    screen = screen_of(edit app, "", (columns, rows))
    width = min(columns, 80) - 10
    left = rows - 3 - reading_of(app.game()).sum(((_, row)) => wrapped_height(row, width))
    expect shows_reading(screen, app.game()) and screen.contains("@")
    expect wall_rows(screen) == min(app.game().room.tiles.size, left)
  }
}

test "a name is whole up to 58 columns, in the title and on the map" {
  (size, shown) = each((58, "a".repeat(58)), (59, "a".repeat(57) + "…"))
  var app = app_for(pantry_with_story.replace("The Pantry", "a".repeat(size)))
  expect screen_of(edit app, "").starts_with("{shown}  room 1 of 1\n")
  expect screen_of(edit app, "m").contains(" 1  {shown}  @")
}

test "a long name leaves space for the rest of the title, and for the map's @" {
  var app = app_for(pantry.replace("The Pantry", tale(500)).repeat(99), :draft)
  screen = screen_of(edit app, "m\x1b[F\r")
  expect screen.starts_with("draft: w000") and screen.contains("…  room 99 of 99\n")
  expect screen_of(edit app, "m").contains("…  @")
}

const more = "More on the rules page."
const bottom_wall = "#".repeat(28) + "\n"

// The Pantry, with more rows above its bottom wall.
fn pantry_with(rows: Str) -> Text { pantry.trim_suffix(bottom_wall) + rows + bottom_wall }

const tall_pantry = pantry_with("##SHUT__GATES ##############\n".repeat(19))

test "a tall reading leaves the room seven rows, and says where the rest is" {
  var app = app_for(tall_pantry)
  (rows, shown) = each((24, 13), (23, 12), (20, 9))
  screen = screen_of(edit app, "", (80, rows))
  lines = screen.lines()
  expect lines.size == rows and lines[0] == "The Pantry  room 1 of 1"
  expect wall_rows(lines[1..8].join("\n")) == 7 and screen.contains("@") and lines[8] == ""
  expect lines[9] == "withheld  [OPEN (DOORS) NEVER]."
  expect lines[10..9 + shown].all(line => line == "obeyed    [SHUT (GATES)].")
  expect lines[9 + shown] == more and lines[rows - 1].ends_with("q quit")
  expect shows_reading(screen_of(edit app, "?"), app.game())
}

test "a reading that just fits beside seven rows is whole" {
  var app = app_for(tall_pantry)
  rows = each(29, 30, 31, 40)
  screen = screen_of(edit app, "", (80, rows))
  expect shows_reading(screen, app.game()) == (rows >= 30) and screen.contains(more) == (rows < 30)
  expect wall_rows(screen) == max(rows - 23, 7)
}

test "in a shorter window, the reading still comes first" {
  var app = app_for(pantry_with("##SHUT__GATES ##############\n".repeat(14)))
  screen = screen_of(edit app, "", (80, 19))
  expect wall_rows(screen) == 1 and shows_reading(screen, app.game()) and not screen.contains(more)
}

test "at any width, a tall reading is its own top rows, below the room and the whole notice" {
  set_time_limit(120s)
  wall = "#".repeat(80) + "\n"
  orders = "##" + "SHUT__GATES _.".repeat(4) + "SHUT__GATES _.NEVER ##\n"
  wordy = "##" + "OPEN__GATES __AND __".repeat(3) + "SHUT__GATES ######\n"
  plan = wall + "##@ ##>>" + wall[8..] + (wordy + orders + orders).repeat(each(1, 2, 9)) + wall
  var app = app_for("room: A\nhint: {tale(300)}\n{plan}", :draft)
  _ = screen_of(edit app, each("", "g"))
  columns = each(6..80)
  rows = each(20..=25)
  kept = min(app.game().room.tiles.size, 7)
  lines = lines_of(screen_of(edit app, "", (columns, rows)))
  whole = lines_of(screen_of(edit app, "", (columns, 900)))

  // With space to spare, the room has a blank row above it and another below.
  below_room = whole[3 + app.game().room.tiles.size..899]
  needed = (below_room.find_last_where(line => not line.is_empty()) else panic("it's blank")) + 1
  if needed > rows - 2 - kept {
    expect wall_rows(lines[1..1 + kept].join("\n")) == kept
    expect lines[1 + kept..rows - 2] == below_room[..rows - 3 - kept]
    expect lines[rows - 2] == tui.truncate(more, columns)
  } else {
    expect squeezed(lines.join("")).contains(squeezed(below_room.join("")))
  }

  expect lines.size == rows and lines[0] == whole[0] and lines[rows - 1] == whole[899]
}

test "no notice takes the room's seven rows, however long it is or narrow the window" {
  var app = app_for(tall_pantry.replace("Cut off the NEVER.", tale(each(20, 80, 3_000))))
  columns = each(2..12)
  rows = each(20..=24)
  screen = screen_of(edit app, "i", (columns, rows))
  lines = screen.lines()
  expect lines.size == rows and lines[2].contains("@") and lines[8].trim().starts_with("w")
  expect lines[rows - 1].starts_with("?")
}

const throne_reading: List<Text> = [
  "obeyed    [DISMISS (RED GUARDS AND",
  "          HOUNDS)].",
  "withheld  [OPEN (DOORS) AND LOWER",
  "          (BRIDGES) IF BELLS RING].",
  "nonsense  SUMMON HOUNDS UNLESS GUARDS",
  "          WATCH OPEN GATES  orders run",
  "          together",
]

test "in a short window the room gives way, then the keys, and then the end of the reading" {
  (rows, expected) = each(
    (11, throne_reading + ["? rules  arrows move  g stairs  u undo …"]),
    (10, throne_reading),
    (9, throne_reading[..5] + ["{more}"]),
  )
  lines = lines_of(screen_after("m\x1b[F\r", size: (40, rows)))
  expect lines[0] == "The Throne Room  room 13 of 13" and lines[1].contains("@") and lines[2] == ""
  expect lines[3..] == expected
}

test "the question before quitting doesn't hide where the rest of the reading is" {
  rows = each(9, 10)
  lines = lines_of(screen_after("lm\x1b[F\rq", size: (40, rows)))
  expect lines[3..] == throne_reading[..rows - 5] + ["{more}", tui.truncate(question, 40)]
}

const hall_wall = "#".repeat(72) + "\n"

const hall = "room: The Long Hall\n{hall_wall}##@{" ".repeat(65)}>>##\n"
  + "##{"SHUT__GATES __".repeat(4)}SHUT__GATES ##\n".repeat(10)
  + hall_wall

// Each of its sentences takes two rows at 80 columns.
const hall_reading: List<Text> = List.filled_by(20, at => if at % 2 == 0 {
  "nonsense  {"SHUT GATES ".repeat(5)} orders run"
} else {
  "          together"
})

test "at 23 rows, a tall reading that wraps leaves the room seven rows, and the keys theirs" {
  var app = app_for(hall, :draft)
  lines = lines_of(screen_of(edit app, "", (80, 23)))
  expect wall_rows(lines[1..8].join("\n")) == 7 and lines[2].contains("@") and lines[8] == ""
  expect lines[9..22] == hall_reading[..12] + ["{more}"] and lines[22].ends_with("q quit")
}

test "at 19 rows, a tall reading has all but the title, the notice and a row of the room" {
  var app = app_for(hall, :draft)
  lines = lines_of(screen_of(edit app, "", (80, 19)))
  expect lines[1].contains("@") and lines[2] == "" and lines[3..] == hall_reading[..15] + ["{more}"]
}

// Returns the rows of the notice and those of the reading, from a window with space to spare.
fn notice_and_reading(edit app: App, columns: Int) -> (List<Text>, List<Text>) {
  lines = lines_of(screen_of(edit app, "", (columns, 900)))
  wall = lines.find_last_where(line => line.contains("▒")) else panic("there's no room")

  // A blank row follows the room, and then the legend if the window is wide enough.
  notice = wall + if columns < 80 { 2 } else { 3 }
  reading = notice + max(wrapped_height(app.notice, min(columns, 80)), 1)
  (lines[notice..reading], lines[reading..899].filter(line => not line.is_empty()))
}

// Kinds of reading, each with a room that has one.
type Sample = empty | short | wrapped | tall | tall_and_wrapped

fn Sample.app(self) -> App {
  match self {
    :empty => app_for("room: Bare\n########\n##@ >>##\n########\n", :draft)
    :short => app_for(pantry)
    :wrapped => {
      var app = App.new(built_in)
      app.enter(12)
      app
    }
    :tall => app_for(tall_pantry.replace("Cut off the NEVER.", tale(300)))
    :tall_and_wrapped => app_for(hall, :draft)
  }
}

test "at every size of short window, things give way in order, and nothing else is cut" {
  set_time_limit(120s)
  var app = each(Sample.all).app()
  _ = screen_of(edit app, each("", "g"))
  columns = each(2, 7, 19, 20, 23, 40, 79, 80, 121)
  (notice, reading) = notice_and_reading(edit app, columns)
  whole = lines_of(screen_of(edit app, "", (columns, 900)))
  indent = " ".repeat(max(columns - 80, 0) / 2)
  for rows in 2..20 {
    var lines = lines_of(screen_of(edit app, "", (columns, rows)))
    lines.grow_to(rows, "")
    left = rows - 2 - notice.size
    expect lines[0] == whole[0]
    if left > reading.size {
      // The room has the spare rows, as far as a blank one above it and another below.
      end = 1 + min(left - reading.size, app.game().room.tiles.size + 2)
      expect lines[1..end].any(line => line.contains("@")) and lines[rows - 1] == whole[899]
      expect lines[end..].starts_with(notice + reading)
      continue
    }

    expect lines[1].contains("@")
    if left == reading.size {
      expect lines[2..] == notice + reading
    } else if left > 0 {
      expect lines[2..] == notice + reading[..left - 1] + [indent + tui.truncate(more, columns)]
    } else if left == 0 {
      expect lines[2..] == notice
    } else if rows > 2 {
      expect lines[2..rows - 1] == notice[..rows - 3] and lines[rows - 1].ends_with("…")
    }
  }
}

type Columns = Int where more.size <= it <= 130

test "at any height, the reading is shown from its top, and says where any rest of it is" (
  sample: Sample,
  columns: Columns,
  keys: [u8; 3],
  is_quitting: Bool,
) {
  set_time_limit(120s)
  var app = sample.app()
  _ = screen_of(edit app, keys.map(key => ["i", "g", "l", "j"][key % 4]).join(""))
  (_, reading) = notice_and_reading(edit app, columns)
  if is_quitting { _ = app.request_quit() }
  for rows in 0..=30 {
    lines = lines_of(screen_of(edit app, "", (columns, rows)))
    top = lines.find_where(line => reading_labels.any(label => line.contains(label))) else continue
    end = lines.find_where(line => line.trim() == more)
    if end is some(pointer) {
      expect pointer - top < reading.size and reading.starts_with(lines[top..pointer])
    } else {
      expect lines[top..].starts_with(reading)
    }
  }
}
