// What the floor page shows beside a whole room: its name, its story, its legend and a long hint.
import extra/term_ui as ui
import /src/app { App, RoomNumber }
import /src/castle { draft_of }
import /src/castle_file { Chamber }
import /src/helpers {
  arrangements_of, chambers, pantry, pantry_story, pantry_with_story, solutions,
}
import /src/room { Blot, Room }
import ./session {
  app_for, lines_of, press, reading_of, screen_after, screen_of, shows_reading, squeezed, tale,
  wall_rows, wrapped_height,
}

// With space for everything.

// Returns a draft of one built-in room, with these blots in place of its own.
fn app_with_blots(number: RoomNumber, blots: [Blot]) -> App {
  chamber = chambers[number]
  App.new(draft_of(Chamber { ..chamber, room: Room { ..chamber.room, blots } }))
}

// Returns the words and commas in some text, without the brackets or anything else.
fn wording(text: Str) -> List<u8> { text.bytes.filter(byte => byte is 'A'..='Z' | ',') }

test "80 by 24 has space for the whole room and the whole reading, however the blots are placed" {
  set_time_limit(120s)
  number = each(0..chambers.size)
  room = chambers[number].room
  for blots in arrangements_of(room) {
    var app = app_with_blots(number, blots)
    screen = screen_of(edit app, "")
    game = app.game()
    expect wall_rows(screen) == room.tiles.size
    expect shows_reading(screen, game)
    expect reading_of(game).all(((_, text)) => screen.contains(text))
    expect wording(screen.lines().filter(line => line.contains("▒▒")).join(""))
      == wording(reading_of(game).map(((_, text)) => text.replace("AND needs", "")).join(""))
    expect screen.contains("exit") and screen.contains("q quit")
  }
}

test "a wide window has the page in its middle" {
  var app = app_for(pantry_with_story)
  lines = lines_of(screen_of(edit app, "", (120, 24)))
  start = " ".repeat(20) + each("The Pantry", pantry_story, "withheld", "? rules")
  expect lines.any(line => line.starts_with(start))
}

test "a story or a hint that fits is whole on the floor, beside the legend" {
  var app = app_for(pantry.replace("Cut off the NEVER.", "{tale(300)}\nstory: {tale(500)}"))
  screen = squeezed(screen_of(edit app, "i"))
  expect screen.contains(squeezed(tale(300))) and screen.contains(squeezed(tale(500)))
  expect screen.contains("exit") and not screen.contains("…")
}

// Long names.

test "a name is whole up to 58 columns, in the title and on the map" {
  (size, shown) = each((58, "a".repeat(58)), (59, "a".repeat(57) + "…"))
  var app = app_for(pantry_with_story.replace("The Pantry", "a".repeat(size)))
  expect screen_of(edit app, "").starts_with("{shown}  room 1 of 1\n")
  expect screen_of(edit app, "m").contains(" 1  {shown}  @")
}

test "a long name leaves space for the rest of the title, and for the map's @" {
  var app = app_for(pantry.replace("The Pantry", tale(500)).repeat(99), :draft)
  screen = screen_of(edit app, "m\x1b[F\r")
  expect screen.starts_with("draft: w000") and screen.contains("…  room 99 of 99\n")
  expect screen_of(edit app, "m").contains("…  @")
}

// The story, the legend and a long hint give way to the room and its reading.

test "the story is above the room and the legend under it, from 80 by 23 up" {
  var app = app_for(pantry_with_story)
  lines = lines_of(screen_of(edit app, "", (80, 23)))
  expect lines[1] == pantry_story and wall_rows(lines[3..8].join("\n")) == 5
  expect lines[9].trim() == "● period  Π door  ▄█ exit"

  smaller = screen_of(edit app, "", each((80, 22), (79, 24)))
  expect not smaller.contains("The cook") and not smaller.contains("exit")
}

test "a long story gives way to the room and its reading, and is whole on the rules page" {
  story = tale(3_000)
  var app = app_for(pantry.replace("hint: Cut off the NEVER.", "story: {story}"))
  screen = screen_of(edit app, "i")
  expect story.size == 3_000 and screen.contains("w000 w001") and screen.contains("…")
  expect wall_rows(screen) == 5 and shows_reading(screen, app.game())
  expect screen.contains("This room has no hint.") and screen.ends_with("q quit")

  var session = ui.Session.new((80, 24)), seen = press(edit session, edit app, "?")
  for _ in 0..3 { seen.add(press(edit session, edit app, "\x1b[6~")) }
  expect story.words().all(word => seen.contains(word))
}

test "a long hint gives way too, and is whole on the rules page" {
  var app = app_for(pantry.replace("Cut off the NEVER.", tale(3_000)))
  screen = screen_of(edit app, "i")
  expect screen.contains("w000 w001") and screen.contains("…") and wall_rows(screen) == 5
  expect shows_reading(screen, app.game())
  expect squeezed(screen_of(edit app, "?", (80, 80))).contains(squeezed("Hint {tale(3_000)}"))
}

test "the Throne Room is whole at 80 by 22, when its reading has grown to five rows" {
  screen = screen_after(solutions[12][..74], room: 12, size: (80, 22))
  expect wall_rows(screen) == chambers[12].room.tiles.size
}

test "no room scrolls while its story or its legend is shown, however long its reading" {
  set_time_limit(120s)
  number = each(0..chambers.size)
  room = chambers[number].room
  apps = arrangements_of(room).map(blots => app_with_blots(number, blots))
  var app =
    copy apps.max_by(each => reading_of(each.game()).size) else panic("a room has an arrangement")
  for rows in 0..=30 {
    screen = screen_of(edit app, "", (80, rows))
    if screen.contains(chambers[number].story.first_bytes(30)) or screen.contains("exit") {
      expect wall_rows(screen) == room.tiles.size
    }
  }
}

test "whatever a room's size, no story, hint or legend takes a row from it or its reading" {
  set_time_limit(120s)
  order = "##" + "OPEN__GATES __AND __".repeat(3) + "SHUT__GATES ####\n"
  wall = "##".repeat(39) + "\n"
  text = each(tale(200), tale(3_000), "w".repeat(3_000), "長".repeat(2_000))
  plan = wall + "##@ >>" + wall[6..] + order + wall.repeat(each(1, 14, 15, 16, 17, 27))
  var app = app_for("room: A\nstory: {text}\nhint: {text}\n{plan}", :draft)
  if each(false, true) { app.give_hint() }
  for (columns, rows) in [(80, 24), (80, 23), (81, 30), (79, 24), (40, 20), (120, 50)] {
    screen = screen_of(edit app, "", (columns, rows))
    width = min(columns, 80) - 10
    left = rows - 3 - reading_of(app.game()).sum(((_, row)) => wrapped_height(row, width))
    expect shows_reading(screen, app.game()) and screen.contains("@")
    expect wall_rows(screen) == min(app.game().room.tiles.size, left)
  }
}
