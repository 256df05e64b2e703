// Random play through the castle, against a slow model of it.
import extra/term_ui as ui
import /src/app { App, RoomNumber }
import /src/game { Direction, Game }
import /src/helpers { built_in, chambers, nearest_stairs, play, solutions }
import ./session { go_to, keys_found, marks_on, press }

// With only three rooms, random deeds often come back to one.
type EarlyRoom = Int where 0 <= it < 3

type Deed =
  | step(Direction)
  | solve
  | nearly_solve
  | to_stairs
  | undo
  | restart
  | climb
  | visit(EarlyRoom)
  | hint
  | nearly_quit

test "wherever the apprentice goes, every room keeps its moves, mark, keys and hint" (
  deeds: List<Deed>,
) {
  set_time_limit(120s)
  var app = App.new(built_in), session = ui.Session.new((80, 40)), diary = Diary {}

  // Finishing a room and leaving it takes two deeds, so these never reach the ending page.
  for deed in deeds.first_items(20) {
    _ = press(edit session, edit app, diary.follow(deed))
    expect app.number == diary.here and not session.has_quit()
    expect app.game().now == diary.game().now
    expect marks_on(press(edit session, edit app, "m")) == diary.marks()
    expect press(edit session, edit app, "m?").contains("Hint") == diary.hints.has(diary.here)
    _ = press(edit session, edit app, "?")
  }

  for room, keys in diary.moves {
    game = replayed(room, keys)
    expect app.games[room].now == game.now and app.games[room].past == game.past
    expect keys_found(app, room)
        .map(found => with_walk_hidden(found, diary.ticks.get(room) else ""))
      == diary.ticks.get(room)
  }

  _ = press(edit session, edit app, "q")
  expect session.has_quit() == diary.marks().is_empty()
}

// Puts a g in the keys wherever the model's keys have one.
fn with_walk_hidden(keys: Str, modeled: Str) -> Text {
  walk_size = modeled.count("g")
  keys[..keys.size - walk_size] + "g".repeat(walk_size)
}

// A slow model of the way through the castle. It has each room's moves as the keys that made them.
type Diary {
  here: RoomNumber = 0,
  moves: List<Text> = chambers.map(_ => Text()),
  // Each with the keys that last led to its stairs.
  ticks: Map<RoomNumber, Text> = Map(),
  hints: Set<RoomNumber> = Set(),
}

fn Diary.game(self) -> Game { replayed(@here, @moves[@here]) }

// A key that changes nothing isn't a move.
fn Diary.write(edit self, keys: Str) {
  for key in keys.chars {
    before = @game()
    @moves[@here].push_char(key)
    if @game().now == before.now { _ = @moves[@here].pop() }
    @note_stairs()
  }
}

fn Diary.note_stairs(edit self) {
  if not @game().is_won() { return }
  var game = replayed(@here, ""), keys = ""
  start = copy game.now
  for key in @moves[@here].chars {
    // Any shortest way will do for a walk, so only its length is noted.
    steps = if key == 'g' { "g".repeat(nearest_stairs(game)?.1 else 0) } else { "{key}" }
    _ = play(edit game, "{key}")
    keys = if game.now == start { "" } else { keys + steps }
  }

  @ticks[@here] = keys
}

// Follows a deed in the model, and returns the keys that do it in the game.
fn Diary.follow(edit self, deed: Deed) -> Text {
  match deed {
    :step(direction) => {
      key = ["k", "j", "h", "l"][Int(direction)]
      @write(key)
      key
    }
    :solve => {
      @write("r" + solutions[@here])
      "r" + solutions[@here]
    }
    :nearly_solve => {
      keys = "r" + solutions[@here][..solutions[@here].size - 4]
      @write(keys)
      keys
    }
    :to_stairs => {
      end = nearest_stairs(@game())?.0 else @game().now.apprentice
      @write("g")
      expect @game().now.apprentice == end
      "g"
    }
    :undo => {
      _ = @moves[@here].pop()
      @note_stairs()
      "u"
    }
    :restart => {
      @write("r")
      "r"
    }
    :climb => {
      if @game().is_won() {
        while @ticks.has(@here) { @here = (@here + 1) % chambers.size }
      }

      "\r"
    }
    :visit(room) => {
      @here = room
      if @game().is_won() { @write("r") }
      go_to(room)
    }
    :hint => {
      @hints.add(@here)
      "i"
    }
    :nearly_quit => if @marks().is_empty() { "" } else { "qu" }
  }
}

fn Diary.marks(self) -> List<Text> {
  var marks = List<Text>()
  for room in 0..chambers.size {
    if @ticks.has(room) {
      marks.push("✓ {room + 1}")
    } else if not @moves[room].is_empty() {
      marks.push("… {room + 1}")
    }
  }

  marks
}

// This takes the game's own walks, which `follow` checks as they're written.
fn replayed(room: RoomNumber, keys: Str) -> Game {
  var game = Game(chambers[room].room)
  _ = play(edit game, keys)
  game
}
