// What the screen shows, and what each key does.
import extra/term_ui as ui
import extra/tui { Run, Style }
import ./app { App, Progress, RoomNumber }
import ./board
import ./brackets { bracket_passage }
import ./game { Direction, Game }
import ./layout { Contents, lay_out, page_width }
import ./sentences { Passage }
import ./servants { Verdict }
import ./words { written }

const margin_width = 10

// In a narrower window than this, a margin would leave the text beside it little space or none.
const min_width_for_margin = 2 * margin_width

// A longer name would push what follows it off the page.
const max_name_width = 58

const heading = Style { bold: true }
const news = Style { color: :cyan, bold: true }
const quiet = Style { dim: true }

const handbook: List<(Text, Text)> = [
  (
    "Blots",
    "In a gap, ●~ hatches into a comma and ● into a period. You can push but not pull. Push a mark out of its gap to use it elsewhere.",
  ),
  (
    "Verbs",
    "OPEN opens doors and gates, and SHUT shuts them. RAISE opens gates and lifts bridges, and LOWER does the reverse. DISMISS sends guards and hounds away. SUMMON brings them back. Other pairs do nothing.",
  ),
  ("Colors", "RED or BLUE describes all the nouns in its ( )."),
  (
    "If",
    "A condition governs all the commands in its [ ], from either end. The conditions are NEVER, and IF or UNLESS with BELLS RING or GUARDS WATCH. One bell or one guard is enough.",
  ),
  ("Withheld", "A [ ] is withheld, and does nothing, while its condition isn't met."),
  (
    "Commas",
    "Before AND, a comma ends the ( ), and ends the [ ] too if a new command follows. Between a condition and its commands it's harmless. Anywhere else it makes nonsense.",
  ),
  (
    "Periods",
    "A period ends a sentence, as the end of a line does. Each sentence has one reading or is nonsense, which the servants ignore.",
  ),
  (
    "Orders",
    "The servants read from the top, and a later order overrules an earlier one. An order holds only while it's written.",
  ),
  (
    "Things",
    "Anything drawn solid bars your way until it's ordered out of it: Π and # open to ∩, / comes down to =, and ♜ and ♞ leave a ◦. Nothing comes back, and a bell Ω rings, while you or a blot is in its place.",
  ),
]

table keys_for(direction: Direction) -> [tui.Key; 2] {
  :north => [:up, :char('k')]
  :south => [:down, :char('j')]
  :west  => [:left, :char('h')]
  :east  => [:right, :char('l')]
}

table sign_for(progress: Progress) -> Str {
  :untouched => " "
  :begun     => "…"
  :finished  => "✓"
}

// This runs again after every key, so the state may change only inside a handler.
pub fn show(edit app: App) {
  ui.with_size((columns, rows) => {
    indent = max(columns - page_width, 0) / 2
    width = columns - 2 * indent
    ui.column(height: :fill, padding: (indent, 0), () => {
      match app.page {
        :floor => floor_page(edit app, width, rows)
        :handbook => handbook_page(edit app, width)
        :map(selected) => map_page(edit app, selected)
        :ending => ending_page(edit app)
      }
    })

    if app.is_asking_to_quit { quit_question(edit app, columns, indent) }
  })

  if ui.is_pressed(:char('q')) and app.request_quit() { ui.quit() }
}

// This floats over the page, so that it has the bottom row even where the keys don't fit.
fn quit_question(edit app: App, columns: Size, indent: Size) {
  ui.overlay(:bottom_left, width: :fixed(columns), () => ui.column(padding: (indent, 0), () => {
    ui.label("Quit? Nothing is saved. y quits, any other key stays.", news)
  }))

  // The answer is taken before the page's list or its shortcuts can act on it.
  ui.intercept_keys(event => {
    match event {
      :key(:char('y' | 'q'), :plain) => ui.quit()
      :key(:char('c'), :ctrl) => return false
      :key(_, _) => app.stay()
      else => return false
    }

    true
  })
}

fn floor_page(edit app: App, width: Size, height: Size) {
  draw_floor(app, width, height)

  for direction in Direction.all {
    for key in keys_for(direction) {
      if ui.is_pressed(key) { app.step(direction) }
    }
  }

  if ui.is_pressed(:char('g')) { app.walk_to_stairs() }
  if ui.is_pressed(:char('u')) or is_backspace_pressed() { app.undo() }
  if ui.is_pressed(:char('r')) { app.restart() }
  if ui.is_pressed(:enter) { app.climb_stairs() }
  if ui.is_pressed(:char('i')) { app.give_hint() }
  if ui.is_pressed(:char('?')) { app.page = :handbook }
  if ui.is_pressed(:char('m')) { app.page = :map(app.number) }
}

// Some terminals send Backspace as Ctrl-H.
fn is_backspace_pressed() -> Bool {
  ui.is_pressed(:backspace) or ui.is_pressed(:char('h'), mods: :ctrl)
}

fn draw_floor(app: App, width: Size, height: Size) {
  game = app.game()
  reading = game.servants().verdicts.flat_map(verdict => verdict_row(verdict, width).wrapped())
  contents = Contents {
    story: app.chamber().story,
    room_height: game.room.tiles.size,
    notice: app.notice,
    reading_height: reading.size,
    is_asking_to_quit: app.is_asking_to_quit,
  }

  shown = lay_out(contents, width, height)
  room_title(app)
  if shown.story is some(story) { ui.text(story) }

  // This shrinks to the rows that are left. If it can, it has a blank row above and below the room.
  ui.canvas(
    height: :at_most(contents.room_height + 2),
    (edit frame) => board.draw(edit frame, game),
  )
  if shown.has_legend {
    ui.styled_text(board.legend(game), wraps: false, align: :center)
  }

  if shown.notice is some(notice) { draw_notice(notice) }
  draw_reading(reading, shown.reading_rows)
  if shown.has_keys { floor_keys() }
}

fn room_title(app: App) {
  // This comes first, so that no window is too narrow for it.
  warning = if app.castle.origin is :draft { "draft: " } else { "" }
  title(warning + short_name(app.chamber().name), "room {app.number + 1} of {app.room_count()}")
}

fn floor_keys() {
  ui.spacer()
  key_line([
    ("?", "rules"),
    ("arrows", "move"),
    ("g", "stairs"),
    ("u", "undo"),
    ("r", "restart"),
    ("i", "hint"),
    ("m", "map"),
    ("q", "quit"),
  ])
}

// An empty text would take no row.
fn draw_notice(notice: Str) {
  ui.text(if notice.is_empty() { " " } else { notice }, style: news, align: :center)
}

// If the reading is too tall for its rows, the last of them says where the rest is.
fn draw_reading(reading: [LabeledRow], rows: Size) {
  if reading.size <= rows {
    for row in reading { row.draw() }
  } else if rows > 0 {
    for row in reading[..rows - 1] { row.draw() }
    ui.label("More on the rules page.", quiet)
  }
}

// This page scrolls, so the whole reading can be seen here in a window that's too small for it.
fn handbook_page(edit app: App, width: Size) {
  title("The servants' handbook", app.chamber().name)
  ui.scroll("handbook", () => {
    for verdict in app.game().servants().verdicts { verdict_row(verdict, width).draw() }
    ui.label("")
    for (topic, rule) in handbook { topic_row(topic, rule, width).draw() }
    ui.label("")
    ui.text(app.chamber().story)
    if app.hinted.has(app.number) and not app.chamber().hint.is_empty() {
      topic_row("Hint", app.chamber().hint, width).draw()
    }
  })

  key_line([("arrows", "scroll"), ("Esc", "back"), ("q", "quit")])

  if ui.is_pressed(:escape) or ui.is_pressed(:char('?')) { app.page = :floor }
}

fn map_page(edit app: App, selected: RoomNumber) {
  title("The castle", "{app.finished.size} of {app.room_count().with_noun("room")} finished")
  ui.label("")
  chosen: RoomNumber = ui.list("rooms", app.room_count(), selected, number => {
    sign = sign_for(app.progress_in(number))
    here = if number == app.number { "  @" } else { "" }
    ui.label(
      " {sign} {"{number + 1}".pad_start(2)}  {short_name(app.castle.chambers[number].name)}{here}"
    )
  })

  key_line([("arrows", "choose"), ("Enter", "go there"), ("Esc", "back"), ("q", "quit")])

  app.page = :map(chosen)
  if ui.is_pressed(:enter) { app.enter(chosen) }
  if ui.is_pressed(:escape) or ui.is_pressed(:char('m')) { app.page = :floor }
}

fn ending_page(edit app: App) {
  count = app.room_count()
  tally = if count == 1 { "1 room finished" } else { "all {count} rooms finished" }
  is_built_in = app.castle.origin is :built_in
  title(if is_built_in { "The proofs are delivered" } else { "The end" }, tally)
  ui.spacer()
  if is_built_in {
    queens_scene()
  } else {
    ui.text("You've found your way through the castle.", align: :center)
  }

  ui.spacer()
  key_line([("m", "map"), ("q", "quit")])

  if ui.is_pressed(:char('m')) { app.page = :map(app.number) }
}

fn queens_scene() {
  ui.text("The Queen reads them through, looks you over, and writes on the floor:", align: :center)
  ui.label("")
  ui.text("PAY THE APPRENTICE NEVER SEND FOR THE GUARDS", style: heading, align: :center)
  ui.label("")
  ui.text("Then she winks, and rolls you one small round blot.", align: :center)
}

fn title(name: Str, aside: Str) {
  ui.styled_text(
    [Run { text: name, style: heading }, Run { text: "  {aside}", style: quiet }],
    wraps: false,
  )
}

fn key_line(keys: [(Str, Str)]) {
  var runs = List<Run>()
  for (key, action) in keys {
    runs += [Run { text: key, style: heading }, Run { text: " {action}  ", style: quiet }]
  }

  ui.styled_text(runs, wraps: false)
}

fn verdict_row(verdict: Verdict, width: Size) -> LabeledRow {
  (label, color, runs): (Str, tui.Color, List<Run>) = match verdict {
    :obeyed(passage) => ("obeyed", :green, passage_runs(passage))
    :withheld(passage) => ("withheld", :yellow, passage_runs(passage))
    :ignored(tokens, flaw) => (
      "nonsense",
      :magenta,
      [
        Run { text: written(tokens) },
        Run { text: "  {flaw.reason}", style: Style { color: :magenta, italic: true } },
      ],
    )
  }

  LabeledRow(Run { text: label, style: Style { color, bold: true } }, runs, width)
}

fn topic_row(topic: Str, text: Str, width: Size) -> LabeledRow {
  LabeledRow(Run { text: topic, style: heading }, [Run { text }], width)
}

// A margin with a label in it, and the text that wraps beside it.
data LabeledRow { label: Run, margin: Size, runs: List<Run>, text_width: Size }

// On a narrow page the margin has no width, and the label begins the text instead.
fn LabeledRow.new(take label: Run, take runs: List<Run>, width: Size) -> LabeledRow {
  margin = if width < min_width_for_margin { 0 } else { margin_width }
  if margin == 0 { runs.insert(0, Run { ..label, text: "{label.text} " }) }
  LabeledRow { label, margin, runs, text_width: width - margin }
}

fn LabeledRow.draw(self) {
  ui.row(() => {
    ui.label(@label.text, @label.style, width: :fixed(@margin))
    ui.styled_text(@runs, width: :fill)
  })
}

// Cuts this into pieces that each take one row of the screen. Only the first has the label.
fn LabeledRow.wrapped(self) -> List<LabeledRow> {
  var pieces = List<LabeledRow>()
  for runs in take tui.wrap(@runs, @text_width) {
    label = if pieces.is_empty() { @label } else { Run { text: "" } }
    pieces.push(LabeledRow { label, margin: @margin, runs, text_width: @text_width })
  }

  pieces
}

fn short_name(name: Str) -> Text { tui.truncate(name, max_name_width) }

fn passage_runs(passage: Passage) -> List<Run> {
  bracket_passage(passage).map(phrase => Run {
    text: phrase.text,
    style: Style { color: phrase.color.map(color => board.paint(color)) else :usual },
  })
}
