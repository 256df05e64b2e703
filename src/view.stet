// What the screen shows, and what each key does.
import extra/term_ui as ui
import extra/tui { Run, Style }
import ./app { App, Progress, RoomNumber }
import ./board
import ./brackets { bracket_passage }
import ./castle { Castle }
import ./game { Direction, Game }
import ./sentences { Passage }
import ./servants { Verdict }
import ./words { written }

const page_width = 80
const margin_width = 10

// In a shorter window than this, the story and the legend give way to the room and its reading.
const full_height = 23

// In a window of at least this height, the room keeps a few rows however tall its reading is.
const min_height_for_kept_rows = 20
const kept_room_rows = 7

// In a narrower window than this, a margin would leave the text beside it little space or none.
const min_width_for_margin = 2 * margin_width

// A longer name would push what follows it off the page.
const max_name_width = 58

const heading = Style { bold: true }
const news = Style { color: :cyan, bold: true }
const quiet = Style { dim: true }

const handbook: List<(Text, Text)> = [
  (
    "Blots",
    "In a gap, ●~ hatches into a comma and ● into a period. You can push but not pull. Push a mark out of its gap to use it elsewhere.",
  ),
  (
    "Verbs",
    "OPEN opens doors and gates, and SHUT shuts them. RAISE opens gates and lifts bridges, and LOWER does the reverse. DISMISS sends guards and hounds away. SUMMON brings them back. Other pairs do nothing.",
  ),
  ("Colors", "RED or BLUE describes all the nouns in its ( )."),
  (
    "If",
    "A condition governs all the commands in its [ ], from either end. The conditions are NEVER, and IF or UNLESS with BELLS RING or GUARDS WATCH. One bell or one guard is enough.",
  ),
  ("Withheld", "A [ ] is withheld, and does nothing, while its condition isn't met."),
  (
    "Commas",
    "Before AND, a comma ends the ( ), and ends the [ ] too if a new command follows. Between a condition and its commands it's harmless. Anywhere else it makes nonsense.",
  ),
  (
    "Periods",
    "A period ends a sentence, as the end of a line does. Each sentence has one reading or is nonsense, which the servants ignore.",
  ),
  (
    "Orders",
    "The servants read from the top, and a later order overrules an earlier one. An order holds only while it's written.",
  ),
  (
    "Things",
    "Anything drawn solid bars your way until it's ordered out of it: Π and # open to ∩, / comes down to =, and ♜ and ♞ leave a ◦. Nothing comes back, and a bell Ω rings, while you or a blot is in its place.",
  ),
]

table keys_for(direction: Direction) -> [tui.Key; 2] {
  :north => [:up, :char('k')]
  :south => [:down, :char('j')]
  :west  => [:left, :char('h')]
  :east  => [:right, :char('l')]
}

table sign_for(progress: Progress) -> Str {
  :untouched => " "
  :begun     => "…"
  :finished  => "✓"
}

// This runs again after every key, so the state may change only inside a handler.
pub fn show(edit app: App) {
  ui.with_size((columns, rows) => {
    indent = indent_for(columns)
    ui.column(height: :fill, padding: (indent, 0), () => {
      match app.page {
        :floor => floor_page(edit app, columns, rows)
        :handbook => handbook_page(edit app, columns)
        :plan(selected) => plan_page(edit app, selected)
        :ending => ending_page(edit app)
      }
    })

    if app.is_asking_to_quit { quit_question(edit app, columns, indent) }
  })

  if ui.is_pressed(:char('q')) and app.request_quit() { ui.quit() }
}

fn indent_for(columns: Size) -> Size { max(columns - page_width, 0) / 2 }

// This floats over the page, so that it has the bottom row even where the keys don't fit.
fn quit_question(edit app: App, columns: Size, indent: Size) {
  ui.overlay(:bottom_left, width: :fixed(columns), () => ui.column(padding: (indent, 0), () => {
    ui.label("Quit? Nothing is saved. y quits, any other key stays.", news)
  }))

  // The answer is taken before the page's list or its shortcuts can act on it.
  ui.intercept_keys(event => {
    match event {
      :key(:char('y' | 'q'), :plain) => ui.quit()
      :key(:char('c'), :ctrl) => return false
      :key(_, _) => app.stay()
      else => return false
    }

    true
  })
}

fn floor_page(edit app: App, columns: Size, rows: Int) {
  draw_floor(
    app.castle.value,
    app.number,
    app.game(),
    app.notice,
    app.is_asking_to_quit,
    columns,
    rows,
  )

  for direction in Direction.all {
    for key in keys_for(direction) {
      if ui.is_pressed(key) { app.step(direction) }
    }
  }

  if ui.is_pressed(:char('g')) { app.walk_to_stairs() }
  if ui.is_pressed(:char('u')) or is_backspace_pressed() { app.undo() }
  if ui.is_pressed(:char('r')) { app.restart() }
  if ui.is_pressed(:enter) { app.climb_stairs() }
  if ui.is_pressed(:char('i')) { app.give_hint() }
  if ui.is_pressed(:char('?')) { app.page = :handbook }
  if ui.is_pressed(:char('m')) { app.page = :plan(app.number) }
}

// Some terminals send Backspace as Ctrl-H.
fn is_backspace_pressed() -> Bool {
  ui.is_pressed(:backspace) or ui.is_pressed(:char('h'), mods: :ctrl)
}

fn draw_floor(
  castle: Castle,
  number: RoomNumber,
  game: Game,
  notice: Str,
  is_asking_to_quit: Bool,
  columns: Size,
  rows: Int,
) {
  chamber = castle.chambers[number]
  width = columns - 2 * indent_for(columns)
  reading = game.servants().verdicts.map(verdict => verdict_row(verdict))

  // The title, the notice and the keys have a row each. Any that are left over by the room and its
  // reading go to the rest of the notice, then to the legend, and then to the story.
  reading_height = reading.sum(row => row.lines(width).size)
  spare = rows - 3 - game.room.tiles.size - reading_height
  is_long = tui.display_width(notice) > page_width
  told = if is_long { excerpt(notice, width, 1 + max(spare, 0)) } else { "{notice}" }
  notice_height = max(tui.wrap([Run { text: told }], width).size, 1)
  for_story = spare - notice_height
  has_legend = columns >= page_width and rows >= full_height and for_story >= 0

  // This comes first, so that no window is too narrow for it.
  warning = if castle.origin is :draft { "draft: " } else { "" }
  title(warning + short_name(chamber.name), "room {number + 1} of {castle.chambers.size}")
  if has_legend and for_story > 0 { ui.text(excerpt(chamber.story, width, for_story)) }

  // The room is the part that shrinks when there isn't space for everything.
  ui.canvas(
    height: :at_most(game.room.tiles.size + 2),
    (edit frame) => board.draw(edit frame, game),
  )
  if has_legend {
    ui.styled_text(board.legend(game), wraps: false, align: :center)
  }

  // What follows has to fit, or the widgets would take rows from every clause of the reading.
  is_short = rows < min_height_for_kept_rows
  kept = if is_short { 1 } else { min(game.room.tiles.size, kept_room_rows) }

  // The question is drawn over the keys, so they keep their row for it.
  has_keys = not is_short or is_asking_to_quit or 1 + kept + notice_height + reading_height < rows
  below_room = rows - 1 - kept - if has_keys { 1 } else { 0 }
  if below_room > 0 {
    draw_notice(if notice_height > below_room { excerpt(told, width, below_room) } else { told })
  }

  for_reading = below_room - notice_height
  if reading_height <= for_reading {
    for row in reading { row.draw(columns) }
  } else if for_reading > 0 {
    draw_top(reading, width, for_reading)
  }

  if not has_keys { return }
  ui.spacer()
  key_line([
    ("?", "rules"),
    ("arrows", "move"),
    ("g", "stairs"),
    ("u", "undo"),
    ("r", "restart"),
    ("i", "hint"),
    ("m", "map"),
    ("q", "quit"),
  ])
}

// An empty notice keeps its row, so that the reading doesn't jump.
fn draw_notice(notice: Str) {
  ui.text(if notice.is_empty() { " " } else { notice }, style: news, align: :center)
}

// Draws the top of a reading that's too tall for these rows.
fn draw_top(reading: [LabeledRow], width: Size, rows: Int) {
  require rows > 0

  for line in reading.flat_map(row => row.lines(width)).first_items(rows - 1) {
    ui.styled_text(line, wraps: false)
  }

  ui.label("More on the rules page.", quiet)
}

// This page scrolls, so the whole reading can be seen here in a window that's too small for it.
fn handbook_page(edit app: App, columns: Int) {
  title("The servants' handbook", app.chamber().name)
  ui.scroll("handbook", () => {
    for verdict in app.game().servants().verdicts { verdict_row(verdict).draw(columns) }
    ui.label("")
    for (topic, rule) in handbook { topic_row(topic, rule).draw(columns) }
    ui.label("")
    ui.text(app.chamber().story)
    if app.hinted.has(app.number) and not app.chamber().hint.is_empty() {
      topic_row("Hint", app.chamber().hint).draw(columns)
    }
  })

  key_line([("arrows", "scroll"), ("Esc", "back"), ("q", "quit")])

  if ui.is_pressed(:escape) or ui.is_pressed(:char('?')) { app.page = :floor }
}

fn plan_page(edit app: App, selected: RoomNumber) {
  title("The castle", "{app.finished.size} of {app.room_count().with_noun("room")} finished")
  ui.label("")
  chosen: RoomNumber = ui.list("rooms", app.room_count(), selected, number => {
    sign = sign_for(app.progress_in(number))
    here = if number == app.number { "  @" } else { "" }
    ui.label(
      " {sign} {"{number + 1}".pad_start(2)}  {short_name(app.castle.chambers[number].name)}{here}"
    )
  })

  key_line([("arrows", "choose"), ("Enter", "go there"), ("Esc", "back"), ("q", "quit")])

  app.page = :plan(chosen)
  if ui.is_pressed(:enter) { app.enter(chosen) }
  if ui.is_pressed(:escape) or ui.is_pressed(:char('m')) { app.page = :floor }
}

fn ending_page(edit app: App) {
  count = app.room_count()
  tally = if count == 1 { "1 room finished" } else { "all {count} rooms finished" }
  is_built_in = app.castle.origin is :built_in
  title(if is_built_in { "The proofs are delivered" } else { "The end" }, tally)
  ui.spacer()
  if is_built_in {
    queens_scene()
  } else {
    ui.text("You've found your way through the castle.", align: :center)
  }

  ui.spacer()
  key_line([("m", "map"), ("q", "quit")])

  if ui.is_pressed(:char('m')) { app.page = :plan(app.number) }
}

fn queens_scene() {
  ui.text("The Queen reads them through, looks you over, and writes on the floor:", align: :center)
  ui.label("")
  ui.text("PAY THE APPRENTICE NEVER SEND FOR THE GUARDS", style: heading, align: :center)
  ui.label("")
  ui.text("Then she winks, and rolls you one small round blot.", align: :center)
}

fn title(name: Str, aside: Str) {
  ui.styled_text(
    [Run { text: name, style: heading }, Run { text: "  {aside}", style: quiet }],
    wraps: false,
  )
}

fn key_line(keys: [(Str, Str)]) {
  var runs = List<Run>()
  for (key, action) in keys {
    runs += [Run { text: key, style: heading }, Run { text: " {action}  ", style: quiet }]
  }

  ui.styled_text(runs, wraps: false)
}

fn verdict_row(verdict: Verdict) -> LabeledRow {
  (label, color, runs): (Str, tui.Color, List<Run>) = match verdict {
    :obeyed(passage) => ("obeyed", :green, passage_runs(passage))
    :waiting(passage) => ("withheld", :yellow, passage_runs(passage))
    :ignored(tokens, flaw) => (
      "nonsense",
      :magenta,
      [
        Run { text: written(tokens) },
        Run { text: "  {flaw.reason}", style: Style { color: :magenta, italic: true } },
      ],
    )
  }

  LabeledRow { label, style: Style { color, bold: true }, runs }
}

fn topic_row(topic: Str, text: Str) -> LabeledRow {
  LabeledRow { label: topic, style: heading, runs: [Run { text }] }
}

data LabeledRow { label: Text, style: Style, runs: List<Run> }

fn LabeledRow.draw(self, columns: Int) {
  if columns < min_width_for_margin { return ui.styled_text(@without_margin()) }
  ui.row(() => {
    ui.label(@label, @style, width: :fixed(margin_width))
    ui.styled_text(@runs, width: :fill)
  })
}

// Returns the rows of the screen that `draw` fills.
fn LabeledRow.lines(self, width: Size) -> List<List<Run>> {
  if width < min_width_for_margin { return tui.wrap(@without_margin(), width) }
  var lines = tui.wrap(@runs, width - margin_width)
  for at, edit line in lines {
    label = if at == 0 { @label } else { "" }
    line.insert(0, Run { text: label.pad_end(margin_width), style: @style })
  }

  lines
}

fn LabeledRow.without_margin(self) -> List<Run> {
  [Run { text: "{@label} ", style: @style }] + @runs
}

// Returns as much of a paragraph as some rows can hold, with an ellipsis if that isn't all.
fn excerpt(paragraph: Str, width: Size, max_rows: Int) -> Text {
  require max_rows > 0

  // The paragraph may be huge, so it's cut roughly before it's wrapped.
  start = tui.truncate(paragraph, (width + 1) * max_rows)
  rows = tui.wrap([Run { text: start }], width).map(runs => runs.map(run => run.text).join(""))
  if rows.size <= max_rows { return start }
  rest = rows[max_rows - 1..].join("")
  (rows[..max_rows - 1] + [tui.truncate(rest, width)]).join("\n")
}

fn short_name(name: Str) -> Text { tui.truncate(name, max_name_width) }

fn passage_runs(passage: Passage) -> List<Run> {
  bracket_passage(passage).map(phrase => Run {
    text: phrase.text,
    style: Style { color: phrase.color.map(color => board.paint(color)) else :usual },
  })
}
