// Draws a room. Each square is two columns wide, so that it looks about square.
import extra/tui { Frame, Run, Style }
import ./brackets { bracket_passage }
import ./game { Game }
import ./room { Spot, Tile }
import ./sentences { Mark, Passage }
import ./servants { Fixture, Servants, Thing, Verdict }
import ./words { Color, Noun }

const floor: tui.Color = :numbered(234)
const paper: tui.Color = :numbered(230)
const faded_paper: tui.Color = :numbered(144)
const gold: tui.Color = :numbered(220)
const black: tui.Color = :numbered(16)

const nonsense = Style { color: :numbered(225), background: :numbered(96), italic: true }

const apprentice = Run {
  text: "@ ",
  style: Style { color: :numbered(231), background: floor, bold: true },
}

const stairs = Run { text: "▄█", style: Style { color: :numbered(83), background: floor } }

pub table paint(color: Color) -> tui.Color {
  :red  => :numbered(203)
  :blue => :numbered(39)
}

// Darker shades than `paint`'s, for writing on paper.
table ink(color: Color?) -> tui.Color {
  some(:red)  => :numbered(160)
  some(:blue) => :numbered(20)
  none        => black
}

table symbol(noun: Noun, lets_pass: Bool) -> Str {
  :doors             | false => "Π"
  :gates             | false => "#"
  :doors or :gates   | true  => "∩"
  :bridges           | false => "/"
  :bridges           | true  => "="
  :guards            | false => "♜"
  :hounds            | false => "♞"
  :guards or :hounds | true  => "◦"
  :bells             | _     => "Ω"
}

// Draws as much of the room as fits, keeping the apprentice in sight.
pub fn draw(edit frame: Frame, game: Game) {
  servants = game.servants()
  tiles = game.room.tiles
  left = origin(frame.columns, 2 * tiles[0].size, 2 * game.now.apprentice.column)
  top = origin(frame.rows, tiles.size, game.now.apprentice.row)
  for row, line in tiles {
    for column, tile in line {
      run = square(game, servants, Spot { column, row }, tile)
      frame.put(left + 2 * column, top + row, run.text, run.style)
    }
  }

  // The servants read every word once, in this same order.
  styles = servants.verdicts.flat_map(verdict => word_styles(verdict))
  for at, printed in game.room.lines.flat_map(line => line) {
    spelling = printed.word.spelling()
    padded = spelling.pad_end(spelling.size.round_up(2))
    frame.put(left + 2 * printed.start.column, top + printed.start.row, padded, styles[at])
  }
}

// Words are bright while they're obeyed, and a color stains all the words that it describes.
fn word_styles(verdict: Verdict) -> List<Style> {
  match verdict {
    :obeyed(passage) => stained(passage, paper)
    :withheld(passage) => stained(passage, faded_paper)
    :ignored(tokens, _) => List.filled(tokens.count(token => token != :comma), nonsense)
  }
}

fn stained(passage: Passage, background: tui.Color) -> List<Style> {
  bracket_passage(passage).flat_map(phrase => {
    List.filled(phrase.word_count(), Style { color: ink(phrase.color), background, bold: true })
  })
}

// Returns where a room's edge goes in a window. It's centered if it fits, and otherwise scrolled to
// put `focus` near the middle.
fn origin(window: Int, length: Int, focus: Int) -> Int {
  if length <= window { return (window - length).ceil_div(2) }
  -(focus - (window - 1) / 2).clamp(0, length - window)
}

fn square(game: Game, servants: Servants, spot: Spot, tile: Tile) -> Run {
  if game.now.apprentice == spot { return standing_on(tile, apprentice) }
  mark = game.mark_at(spot) else return bare(tile, servants)
  if tile is :gap { hatched(mark) } else { standing_on(tile, blot(mark)) }
}

fn bare(tile: Tile, servants: Servants) -> Run {
  match tile {
    :wall => Run { text: "▒▒", style: Style { color: :numbered(243), background: :numbered(238) } }
    :moat => Run { text: "~~", style: Style { color: :numbered(30), background: :numbered(23) } }
    :floor => Run { text: "· ", style: Style { color: :numbered(238), background: floor } }
    :stairs => stairs
    :gap => Run { text: "__", style: Style { color: gold, background: floor } }
    :letters(letters) => Run { text: letters }  // `draw` then inks the whole word.
    :thing(thing) => fixture(thing, servants.let_pass(Fixture { thing, is_occupied: false }))
  }
}

// The color's initial is for those who can't see the color.
fn fixture(thing: Thing, lets_pass: Bool) -> Run {
  Run {
    text: "{symbol(thing.noun, lets_pass)}{thing.color.name.first_bytes(1)}",
    style: Style { color: paint(thing.color), background: floor, reverse: not lets_pass },
  }
}

fn blot(mark: Mark) -> Run {
  text = if mark is :comma { "●~" } else { "● " }
  Run { text, style: Style { color: :numbered(177), background: floor, bold: true } }
}

fn hatched(mark: Mark) -> Run {
  text = if mark is :comma { ", " } else { ". " }
  Run { text, style: Style { color: gold, background: black, bold: true, reverse: true } }
}

// Whatever hides a bell or a doorway takes on its color.
fn standing_on(tile: Tile, run: Run) -> Run {
  :thing(thing) = tile else return run
  Run { ..run, style: Style { ..run.style, color: paint(thing.color), underline: true } }
}

// Names each symbol that's in this room, as it looks when it's in the way.
pub fn legend(game: Game) -> List<Run> {
  var entries = List<List<Run>>()
  for mark in Mark.all {
    if game.now.blots.any(each => each.mark == mark) { entries.push(entry(blot(mark), mark.name)) }
  }

  fixtures = game.fixtures()
  for noun in Noun.all {
    if fixtures.any(((_, each)) => each.thing.noun == noun) {
      sign = Run { text: symbol(noun, false), style: Style { reverse: noun != :bells } }
      entries.push(entry(sign, noun.singular))
    }
  }

  entries.push(entry(stairs, "exit"))
  entries.join([Run { text: "  " }])
}

fn entry(sign: Run, name: Str) -> List<Run> {
  [Run { ..sign, text: sign.text.trim() }, Run { text: " {name}", style: Style { dim: true } }]
}
