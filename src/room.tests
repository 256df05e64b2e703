import ./helpers { room_from }
import ./words { vocabulary }

fn spot(column: Int, row: Int) -> Spot { Spot { column, row } }

const plan = """
  ##@ o,~~>>drmb  ####
  SHUT_.RED __DOORS ##
  NEVER   OPEN__GATES ##
  """

test "a plan gives each square its tile" {
  room = room_from(plan)
  expect room.tiles[0][..7] == [
    :wall,
    :floor,
    :floor,
    :moat,
    :stairs,
    :thing(Thing { noun: :doors, color: :red }),
    :thing(Thing { noun: :guards, color: :blue }),
  ]
  expect room.tile_at(spot(4, 1)) == :letters("D ") and room.tile_at(spot(2, 1)) == :gap
  expect room.tile_at(each(spot(-1, 0), spot(1, -1), spot(10, 0), spot(1, 3))) == :wall
}

test "a plan says where the apprentice and the blots start" {
  room = room_from(plan)
  expect room.entrance == spot(1, 0)
  expect room.blots
    == [Blot { at: spot(2, 0), mark: :comma }, Blot { at: spot(2, 1), mark: :period }]
}

test "lines are found from the top and from the left, with their gaps" {
  lines = room_from(plan).lines
  expect lines.map(line => line.map(printed => printed.word.spelling()).join(" "))
    == ["SHUT RED DOORS", "NEVER", "OPEN GATES"]
  expect lines[0].map(printed => printed.gap_after) == [spot(2, 1), spot(5, 1), none]
  expect lines[0].map(printed => printed.start) == [spot(0, 1), spot(3, 1), spot(6, 1)]
}

test "a mistake in a plan is refused" {
  expect room_from("@ xx") fails :unknown_square("xx")
  expect room_from("@ #") fails :unknown_square("#")
  expect room_from("@ OPEN__DRAGONS ") fails :unknown_word("DRAGONS")
  expect room_from(each("@ __OPEN", "@ OPEN__", "@ OPEN____DOORS ")) fails :stray_gap(_)
  expect room_from("####") fails :no_entrance
  expect room_from(each("@ @ ", "@ \n@ ")) fails :second_entrance
}

test "a word has no space inside it, and doesn't run into the next" {
  expect room_from("@ O PEN ") fails :unknown_word("O PEN")
  expect room_from("@ RED DOORS ") fails :unknown_word("RED DOORS")
}

test "a square is two characters, however many bytes they take" {
  expect room_from("@ ●~##") fails :unknown_square("●~")
}

// A word of the vocabulary, and what comes after it in a row.
data Step { choice: u8, after: Separator }

table Separator | square: Str | mark: Mark? {
  empty_gap     | "__"        | none
  comma         | "_,"        | :comma
  period        | "_."        | :period
  floor         | "  "        | none
  wall          | "##"        | none
}

test "any rows of words are read back in order, each with its own gap and mark" (
  rows: List<List<Step>>,
) {
  var drawing = "@ ", printed = List<Printed>(), blots = List<Blot>()
  for above, steps in rows {
    var text = "##"
    for at, step in steps {
      word = vocabulary[step.choice % vocabulary.size]
      after: Separator = if at == steps.size - 1 { :wall } else { step.after }
      start = spot(text.size / 2, above + 1)
      text.add(word.spelling().pad_end(word.spelling().size.round_up(2)))
      end = spot(text.size / 2, above + 1)
      text.add(after.square)
      printed.push(Printed {
        word,
        start,
        gap_after: if after is :floor | :wall { none } else { end },
      })

      if after.mark is some(mark) { blots.push(Blot { at: end, mark }) }
    }

    drawing.add("\n{text}")
  }

  room = room_from(drawing)
  expect room.lines.flat_map(line => line) == printed and room.blots == blots
  for line in room.lines {
    expect line.find_where(each => each.gap_after is none) == line.size - 1
  }
}
