fn spot(column: Int, row: Int) -> Spot { Spot { column, row } }

const plan = """
  ##@ o,~~>>drmb  ####
  SHUT_.RED __DOORS ##
  NEVER   OPEN__GATES ##
  """

test "a plan gives each square its tile" {
  room = Room.from_plan(plan)
  expect room.tiles[0][..7] == [
    :wall,
    :floor,
    :floor,
    :moat,
    :stairs,
    :thing(Thing { noun: :doors, color: :red }),
    :thing(Thing { noun: :guards, color: :blue }),
  ]
  expect room.tile_at(spot(4, 1)) == :letters("D ") and room.tile_at(spot(2, 1)) == :gap
  expect room.tile_at(each(spot(-1, 0), spot(1, -1), spot(10, 0), spot(1, 3))) == :wall
}

test "a plan says where the apprentice and the blots start" {
  room = Room.from_plan(plan)
  expect room.entrance == spot(1, 0)
  expect room.blots
    == [Blot { at: spot(2, 0), mark: :comma }, Blot { at: spot(2, 1), mark: :period }]
}

test "lines are found from the top and from the left, with their gaps" {
  lines = Room.from_plan(plan).lines
  expect lines.map(line => line.map(printed => printed.word.spelling()).join(" "))
    == ["SHUT RED DOORS", "NEVER", "OPEN GATES"]
  expect lines[0].map(printed => printed.gap_after) == [spot(2, 1), spot(5, 1), none]
  expect lines[0].map(printed => printed.start) == [spot(0, 1), spot(3, 1), spot(6, 1)]
}

test "a mistake in a plan is refused" {
  expect Room.from_plan("@ xx") fails :unknown_square("xx")
  expect Room.from_plan("@ #") fails :unknown_square("#")
  expect Room.from_plan("@ OPEN__DRAGONS ") fails :unknown_word("DRAGONS")
  expect Room.from_plan(each("@ __OPEN", "@ OPEN__", "@ OPEN____DOORS ")) fails :stray_gap(_)
  expect Room.from_plan(each("####", "@ @ ")) fails :not_one_entrance
}
