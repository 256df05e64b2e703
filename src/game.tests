import ./helpers { game_in, is_open, nearest_stairs, pick_squares, play, room_from }
import ./servants { Thing }
import ./words { written }

fn outcome_of(plan: Str, keys: Str) -> Outcome? {
  var game = game_in(plan)
  play(edit game, keys)
}

const blue_door: Tile = :thing(Thing { noun: :doors, color: :blue })

// The comma can be rolled down into the gap before AND, and on through it.
const hall = """
  ##############>>db@ ##
  ##################o,##
  OPEN__RED __GATES __AND __DOORS ##
  ##################  ##
  """

test "walls, words, the moat and the plan's edge stop the apprentice" {
  expect outcome_of("@ ##", each("h", "j", "k", "l")) == :barred(:wall)
  expect outcome_of("@ ~~", "l") == :barred(:moat)
  expect outcome_of("@ NEVER ", "l") == :barred(:letters("NE"))
}

test "a blot rolls over the floor, but is never lost" {
  expect outcome_of("@ o,  ", "l") == :rolled(Blot { at: Spot { column: 2, row: 0 }, mark: :comma })
  expect outcome_of("@ o,~~", "l") == :stuck(:moat)
  expect outcome_of("@ o,>>", "l") == :stuck(:stairs)
  expect outcome_of("@ o,db", "l") == :stuck(blue_door)
  expect outcome_of("@ o,o.  ", "l") == :crowded
}

test "an order holds from when its mark is rolled in until it's rolled out" {
  expect outcome_of(hall, "h") == :barred(blue_door)
  expect outcome_of(hall, "jkh") == :stepped
  expect outcome_of(hall, "jjkkh") == :barred(blue_door)
}

test "only a blot in a gap is read, and the end of a line ends a sentence" {
  game = game_in("""
    @ o.o,  o.
    OPEN_,DOORS _.SHUT__GATES o.NEVER ##
    LOWER __BRIDGES o,
    """)
  expect game.sentences().map(sentence => written(sentence.tokens))
    == ["OPEN, DOORS", "SHUT GATES", "NEVER", "LOWER BRIDGES"]
}

test "the room is won on the stairs, and the apprentice then stays there" {
  var game = game_in(hall)
  _ = play(edit game, "jkh")
  expect not game.is_won()
  expect play(edit game, "hl") == :already_left and game.is_won()
}

test "whatever has been cleared lets both the apprentice and a blot through" {
  orders =
    "OPEN__DOORS __AND __GATES __AND __LOWER __BRIDGES __AND __DISMISS __GUARDS__AND __HOUNDS"
  thing = each("d", "g", "b", "m", "h", "e") + each("r", "b")
  expect outcome_of("{orders}\n@ {thing}", "l") == :stepped
  expect outcome_of("{orders}\n@ o,{thing}", "l") is :rolled(_)
}

test "the apprentice can follow a blot into a door that only the blot is holding open" {
  start = room_from("@ db    ")
  var game = Game(Room { ..start, blots: [Blot { at: Spot { column: 1, row: 0 }, mark: :comma }] })
  expect play(edit game, "l") is :rolled(_) and game.room.tile_at(game.now.apprentice) == blue_door
  expect play(edit game, "lh") == :barred(blue_door)
}

test "a door is held open by whatever stands in it" {
  var game = game_in("""
    ##################@ ##
    OPEN__RED __GATES _,AND __DOORS ##
    ##################db##
    ##################  ##
    """)
  for _ in 0..2 {
    expect play(edit game, "j") is :rolled(_)
    expect game.servants().let_pass(game.fixtures()[0].1)
  }

  expect play(edit game, "kj") == :barred(blue_door)
}

test "the apprentice can ring a bell, and step from it onto a bridge" {
  orders = "LOWER __BRIDGES __IF__BELLS __RING\n"
  expect outcome_of(orders + "@ erbr", "ll") == :stepped
  expect outcome_of(orders + "@ er  br", "lll") is :barred(_)
  expect outcome_of(orders + "br@ o,er", "lhh") == :stepped
}

test "undo retraces every move, and a restart too" (directions: List<Direction>) {
  var game = game_in(hall), seen: List<Position> = [game.now]
  for direction in directions {
    if game.step(direction) is :stepped | :rolled(_) { seen.push(game.now) }
    expect seen.last() == game.now
  }

  game.restart()
  expect game.now == seen[0]
  if seen.last() != game.now { seen.push(game.now) }
  for at, position in reverse seen { expect game.now == position and game.undo() == (at > 0) }
}

test "a way on foot may need a bell or a post to be stood on, and is a shortest one" {
  ringing = "OPEN__DOORS __IF__BELLS __RING\n"
  expect way_on_foot(room_from(ringing + "@   db>>")) is none
  expect way_on_foot(room_from(ringing + "@   db>>\n  erdb  ")).map(way => keys_of(way)) == "jlllk"

  // The red guard is sent away too late to stop him watching, so his post has to be taken.
  watching = "OPEN__DOORS __UNLESS__GUARDS__WATCH _.DISMISS __GUARDS\n"
  expect way_on_foot(room_from(watching + "@ mrdb>>")) == [:east, :east, :east]
  expect way_on_foot(room_from(watching + "@ mr  db>>")) is none
}

fn walks_after(plan: Str, keys: Str) -> List<Text> {
  var game = game_in(plan)
  _ = play(edit game, keys)
  game.shortest_walks().map(walk => keys_of(walk.steps))
}

test "walks start from where everything stands now, and lead to each of the nearest stairs" {
  expect walks_after(hall, "").is_empty()
  expect walks_after(hall, "j") == ["khh"]
  expect walks_after(">>  @   >>", "") == ["hh", "ll"]
  expect walks_after(">>  @   >>", "l") == ["l"]
}

const maze_squares: List<Text> = ["  ", "  ", "##", "o,", "er", "eb", "dr", "gb", "br", "mr", "mb"]

test "among any things, a way on foot is found just when there is one" (choices: [u8; 10]) {
  yard = pick_squares(choices, maze_squares)
  room = room_from("""
    OPEN__DOORS __IF__RED __BELLS __RING##OPEN__GATES __UNLESS__RED __GUARDS__WATCH ##
    LOWER __BRIDGES __UNLESS__BLUE__BELLS __RING##DISMISS __RED __GUARDS##
    ########
    @ {yard[..3].join("")}
    {yard[3..7].join("")}
    {yard[7..].join("")}>>
    """)
  found = way_on_foot(room)
  expect (found is not none) == is_open(room)
  if found is some(way) {
    var game = Game(room)
    for direction in way { expect game.step(direction) == :stepped }
    expect game.is_won()
  }
}

// Returns the column and the row of the stairs that are walked to from the start.
fn stairs_reached(plan: Str) -> (Int, Int)? {
  var game = game_in(plan)
  if game.walk_to_stairs() { (game.now.apprentice.column, game.now.apprentice.row) } else { none }
}

test "a walk leads to the stairs that are the fewest steps away, then topmost, then leftmost" {
  expect stairs_reached(">>##@     >>\n      ######") == (5, 0)
  expect stairs_reached(">>    @ \n######>>") == (3, 1)
  expect stairs_reached("  @   >>\n>>######") == (3, 0)
  expect stairs_reached("##  @   \n>>  ##  \n######>>") == (0, 1)
  expect stairs_reached(">>####>>\n##  ##  \n##  @   ") == (3, 0)
  expect stairs_reached("  @   \n>>  >>") == (0, 1)
}

test "a walk goes round a blot, and never through it" {
  expect stairs_reached("@ o,>>\n      ") == (2, 0)
  expect stairs_reached("@ o,  \n##>>##") is none
}

test "a walk finds each door as it would be when the apprentice got there" {
  expect stairs_reached("OPEN__DOORS __IF__BELLS __RING\n@   erdb>>") == (4, 1)
  expect stairs_reached("OPEN__DOORS __IF__BELLS __RING\n@ er  db>>") is none
  expect stairs_reached("OPEN__DOORS __UNLESS__BELLS __RING\n@ erdb>>") is none
}

test "after any steps among any things, a walk does as the slow model says, in one move" (
  choices: [u8; 15],
  directions: [Direction; 4],
) {
  yard = pick_squares(choices, maze_squares + ["  ", "  ", ">>", ">>"])
  var game = game_in("""
    OPEN__DOORS __IF__RED __BELLS __RING##OPEN__GATES __UNLESS__RED __GUARDS__WATCH ##
    LOWER __BRIDGES __UNLESS__BLUE__BELLS __RING##DISMISS __RED __GUARDS##
    ##########
    {yard[..5].join("")}
    {yard[5..7].join("")}@ {yard[7..10].join("")}
    {yard[10..].join("")}
    """)
  for direction in directions {
    _ = game.step(direction)
    var walker = copy game
    nearest = nearest_stairs(game)
    expect walker.walk_to_stairs() == (nearest is not none)
    if nearest is some((end, distance)) and distance > 0 {
      expect walker.now == Position { ..game.now, apprentice: end }
      expect walker.past == game.past + [game.now]

      steps = walker.steps_since_start()
      var again = Game(game.room)
      for step in steps { expect again.step(step) is :stepped | :rolled(_) }
      expect again.now == walker.now and steps.size <= game.past.size + distance
    } else {
      expect walker.now == game.now and walker.past == game.past
    }
  }
}

fn keys_since_start(plan: Str, keys: Str) -> Text {
  var game = game_in(plan)
  _ = play(edit game, keys)
  keys_of(game.steps_since_start())
}

test "steps are counted from when the apprentice and every blot last stood as at the start" {
  expect keys_since_start("  @ o,  ", each("", "hl", "k")) == ""
  expect keys_since_start("  @ o,  ", "hlkl") == "l"
  expect keys_since_start("  @ o,  ", "lhh") == "lhh"
}

test "a walk to the stairs counts as its steps, and only from the start if it crosses that" {
  expect keys_since_start(hall, "jg") == "jkhh"
  expect keys_since_start("    @   >>", each("g", "lg", "hhg")) == "ll"
  expect keys_since_start("  o,@   >>", "hg") == "hlll"
}

test "a step onto the stairs is kept, though a walk would have chosen others" {
  expect keys_since_start(">>@ >>", "l") == "l" and keys_since_start(">>@ >>", "g") == "h"
}

test "two blots that have changed places stand as at the start, if they're of one kind" {
  yard = "@           \n            \n    o,o,    \n            \n            "
  swap = "llljjljhhjhkklhhklkljhhk"
  expect keys_since_start(yard, swap + "l") == "l"
  expect keys_since_start(yard.replace("o,o,", "o,o."), swap + "l") == swap + "l"
}
