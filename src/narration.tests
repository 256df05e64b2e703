import ./game { Direction }
import ./helpers { chambers, game_in, pick_squares, room_from, squares_of }
import ./room { Room }

// Returns what's said of each step.
fn story_of(plan: Str, steps: [Direction]) -> List<Text> {
  var game = game_in(plan), story = List<Text>()
  for direction in steps {
    before = active_things(game)
    outcome = game.step(direction)
    story.push(narrate(outcome, game, before))
  }

  story
}

test "a mark is announced as it hatches and curls up, with all that it changes" {
  plan = """
    drdbbb######@ ##
    ############o.##
    OPEN__DOORS __LOWER __BRIDGES ##
    ############  ##
    """
  expect story_of(plan, [:south, :south]) == [
    "A period hatches! Doors open. Blue bridges come down.",
    "The period curls up. Doors shut. Blue bridges go up.",
  ]
}

test "a bell is announced, with what it sets off" {
  plan = "DISMISS __GUARDS__IF__BELLS __RING\n@ er  mb"
  expect story_of(plan, [:east, :east, :east]) == [
    "Red bells ring. Blue guards leave.",
    "Red bells fall silent. Blue guards return.",
    "The blue guard has no orders to leave.",
  ]
}

test "a bridge is said to go up when the apprentice leaves it, and not before" {
  plan = "LOWER __BRIDGES __IF__BELLS __RING\n@ erbb  "
  expect story_of(plan, [:east, :east, :east])
    == ["Red bells ring. Blue bridges come down.", "Red bells fall silent.", "Blue bridges go up."]
}

test "a blot that can't roll says why" {
  expect story_of("@ o,~~", [:east]) == ["The blot shrinks from the water."]
  expect story_of("@ o,hr", [:east]) == ["The red hound growls."]
  expect story_of("@ o,o,", [:east]) == ["You can roll only one blot at a time."]
  expect story_of("@ o,>>", [:east]) == ["Blots can't climb stairs."]
  expect story_of("@ o,NEVER ", [:east]) == ["Words never move. Aim for a gap between them."]
  expect story_of("@ o,##", [:east]) == ["The blot can't roll any farther that way."]
}

test "an apprentice who's stopped is told by what, unless it's a wall" {
  expect story_of("@ db", [:east]) == ["The blue door is shut."]
  expect story_of("@ gr", [:east]) == ["The red gate is shut."]
  expect story_of("@ bb", [:east]) == ["The blue bridge is up."]
  expect story_of("@ ~~", [:east]) == ["Apprentices can't swim."]
  expect story_of("@ ##", [:east]) == [""]
}

// Each thing's sign on the board, and what's said when that sign goes and when it comes back.
table Sign | noun: Noun | symbol: Str | gone: Str   | back: Str {
  door     | :doors     | "Π"         | "open"      | "shut"
  gate     | :gates     | "#"         | "open"      | "shut"
  bridge   | :bridges   | "/"         | "come down" | "go up"
  guard    | :guards    | "♜"         | "leave"     | "return"
  hound    | :hounds    | "♞"         | "leave"     | "return"
  bell     | :bells     | "Ω"         | "ring"      | "fall silent"
}

// Returns whether the first picture has this text in a square where the second doesn't.
fn has_extra(picture: [List<Text>], other: [List<Text>], text: Str) -> Bool {
  any row, squares in picture {
    any column, square in squares { square == text and other[row][column] != text }
  }
}

fn says(notice: Str, color: Color, noun: Noun, deed: Str) -> Bool {
  sentences = notice.lower_ascii().replace("!", ".").split('.').map(sentence => "{sentence.trim()}")
  sentences.has("{color.name} {noun.name} {deed}") or sentences.has("{noun.name} {deed}")
}

// Takes these steps, and compares what's said of each with the board before it and after it.
fn check_story(room: Room, steps: [Direction]) {
  var game = Game(room), was = squares_of(game)
  for direction in steps {
    before = active_things(game)
    outcome = game.step(direction)
    notice = narrate(outcome, game, before)
    now = squares_of(game)
    for sign in Sign.all {
      for color in Color.all {
        text = "{sign.symbol}{color.name[..1]}"
        expect says(notice, color, sign.noun, sign.gone) == has_extra(was, now, text)
        expect says(notice, color, sign.noun, sign.back) == has_extra(now, was, text)
      }
    }

    was = now
  }
}

test "all the way through each room, what's said to change is just what's seen to change" {
  number = each(0..chambers.size)
  check_story(chambers[number].room, chambers[number].solution)
}

// Every thing that a notice can tell of is among these.
const narrated_squares: List<Text> = [
  "  ", "o,", "er", "eb", "dr", "db", "gr", "gb", "br", "bb", "mr", "mb", "hr", "hb",
]

test "among any things, what's said to change is just what's seen to change" (
  choices: [u8; 7],
  steps: List<Direction>,
) {
  yard = pick_squares(choices, narrated_squares)
  plan = """
    OPEN__DOORS __AND __GATES __IF__RED __BELLS __RING
    LOWER __BRIDGES __UNLESS__BLUE__BELLS __RING
    DISMISS __GUARDS__AND __HOUNDS__IF__BELLS __RING
    {yard[..3].join("")}
    {yard[3]}@ er
    {yard[4..].join("")}
    """
  check_story(room_from(plan), steps.first_items(40))
}
