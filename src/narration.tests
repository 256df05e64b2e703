import ./game { Direction }
import ./room { Room }

// Returns what's said of each step.
fn story_of(plan: Str, steps: [Direction]) -> List<Text> {
  var game = Game(Room.from_plan(plan)), story = List<Text>()
  for direction in steps {
    before = active_things(game)
    outcome = game.step(direction)
    story.push(narrate(outcome, game, before))
  }

  story
}

test "a mark is announced as it hatches and curls up, with all that it changes" {
  plan = """
    drdbbb######@ ##
    ############o.##
    OPEN__DOORS __LOWER __BRIDGES ##
    ############  ##
    """
  expect story_of(plan, [:south, :south]) == [
    "A period hatches! Doors open. Blue bridges come down.",
    "The period curls up. Doors shut. Blue bridges go up.",
  ]
}

test "a bell is announced, with what it sets off" {
  plan = "DISMISS __GUARDS__IF__BELLS __RING\n@ er  mb"
  expect story_of(plan, [:east, :east, :east]) == [
    "Red bells ring. Blue guards leave.",
    "Red bells fall silent. Blue guards return.",
    "The blue guard has no orders to leave.",
  ]
}

test "a bridge is said to go up when the apprentice leaves it, and not before" {
  plan = "LOWER __BRIDGES __IF__BELLS __RING\n@ erbb  "
  expect story_of(plan, [:east, :east, :east])
    == ["Red bells ring. Blue bridges come down.", "Red bells fall silent.", "Blue bridges go up."]
}

test "a blot that can't roll says why" {
  expect story_of("@ o,~~", [:east]) == ["The blot shrinks from the water."]
  expect story_of("@ o,hr", [:east]) == ["The red hound growls."]
  expect story_of("@ o,o,", [:east]) == ["You can roll only one blot at a time."]
  expect story_of("@ o,>>", [:east]) == ["Blots can't climb stairs."]
  expect story_of("@ o,NEVER ", [:east]) == ["Words never move. Aim for a gap between them."]
  expect story_of("@ o,##", [:east]) == ["The blot can't roll any farther that way."]
}

test "an apprentice who's stopped is told by what, unless it's a wall" {
  expect story_of("@ db", [:east]) == ["The blue door is shut."]
  expect story_of("@ gr", [:east]) == ["The red gate is shut."]
  expect story_of("@ bb", [:east]) == ["The blue bridge is up."]
  expect story_of("@ ~~", [:east]) == ["Apprentices can't swim."]
  expect story_of("@ ##", [:east]) == [""]
}
