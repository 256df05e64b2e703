// Says in words what a step did.
import ./game { Game, Outcome }
import ./room { Spot, Tile }
import ./servants { Thing }
import ./words { Color, Noun }

// What each kind of thing is seen to be doing, in a form that follows its plural.
table doing(noun: Noun, is_active: Bool) -> Str {
  :doors or :gates   | true  => "open"
  :doors or :gates   | false => "shut"
  :bridges           | true  => "come down"
  :bridges           | false => "go up"
  :guards or :hounds | true  => "leave"
  :guards or :hounds | false => "return"
  :bells             | true  => "ring"
  :bells             | false => "fall silent"
}

// Returns each thing that's out of the way and each bell that rings, with its place. A door that's
// held open is out of the way, whatever its orders are.
pub fn active_things(game: Game) -> List<(Spot, Thing)> {
  servants = game.servants()
  game.fixtures().filter_map(((spot, fixture)) => {
    thing = fixture.thing
    is_active = if thing.noun == :bells { fixture.is_occupied } else { servants.let_pass(fixture) }
    if is_active { (spot, thing) } else { none }
  })
}

// `before` is what `active_things` returned before the step. A plain step gets no comment.
pub fn narrate(outcome: Outcome, game: Game, before: [(Spot, Thing)]) -> Text {
  var told = List<Text>()
  match outcome {
    :barred(:thing(thing)) | :stuck(:thing(thing)) => told.push(in_the_way(thing))
    :barred(tile) => if tile is :moat { told.push("Apprentices can't swim.") }
    :stuck(tile) => told.push(blot_refusal(tile))
    :crowded => told.push("You can roll only one blot at a time.")
    :rolled(blot) => if game.room.tile_at(blot.at) is :gap {
      told.push("A {blot.mark.name} hatches!")
    } else if game.room.tile_at(game.now.apprentice) is :gap {
      told.push("The {blot.mark.name} curls up.")
    }
    :stepped | :already_left => {}
  }

  now = active_things(game)
  started = now.filter(each => not before.has(each)).map(((_, thing)) => thing)
  stopped = before.filter(each => not now.has(each)).map(((_, thing)) => thing)

  // Bells come first, since they set off the rest.
  for noun in Noun.all.sorted_by(each => each != :bells) {
    if subject(noun, started) is some(who) { told.push("{who} {doing(noun, true)}.") }
    if subject(noun, stopped) is some(who) { told.push("{who} {doing(noun, false)}.") }
  }

  told.join(" ")
}

// Names those of the things that the noun describes, with their color if they have just one.
fn subject(noun: Noun, things: [Thing]) -> Text? {
  name = match Color.all.filter(color => things.has(Thing { noun, color })) {
    [] => return none
    [color] => "{color.name} {noun.name}"
    else => "{noun.name}"
  }

  "{name[..1].upper_ascii()}{name[1..]}"
}

fn in_the_way(thing: Thing) -> Text {
  state = match thing.noun {
    :doors | :gates => "is shut"
    :bridges => "is up"
    :guards => "has no orders to leave"
    :hounds => "growls"
    :bells => panic("a bell never bars the way")
  }

  "The {thing.color.name} {thing.noun.singular} {state}."
}

fn blot_refusal(tile: Tile) -> Str {
  match tile {
    :moat => "The blot shrinks from the water."
    :stairs => "Blots can't climb stairs."
    :letters(_) => "Words never move. Aim for a gap between them."
    else => "The blot can't roll any farther that way."
  }
}
