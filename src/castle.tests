import ./game { Game }
import ./helpers { arrangements_of, chambers, is_open, play, solutions }
import ./room { Blot, Room }
import ./servants { clears }

// Makes a castle of any room, even one that no file could give.
pub fn draft_of(chamber: Chamber) -> Castle { Castle { origin: :draft, chambers: [chamber] } }

test "every room can be finished" {
  at = each(0..chambers.size)
  var game = Game(chambers[at].room)
  expect play(edit game, solutions[at]) == :stepped and game.is_won()
}

test "no room can be finished without rolling a blot" {
  expect not is_open(chambers[each(0..chambers.size)].room)
}

fn room_named(name: Str) -> Room {
  chambers.first_where(chamber => chamber.name == "The {name}")?.room else panic("no room {name}")
}

// Returns the ways of marking a room's gaps that open a way to its stairs.
fn answers_to(room: Room) -> List<List<Blot>> {
  arrangements_of(room).filter(blots => is_open(Room { ..room, blots }))
}

test "in these rooms, just one gap will do" {
  name = each("Gatehouse", "Drawbridge", "Guardroom", "Kennels", "Belfry", "Portcullis")
  expect answers_to(room_named(name)).size == 1
}

test "the armory has too few blots for its three orders, and one way to spend them" {
  armory = room_named("Armory")
  expect armory.blots.size == 2 and armory.lines.size == 3
  expect answers_to(armory).size == 1
}

test "in these rooms, no one arrangement is enough" {
  expect answers_to(room_named(each("Long Gallery", "Postern", "Buttery"))).is_empty()
}

test "no arrangement asks the servants for something that can't be done" {
  room = chambers[each(0..chambers.size)].room
  for blots in arrangements_of(room) {
    for verdict in Game(Room { ..room, blots }).servants().verdicts {
      :obeyed(passage) | :withheld(passage) = verdict else continue
      for command in passage.clause.commands {
        expect command.groups.all(
          group => group.nouns.all(noun => clears(command.verb, noun) is not none)
        )
      }
    }
  }
}
