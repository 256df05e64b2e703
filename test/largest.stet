// Has the built program, PROGRAM, check a castle of the largest size that's a lot of work to check.
//
// Its rooms are full of words, guards and blots. Their solutions pace over guards' posts for 1,999
// keys, so that the servants read the whole floor at every step.
import exec
import io

// The room has some rows of an order, and is then filled with things.
fn room_of(order: Str, order_rows: Size, things: Str) -> Text {
  var rows: List<Text> = ["DISMISS __GUARDS"]
  rows.grow_by(order_rows, order)
  rows += ["@ mro,  ", "mr##>>##"]
  rows.grow_to(28, "mr######" + things.repeat(68 / things.size))
  wall = "#".repeat(80)
  plan = rows.map(row => "##{row.pad_end(78, '#')}").join("\n")
  "room: Crowded\nsolution: j{"jk".repeat(997)}kllj\n{wall}\n{plan}\n{wall}\n"
}

fn main() {
  program = Env.get("PROGRAM") else panic("PROGRAM isn't set")
  watching = "OPEN__DOORS __UNLESS__GUARDS__WATCH ##".repeat(2)
  rooms = room_of(watching, 12, "mr")
    + room_of(watching, 6, "o,mr")
    + room_of("IF_.".repeat(18) + "IF", 23, "mr")
  io.save("castle.txt", rooms.repeat(33).pad_end(1_000_000))
  said = exec.output("{program} --check castle.txt", timeout: 120s)
  if said != "Sound: 99 rooms.\n" { panic("it said {said}") }
}
