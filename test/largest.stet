// Has the built program, PROGRAM, check a castle of the largest size that's a lot of work to check.
//
// Its rooms are full of words, guards and blots. Their solutions pace over guards' posts for 1,999
// keys, so that the servants read the whole floor at every step.
import exec
import io
import ./crowded { crowded_plan, watching }

// The room has some rows of an order, and is then filled with things.
fn paced_room(order: Str, order_rows: Size, things: Str) -> Text {
  filler = "mr######" + things.repeat(68 / things.size)
  plan = crowded_plan(order, order_rows, ["@ mro,  ", "mr##>>##"], filler, bottom: [])
  "room: Crowded\nsolution: j{"jk".repeat(997)}kllj\n{plan}"
}

fn main() {
  program = Env.get("PROGRAM") else panic("PROGRAM isn't set")
  rooms = paced_room(watching, 12, "mr")
    + paced_room(watching, 6, "o,mr")
    + paced_room("IF_.".repeat(18) + "IF", 23, "mr")
  io.save("castle.txt", rooms.repeat(33).pad_end(1_000_000))
  said = exec.output("{program} --check castle.txt", timeout: 120s)
  if said != "Sound: 99 rooms.\n" { panic("it said {said}") }
}
