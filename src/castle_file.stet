// Reads the text of a castle, which anyone may have written. README.md teaches the format.
import ./game { Direction, Outcome, keys_of, passes_trials, shortfall_of, way_on_foot }
import ./room { BadPlan, Plan, Room, Tile }

pub const max_file_bytes = 1_000_000
pub const max_rooms = 99
const max_solution_keys = 2_000

// In squares.
const max_width = 40
const max_height = 30

// The story and the hint are empty if they aren't given, and so is a draft's solution.
pub data Chamber { name: Text, story: Text, hint: Text, solution: List<Direction>, room: Room }

// It has no line if it's about the file as a whole.
pub data Fault { line: Int?, message: Text }

// Why a file can't be played: the first fault of each faulty room, or else one of the whole file.
pub data Refusal { faults: List<Fault> }

data Line { number: Int, text: Str }

type Label = room | story | hint | solution

// What follows a label, and the line that it's on.
data Field { value: Str, line: Line }

type Fields = Map<Label, Field>

// A draft's rooms only have to be well formed. Any others have to pass both trials too.
pub fn read_chambers(contents: [u8], is_draft: Bool) -> List<Chamber> {
  claim if succeeds { 1 <= result.size <= max_rooms }
  claim if succeeds and not is_draft {
    every chamber in result { passes_trials(chamber.room, chamber.solution) }
  }

  (stray, sections) = sections_of(contents) catch fault { fail Refusal { faults: [fault] } }
  var chambers = List<Chamber>(), faults = List<Fault>()
  if stray is some(line) {
    faults.push(line.fault("a castle begins with \"room: NAME\""))
  }

  for section in sections {
    chambers.push(read_chamber(section, is_draft) catch fault {
      faults.push(fault)
      continue
    })
  }

  if not faults.is_empty() { fail Refusal { faults } }
  chambers
}

// Returns the first line that comes before any room, and each room's lines. None is blank.
fn sections_of(contents: [u8]) -> (Line?, List<List<Line>>) {
  claim if succeeds { 1 <= result.1.size <= max_rooms }

  text = contents.utf8() else {
    before = contents.split('\n').list().find_where(line => line.utf8() is none)
      else panic("no character has a line break in it")
    fail Fault { line: none, message: "line {before + 1} isn't UTF-8 text" }
  }

  var stray: Line? = none, sections = List<List<Line>>()
  for at, marked in text.lines() {
    // Files that were joined may each have a byte-order mark. `lines` has dropped the first line's.
    written = if at == 0 { marked } else { marked.trim_prefix("\u{feff}") }
    if written.bytes.all(byte => byte == ' ') { continue }
    line = Line { number: at + 1, text: written }
    if line.label() == :room { sections.push([]) }
    if sections.is_empty() {
      stray = stray else line
    } else {
      sections[sections.size - 1].push(line)
    }
  }

  rooms = sections.size
  if rooms == 0 {
    fail Fault { line: none, message: "it has no rooms. A room begins with \"room: NAME\"" }
  }

  if rooms > max_rooms {
    fail Fault { line: none, message: "it has {rooms} rooms, and {max_rooms} is the most" }
  }

  (stray, sections)
}

fn Line.fault(self, message: Str) -> Fault { Fault { line: @number, message } }

fn Line.label(self) -> Label? {
  (name, some(_)) = @text.cut(':') else return none
  Label.from_name(name)
}

// Returns what follows the label.
fn Line.value(self, label: Label) -> Str {
  rest = @text.trim_prefix("{label.name}:")
  if not rest.is_empty() and not rest.starts_with(" ") {
    fail @fault("\"{label.name}:\" needs a space after it")
  }

  rest.trim()
}

fn read_chamber(lines: [Line], is_draft: Bool) -> Chamber {
  claim if succeeds and not is_draft { passes_trials(result.room, result.solution) }

  heading = lines[0]
  (fields, plan) = read_lines(lines)
  room = finish_plan(plan, heading)
  Chamber {
    name: fields.get(:room)?.value else panic("the first line gave the name"),
    story: fields.get(:story)?.value else "",
    hint: fields.get(:hint)?.value else "",
    solution: if is_draft { [] } else { tried_solution(room, fields.get(:solution), heading) },
    room,
  }
}

// Fails at the earliest of a room's lines that's wrong by itself.
fn read_lines(lines: [Line]) -> (Fields, Plan) {
  var fields = Fields(), plan = Plan()
  for at, line in lines {
    check_characters(line)
    if line.text.starts_with("#") {
      add_row(edit plan, line, is_last: at == lines.size - 1)
    } else {
      add_field(edit fields, line, has_plan_begun: not plan.tiles.is_empty())
    }
  }

  (fields, plan)
}

fn check_characters(line: Line) {
  if line.text.chars.first_where(char => char.is_unsafe_to_print()) is some(char) {
    fail line.fault("this line has a control character, U+{Int(char).hex(4).upper_ascii()}")
  }
}

fn add_field(edit fields: Fields, line: Line, has_plan_begun: Bool) {
  from line

  label = line.label() else fail line.fault(
    "expected \"story:\", \"hint:\", \"solution:\" or a row that begins with #"
  )
  if fields.has(label) {
    fail line.fault("this is the room's second \"{label.name}:\" line")
  }

  if has_plan_begun {
    fail line.fault("\"{label.name}:\" has to come before the plan")
  }

  value = line.value(label)
  if label is :room and value.is_empty() { fail line.fault("the room has no name") }
  fields[label] = Field { value, line }
}

fn add_row(edit plan: Plan, line: Line, is_last: Bool) {
  text = line.text.trim_end()
  width = text.char_count()
  if plan.tiles.size == max_height {
    fail line.fault("a plan is at most {max_height} squares high")
  }

  if width > 2 * max_width {
    fail line.fault("a plan is at most {max_width} squares wide")
  }

  if plan.tiles.first() is some(top) and width != 2 * top.size {
    fail line.fault("this row has {width.with_noun("character")}, but the first has {2 * top.size}")
  }

  if width % 2 == 1 { fail line.fault("this row ends in half a square") }
  is_edge = plan.tiles.is_empty() or is_last
  plan.add_row(text) catch flaw { fail line.fault(explain(flaw)) }
  row = plan.tiles[plan.tiles.size - 1]
  if row.first() != :wall or row.last() != :wall or (is_edge and row.any(tile => tile != :wall)) {
    fail line.fault("the plan needs wall, ##, all round its edge")
  }
}

// Whatever the plan as a whole lacks is a fault of the room's heading.
fn finish_plan(take plan: Plan, heading: Line) -> Room {
  if plan.tiles.is_empty() { fail heading.fault("the room has no plan") }
  room = plan.into_room() catch flaw { fail heading.fault(explain(flaw)) }
  if not room.tiles.any(row => row.has(:stairs)) {
    fail heading.fault("the plan has no stairs, >>")
  }

  room
}

fn explain(flaw: BadPlan) -> Text {
  match flaw {
    :unknown_square(square) => "unknown square \"{square}\""
    :unknown_word(word) => "unknown word \"{word}\""
    :stray_gap(at) => "the gap at character {2 * at.column + 1} isn't between two words"
    :no_entrance => "the plan has no apprentice, @"
    :second_entrance => "this row has a second apprentice, @"
  }
}

// Puts a room through both trials, and returns the steps that finish it.
fn tried_solution(room: Room, solution: Field?, heading: Line) -> List<Direction> {
  claim if succeeds { passes_trials(room, result) }

  Field { value, line } = solution else fail heading.fault("the room has no solution")
  steps = steps_in(value, line)
  match shortfall_of(room, steps) {
    some(:refused(number, outcome)) => {
      fail line.fault("step {number} of the solution is refused: {obstacle(outcome)}")
    }
    some(:stairs_not_reached) => fail line.fault("the solution doesn't reach the stairs")
    none => {}
  }

  if way_on_foot(room) is some(way) {
    fail heading.fault("the stairs can be reached without moving a blot: {keys_of(way)}")
  }

  steps
}

fn steps_in(keys: Str, line: Line) -> List<Direction> {
  var steps = List<Direction>()
  for key in keys.chars {
    at = Direction.all.find_where(direction => direction.key == key)
      else fail line.fault("the solution has \"{key}\", but its keys are h, j, k and l")
    steps.push(Direction.all[at])
  }

  if not 1 <= steps.size <= max_solution_keys {
    fail line.fault("a solution has 1 to {max_solution_keys.with_commas()} keys")
  }

  steps
}

fn obstacle(outcome: Outcome) -> Text {
  match outcome {
    :barred(tile) => "the apprentice is stopped by {named(tile)}"
    :stuck(tile) => "the blot is stopped by {named(tile)}"
    :crowded => "the blot is stopped by another blot"
    :already_left => "the stairs have already been reached"
    :stepped | :rolled(_) => panic("this step wasn't refused")
  }
}

fn named(tile: Tile) -> Text {
  match tile {
    :wall => "a wall"
    :moat => "the moat"
    :stairs => "the stairs"
    :letters(_) => "a word"
    :thing(thing) => "a {thing.color.name} {thing.noun.singular}"
    :floor | :gap => panic("the floor stops nothing")
  }
}
