import ./helpers { pantry, pantry_with_story, porch, room_from, steps_for }
import ./words { vocabulary }

// Returns each fault of a file with its line, or none if it's accepted.
fn faults_in(contents: [u8], is_draft: Bool = false) -> List<Text> {
  _ = read_chambers(contents, is_draft) catch refusal {
    return refusal.faults.map(fault => {
      if fault.line is some(line) { "{line}: {fault.message}" } else { fault.message }
    })
  }

  []
}

// Returns the Pantry with other text in place of one of its lines.
fn pantry_with_line(number: Int, text: Str) -> Text {
  var lines = pantry.lines().map(line => "{line}")
  lines[number - 1] = text
  lines.join("\n") + "\n"
}

test "a room has its name, its hint, its solution and its plan" {
  room = room_from(pantry.lines()[3..].join("\n"))
  expect read_chambers(pantry, false) == [
    Chamber {
      name: "The Pantry",
      story: "",
      hint: "Cut off the NEVER.",
      solution: steps_for("ljlllllk"),
      room,
    },
  ]
}

test "rooms come in order, and their labels in any order" {
  told = pantry_with_line(2, "").replace("lk\n", "lk\nhint: room: ça\nstory:  #1: a tale\n")
  chambers = read_chambers(told + pantry.replace("Pantry", "Larder"), false)
  expect chambers.map(chamber => chamber.name) == ["The Pantry", "The Larder"]
  expect chambers[0].story == "#1: a tale" and chambers[0].hint == "room: ça"
  expect chambers[1].story == ""
}

test "blank lines, trailing spaces, Windows line ends and a byte-order mark don't matter" {
  line_end = each("", "   ") + each("\n", "\r\n", "\n\n", "\r\n  \r\n")
  text = each("", "\u{feff}") + each("", line_end) + pantry.replace("\n", line_end)
  expect read_chambers(each(text, "{text.trim_end()}"), false) == read_chambers(pantry, false)
}

const unwalled = "the plan needs wall, ##, all round its edge"
const unexpected = `expected "story:", "hint:", "solution:" or a row that begins with #`

// A line of the Pantry, what's written in its place, and the fault.
const mistakes: List<(Int, Text, Text)> = [
  (1, "room:  ", "1: the room has no name"),
  (1, "room:Pantry", `1: "room:" needs a space after it`),
  (1, "room: \x07", "1: this line has a control character, U+0007"),
  (1, "My castle\nby me\nroom: A", `1: a castle begins with "room: NAME"`),
  (2, "hint: \x1b[2J", "2: this line has a control character, U+001B"),
  (2, "hint: a\rb", "2: this line has a control character, U+000D"),
  (2, "hint: a\t", "2: this line has a control character, U+0009"),
  (2, "\t", "2: this line has a control character, U+0009"),
  (2, "hint: \x7f", "2: this line has a control character, U+007F"),
  (2, "hint: \u{9b}2J", "2: this line has a control character, U+009B"),
  (2, "hint: \u{202e}", "2: this line has a control character, U+202E"),
  (2, "hint: a\n\nhint: a", `4: this is the room's second "hint:" line`),
  (2, "story:\nstory: a", `3: this is the room's second "story:" line`),
  (2, "solution: l", `3: this is the room's second "solution:" line`),
  (2, "Hint: a", "2: {unexpected}"),
  (2, " hint: a", "2: {unexpected}"),
  (2, "hint", "2: {unexpected}"),
  (4, "###########################", "4: this row ends in half a square"),
  (4, "####  ######################", "4: {unwalled}"),
  (5, "##                    ##>>##", "1: the plan has no apprentice, @"),
  (5, "##          @         ##  ##", "1: the plan has no stairs, >>"),
  (5, "##          @         ##>>>>", "5: {unwalled}"),
  (5, "##           @        ##>>##", `5: unknown square " @"`),
  (5, "#r          @         ##>>##", `5: unknown square "#r"`),
  (5, "##é         @         ##>>##", `5: unknown square "é "`),
  (6, "##  @         o.      db  ##", "6: this row has a second apprentice, @"),
  (6, "##            o.      db  ", "6: this row has 24 characters, but the first has 28"),
  (6, "##            o.      db  ####", "6: this row has 30 characters, but the first has 28"),
  (6, "~~            o.      db  ##", "6: {unexpected}"),
  (6, "##  __        o.      db  ##", "6: the gap at character 5 isn't between two words"),
  (7, "##OPEN__DOORS __NEVAR ######", `7: unknown word "NEVAR"`),
  (7, "story: late", `7: "story:" has to come before the plan`),
  (8, "", "7: {unwalled}"),
  (8, " ############################", "8: {unexpected}"),
]

test "a fault is told in plain words, with its line" {
  (number, text, fault) = mistakes[each(0..mistakes.size)]
  expect faults_in(pantry_with_line(number, text), is_draft: each(false, true)) == [fault]
}

type Mistake = Int where 0 <= it < mistakes.size

test "a byte-order mark at the start of any lines changes no room, fault or line number" (
  is_marked: [Bool; 24],
  mistake: Mistake?,
) {
  second = if mistake is some(at) {
    pantry_with_line(mistakes[at].0, mistakes[at].1)
  } else {
    pantry
  }

  plain = pantry + "\n  \r\n" + second
  var lines = plain.split('\n').map(line => "{line}")
  for at, edit line in lines {
    if is_marked[at] { line.insert(0, "\u{feff}") }
  }

  marked = lines.join("\n")
  expect faults_in(marked) == faults_in(plain)
  if mistake is none {
    expect read_chambers(marked, false) == read_chambers(plain, false)
  }
}

test "only one byte-order mark is ignored, and only at the start of a line" {
  start = each("\u{feff}\u{feff}", " \u{feff}")
  expect faults_in(start + "\n" + pantry) == [`1: a castle begins with "room: NAME"`]
  expect faults_in(pantry_with_line(2, start + "hint: a")) == ["2: {unexpected}"]
}

test "each faulty room gets its first fault, and no other" {
  twice_wrong = pantry.replace("o.", "xx").replace("DOORS", "DO\x1bRS")
  expect faults_in("stray\n" + twice_wrong + "room: Bare\n" + pantry + pantry + "stray") == [
    `1: a castle begins with "room: NAME"`,
    `7: unknown square "xx"`,
    "10: the room has no plan",
    "27: {unexpected}",
  ]
}

// Returns the Pantry with more wall, so that it has this many squares each way.
fn pantry_of_size(width: Int, height: Int) -> Text {
  pantry.replace("##\n", "##".repeat(width - 13) + "\n")
    + ("##".repeat(width) + "\n").repeat(height - 5)
}

test "a plan is at most 40 squares wide and 30 high" {
  expect faults_in(pantry_of_size(40, 30)).is_empty()
  expect faults_in(pantry_of_size(41, 30)) == ["4: a plan is at most 40 squares wide"]
  expect faults_in(pantry_of_size(40, 31)) == ["34: a plan is at most 30 squares high"]
}

test "a castle has 1 to 99 rooms" {
  expect read_chambers(pantry.repeat(99), false).size == 99
  expect faults_in(pantry.repeat(100)) == ["it has 100 rooms, and 99 is the most"]
  expect faults_in(each("", "\n \n", "\u{feff}", "a poem\n####", "\x00\x1b"))
    == [`it has no rooms. A room begins with "room: NAME"`]
}

test "a file has to be UTF-8" {
  expect faults_in(concat([pantry, "room: Caf", [0xe9], "\n"])) == ["line 9 isn't UTF-8 text"]
}

const refused = "of the solution is refused:"

// What's written in place of the Pantry's solution, and the fault.
const bad_solutions: List<(Text, Text)> = [
  ("", "1: the room has no solution"),
  ("solution:", "3: a solution has 1 to 2,000 keys"),
  ("solution: ljulllllk", `3: the solution has "u", but its keys are h, j, k and l`),
  ("solution: lj lllllk", `3: the solution has " ", but its keys are h, j, k and l`),
  ("solution: k", "3: step 1 {refused} the apprentice is stopped by a wall"),
  ("solution: jj", "3: step 2 {refused} the apprentice is stopped by a word"),
  ("solution: ljjllllk", "3: step 3 {refused} the blot is stopped by a wall"),
  ("solution: jllll", "3: step 5 {refused} the blot is stopped by a blue door"),
  ("solution: ljlllllkj", "3: step 9 {refused} the stairs have already been reached"),
  ("solution: ljlllll", "3: the solution doesn't reach the stairs"),
]

test "a solution has to reach the stairs on its last key with no step refused, unless in a draft" {
  (line, fault) = bad_solutions[each(0..bad_solutions.size)]
  expect faults_in(pantry_with_line(3, line)) == [fault]
  expect read_chambers(pantry_with_line(3, line), is_draft: true)[0].solution.is_empty()
}

test "a solution has at most 2,000 keys" {
  expect faults_in(pantry_with_line(3, "solution: {"hl".repeat(996)}ljlllllk")).is_empty()
  expect faults_in(pantry_with_line(3, "solution: {"hl".repeat(996)}ljlllllkj"))
    == ["3: a solution has 1 to 2,000 keys"]
}

test "a room that can be finished by walking alone is refused, unless in a draft" {
  expect faults_in(porch) == ["1: the stairs can be reached without moving a blot: lllllllllllllll"]
  expect faults_in(porch, is_draft: true).is_empty()
}

test "OPEN HOUNDS leaves a hound in the way" {
  expect faults_in(pantry.replace("DOORS ", "HOUNDS").replace("db", "hb"))
    == ["3: step 6 {refused} the apprentice is stopped by a blue hound"]
}

const scraps: List<Text> = ["", "\n", "#", " ", "@ ", "o,", "__", "IF", "room:", "é", "\x1b", "\r"]

test "a damaged file is accepted, or refused in words that are safe to print" (
  edits: List<(u16, u8, u8?)>,
  is_draft: Bool,
) {
  var contents = copy (pantry + porch).bytes
  for (place, choice, byte) in edits.first_items(4) {
    at = place % (contents.size - 2)
    scrap = scraps[choice % scraps.size]
    contents = concat([contents[..at], scrap, contents[at + choice % 3..]])
    if byte is some(any_byte) { contents[at] = any_byte }
  }

  for fault in faults_in(contents, is_draft) {
    expect not fault.chars.any(char => char.is_unsafe_to_print())
  }
}

const readme: [u8] = embed "../README.md"

test "README.md has a room that works as shown, and every word" {
  text = readme.utf8_lossy()
  example = text.split_text("```").get(1) else panic("it has no example")
  expect read_chambers(example, is_draft: false).size == 1
  expect example.trim() == pantry_with_story.trim()
  expect vocabulary.all(word => text.contains("`{word.spelling()}`"))
}
