import ./helpers { read_line }

fn after_reading(line: Str, fixtures: [Fixture] = []) -> Servants {
  var servants = Servants()
  for sentence in read_line(line) { servants.hear(sentence, fixtures) }
  servants
}

// Lists the things that the line gets out of the way.
fn cleared(line: Str, fixtures: [Fixture] = []) -> Text {
  servants = after_reading(line, fixtures)
  var names = List<Text>()
  for noun in Noun.all {
    for color in Color.all {
      if servants.have_cleared(Thing { noun, color }) { names.push("{color.name} {noun.name}") }
    }
  }

  names.join(", ")
}

fn red(noun: Noun, is_occupied: Bool = false) -> Fixture {
  Fixture { thing: Thing { noun, color: :red }, is_occupied }
}

test "a comma decides whether red describes the gates" {
  expect cleared("OPEN RED DOORS AND GATES") == "red doors, red gates"
  expect cleared("OPEN RED DOORS, AND GATES") == "red doors, red gates, blue gates"
}

test "a period decides which command is never obeyed" {
  expect cleared("OPEN RED DOORS. NEVER DISMISS BLUE HOUNDS") == "red doors"
  expect cleared("OPEN RED DOORS NEVER. DISMISS BLUE HOUNDS") == "blue hounds"
}

test "a later order overrules an earlier one, unless it's nonsense or withheld" {
  expect cleared("OPEN DOORS. SHUT BLUE DOORS") == "red doors"
  expect cleared("OPEN DOORS AND SHUT BLUE DOORS") == "red doors"
  expect cleared("SHUT BLUE DOORS. OPEN DOORS") == "red doors, blue doors"
  expect cleared("OPEN DOORS. SHUT, BLUE DOORS") == "red doors, blue doors"
  expect cleared("OPEN DOORS. NEVER SHUT BLUE DOORS") == "red doors, blue doors"
  expect cleared("DISMISS GUARDS. SUMMON RED GUARDS") == "blue guards"
}

test "raising opens a gate and bars a bridge" {
  expect cleared("LOWER BRIDGES. RAISE RED GATES AND BRIDGES") == "red gates, blue bridges"
  expect cleared("OPEN GATES. LOWER RED GATES AND BRIDGES") == "blue gates, red bridges"
}

expect cleared("OPEN GUARDS AND DISMISS DOORS") == ""

test "a noun that its verb doesn't suit spoils nothing else" {
  expect cleared("OPEN HOUNDS AND DOORS") == "red doors, blue doors"
  expect cleared("DISMISS RED HOUNDS AND SHUT HOUNDS") == "red hounds"
}

// For each verb, the red things that it clears, and those that it leaves clear if all were before.
const effects: List<(Text, Text, Text)> = [
  ("OPEN", "doors gates", "doors gates bridges guards hounds"),
  ("SHUT", "", "bridges guards hounds"),
  ("LOWER", "bridges", "doors bridges guards hounds"),
  ("RAISE", "gates", "doors gates guards hounds"),
  ("DISMISS", "guards hounds", "doors gates bridges guards hounds"),
  ("SUMMON", "", "doors gates bridges"),
]

test "each verb does just its own work, on every noun" {
  (verb, from_barred, from_clear) = effects[each(0..Verb.all.size)]
  command = "{verb} RED DOORS AND GATES AND BRIDGES AND GUARDS AND HOUNDS AND BELLS"
  clear_all = "OPEN RED DOORS AND GATES. LOWER RED BRIDGES. DISMISS RED GUARDS AND HOUNDS."
  expect cleared(command) == all_red(from_barred)
  expect cleared("{clear_all} {command}") == all_red(from_clear)
}

fn all_red(nouns: Str) -> Text { nouns.words().map(noun => "red {noun}").join(", ") }

test "a bell rings while it's stood on" {
  line = "OPEN RED DOORS, AND LOWER RED BRIDGES IF BELLS RING"
  expect cleared(line, [red(:bells), red(:doors, true)]) == "red doors"
  expect cleared(line, [red(:bells), red(:bells, true)]) == "red doors, red bridges"
  expect cleared("OPEN DOORS IF BLUE BELLS RING", [red(:bells, true)]) == ""
}

test "a guard watches until he's dismissed, or kept from his post" {
  line = "OPEN RED DOORS UNLESS GUARDS WATCH"
  expect cleared(line, [red(:guards)]) == ""
  expect cleared(line, [red(:guards, true)]) == "red doors"
  expect cleared("DISMISS RED GUARDS. {line}", [red(:guards)]) == "red doors, red guards"
  expect cleared("{line}. DISMISS RED GUARDS", [red(:guards)]) == "red guards"
}

test "one guard is enough to watch, whatever has become of the others" {
  line = "OPEN RED DOORS UNLESS GUARDS WATCH"
  blue_guard = Fixture { thing: Thing { noun: :guards, color: :blue }, is_occupied: false }
  expect cleared(line, [red(:guards, true), red(:guards)]) == ""
  expect cleared(line, [red(:guards), red(:guards, true)]) == ""
  expect cleared(line, [red(:guards, true), blue_guard]) == ""
  expect cleared("DISMISS RED GUARDS. {line}", [red(:guards), blue_guard]) == "red guards"
  expect cleared("OPEN RED DOORS UNLESS RED GUARDS WATCH", [blue_guard, red(:hounds)])
    == "red doors"
}

test "each clause and each piece of nonsense gets a verdict, in order" {
  expect after_reading("OPEN DOORS, AND SHUT GATES NEVER. AND").verdicts
    is [:obeyed(_), :withheld(_), :ignored([:and_word], :no_verb)]
}
