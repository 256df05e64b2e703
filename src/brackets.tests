import ./grammar { Order }
import ./helpers { tokens_of }
import ./sentences { passages_of }

fn phrases_of(order: Order) -> List<Phrase> {
  passages_of(order).map(passage => bracket_passage(passage)).join([Phrase { text: " " }])
}

fn bracketed(order: Order) -> Text { phrases_of(order).map(phrase => phrase.text).join("") }

fn shown(sentence: Str) -> Text { bracketed(grammar.read_order(tokens_of(sentence))) }

test "round brackets show how far a color reaches" {
  expect shown("OPEN RED DOORS AND GATES") == "[OPEN (RED DOORS AND GATES)]."
  expect shown("OPEN RED DOORS, AND GATES") == "[OPEN (RED DOORS), AND (GATES)]."
}

test "square brackets show how far a condition reaches" {
  expect shown("OPEN DOORS AND LOWER BRIDGES IF BLUE BELLS RING")
    == "[OPEN (DOORS) AND LOWER (BRIDGES) IF BLUE BELLS RING]."
  expect shown("OPEN DOORS, AND LOWER BRIDGES NEVER")
    == "[OPEN (DOORS)], AND [LOWER (BRIDGES) NEVER]."
  expect shown("UNLESS GUARDS WATCH, OPEN DOORS") == "[UNLESS GUARDS WATCH, OPEN (DOORS)]."
}

test "only the group that a color describes has that color" {
  phrases = phrases_of(grammar.read_order(tokens_of("OPEN RED DOORS, AND GATES")))
  expect phrases.filter(phrase => phrase.color is not none)
    == [Phrase { text: "(RED DOORS)", color: :red }]
}

test "without its brackets, a reading is the sentence that was read" (order: Order) {
  var plain = bracketed(order)
  for sign in ["[", "]", "(", ")", "."] { plain = plain.replace(sign, "") }
  expect grammar.read_order(tokens_of(plain)) == order
}

test "a color stands inside its round brackets, whichever it is" {
  expect shown("OPEN BLUE DOORS") == "[OPEN (BLUE DOORS)]."
  expect shown("SHUT BLUE DOORS AND GATES, AND RED GATES, AND DOORS")
    == "[SHUT (BLUE DOORS AND GATES), AND (RED GATES), AND (DOORS)]."
}

// Returns what each pair of these brackets encloses, and checks that they do come in pairs.
fn enclosed(text: Str, opening: Str, closing: Str) -> List<Text> {
  parts = text.split_text(opening).list()
  expect parts[0].count(closing) == 0 and parts[1..].all(part => part.count(closing) == 1)
  parts[1..].map(part => "{part.cut_text(closing).0}")
}

// Returns the group that some words make, when they're read with nothing else around them.
fn group_in(words: Str) -> Group {
  [clause] = grammar.read_order(tokens_of("OPEN {words}")) else panic("{words} has two clauses")
  expect clause.proviso is none and clause.commands.size == 1
  expect clause.commands[0].groups.size == 1
  clause.commands[0].groups[0]
}

test "each [ ] holds just one whole clause, and each ( ) one whole group" (order: Order) {
  clauses = enclosed(bracketed(order), "[", "]")
  expect clauses.size == order.size
  for at, text in clauses {
    expect grammar.read_order(tokens_of(text.replace("(", "").replace(")", ""))) == [order[at]]
    expect enclosed(text, "(", ")").map(words => group_in(words))
      == order[at].commands.flat_map(command => command.groups)
  }
}

test "a phrase is colored just when it's a group with that color" (order: Order) {
  for phrase in phrases_of(order) {
    expect phrase.color
      == enclosed(phrase.text, "(", ")").first().map(words => group_in(words))?.color
  }
}
