import ./grammar
import ./helpers { tokens_of }

fn bracketed(order: Order) -> Text {
  var clauses = List<Text>()
  for at in 0..order.size {
    clauses.push(bracket_clause(order, at).map(each => each.text).join(""))
  }

  clauses.join(" ")
}

fn shown(sentence: Str) -> Text { bracketed(grammar.read_order(tokens_of(sentence))) }

test "round brackets show how far a color reaches" {
  expect shown("OPEN RED DOORS AND GATES") == "[OPEN (RED DOORS AND GATES)]."
  expect shown("OPEN RED DOORS, AND GATES") == "[OPEN (RED DOORS), AND (GATES)]."
}

test "square brackets show how far a condition reaches" {
  expect shown("OPEN DOORS AND LOWER BRIDGES IF BLUE BELLS RING")
    == "[OPEN (DOORS) AND LOWER (BRIDGES) IF BLUE BELLS RING]."
  expect shown("OPEN DOORS, AND LOWER BRIDGES NEVER")
    == "[OPEN (DOORS)], AND [LOWER (BRIDGES) NEVER]."
  expect shown("UNLESS GUARDS WATCH, OPEN DOORS") == "[UNLESS GUARDS WATCH, OPEN (DOORS)]."
}

test "only the group that a color describes has that color" {
  phrases = bracket_clause(grammar.read_order(tokens_of("OPEN RED DOORS, AND GATES")), 0)
  expect phrases.filter(phrase => phrase.color is not none)
    == [Phrase { text: "(RED DOORS)", color: :red }]
}

test "without its brackets, a reading is the sentence that was read" (order: Order) {
  var plain = bracketed(order)
  for sign in ["[", "]", "(", ")", "."] { plain = plain.replace(sign, "") }
  expect grammar.read_order(tokens_of(plain)) == order
}
