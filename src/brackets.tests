import ./grammar { Order }
import ./helpers { tokens_of }
import ./sentences { passages_of }

fn phrases_of(order: Order) -> List<Phrase> {
  passages_of(order).map(passage => bracket_passage(passage)).join([Phrase { text: " " }])
}

fn bracketed(order: Order) -> Text { phrases_of(order).map(phrase => phrase.text).join("") }

fn shown(sentence: Str) -> Text { bracketed(grammar.read_order(tokens_of(sentence))) }

test "round brackets show how far a color reaches" {
  expect shown("OPEN RED DOORS AND GATES") == "[OPEN (RED DOORS AND GATES)]."
  expect shown("OPEN RED DOORS, AND GATES") == "[OPEN (RED DOORS), AND (GATES)]."
}

test "square brackets show how far a condition reaches" {
  expect shown("OPEN DOORS AND LOWER BRIDGES IF BLUE BELLS RING")
    == "[OPEN (DOORS) AND LOWER (BRIDGES) IF BLUE BELLS RING]."
  expect shown("OPEN DOORS, AND LOWER BRIDGES NEVER")
    == "[OPEN (DOORS)], AND [LOWER (BRIDGES) NEVER]."
  expect shown("UNLESS GUARDS WATCH, OPEN DOORS") == "[UNLESS GUARDS WATCH, OPEN (DOORS)]."
}

test "only the group that a color describes has that color" {
  phrases = phrases_of(grammar.read_order(tokens_of("OPEN RED DOORS, AND GATES")))
  expect phrases.filter(phrase => phrase.color is not none)
    == [Phrase { text: "(RED DOORS)", color: :red }]
}

test "without its brackets, a reading is the sentence that was read" (order: Order) {
  var plain = bracketed(order)
  for sign in ["[", "]", "(", ")", "."] { plain = plain.replace(sign, "") }
  expect grammar.read_order(tokens_of(plain)) == order
}
