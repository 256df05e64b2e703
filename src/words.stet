// The castle's whole vocabulary.

pub table Verb | text: Str {
  open         | "OPEN"
  shut         | "SHUT"
  lower        | "LOWER"
  raise        | "RAISE"
  dismiss      | "DISMISS"
  summon       | "SUMMON"
}

pub table Color | text: Str {
  red           | "RED"
  blue          | "BLUE"
}

pub table Noun | text: Str | singular: Str {
  doors        | "DOORS"   | "door"
  gates        | "GATES"   | "gate"
  bridges      | "BRIDGES" | "bridge"
  guards       | "GUARDS"  | "guard"
  hounds       | "HOUNDS"  | "hound"
  bells        | "BELLS"   | "bell"
}

// What a condition can ask about, and who does it.
pub table Activity | text: Str | doer: Noun {
  ring             | "RING"    | :bells
  watch            | "WATCH"   | :guards
}

// Whether a condition wants its activity to be going on, or not.
pub table Sense | text: Str {
  affirmed      | "IF"
  denied        | "UNLESS"
}

// One word of a sentence, or a comma. A period isn't a token, since it ends the sentence.
pub type Token =
  | verb(Verb)
  | color(Color)
  | noun(Noun)
  | activity(Activity)
  | sense(Sense)
  | never_word
  | and_word
  | comma

pub fn Token.spelling(self) -> Str {
  match self {
    :verb(verb) => verb.text
    :color(color) => color.text
    :noun(noun) => noun.text
    :activity(activity) => activity.text
    :sense(sense) => sense.text
    :never_word => "NEVER"
    :and_word => "AND"
    :comma => ","
  }
}

fn every_word() -> List<Token> {
  var words: List<Token> = [:never_word, :and_word]
  for verb in Verb.all { words.push(:verb(verb)) }
  for color in Color.all { words.push(:color(color)) }
  for noun in Noun.all { words.push(:noun(noun)) }
  for activity in Activity.all { words.push(:activity(activity)) }
  for sense in Sense.all { words.push(:sense(sense)) }
  words
}

pub const vocabulary: List<Token> = every_word()

pub fn word_named(spelling: Str) -> Token? {
  at = try vocabulary.find_where(word => word.spelling() == spelling)
  vocabulary[at]
}

// Writes tokens as a person would, with no space before a comma.
pub fn written(tokens: [Token]) -> Text {
  tokens.map(token => token.spelling()).join(" ").replace(" ,", ",")
}

test "each word is found by its spelling" {
  for word in vocabulary { expect word_named(word.spelling()) == word }
  expect word_named("DRAGONS") is none and word_named(",") is none
}

expect written([:noun(:doors), :comma, :and_word, :noun(:gates)]) == "DOORS, AND GATES"
