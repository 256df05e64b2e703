import ./game { Direction, Game, Outcome }
import ./sentences { Marked, Sentence, sentences_of }
import ./words { Token, word_named }

// Returns the tokens of a sentence such as "OPEN RED DOORS, AND GATES".
pub fn tokens_of(sentence: Str) -> List<Token> {
  var tokens = List<Token>()
  for word in sentence.replace(",", " ,").words() {
    tokens.push(if word == "," { :comma } else { word_named(word) else panic("no word {word}") })
  }

  tokens
}

// Returns the sentences of a line such as "OPEN DOORS. SHUT GATES".
pub fn read_line(line: Str) -> List<Sentence> {
  sentences_of(line.words().map(written => Marked {
    word: word_named(written.trim_suffix(",").trim_suffix(".")) else panic("no word {written}"),
    mark: if written.ends_with(",") {
      :comma
    } else if written.ends_with(".") {
      :period
    } else {
      none
    },
  }))
}

// Takes the steps that these keys stand for, and returns what came of the last.
pub fn play(edit game: Game, keys: Str) -> Outcome? {
  var outcome: Outcome? = none
  for key in keys.chars { outcome = game.step(direction_for(key)) }
  outcome
}

fn direction_for(key: Char) -> Direction {
  match key {
    'h' => :west
    'j' => :south
    'k' => :north
    'l' => :east
    else => panic("{key} isn't a direction")
  }
}
