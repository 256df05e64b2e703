import ./sentences { Marked, Sentence, sentences_of }
import ./words { Token, word_named }

// Returns the tokens of a sentence such as "OPEN RED DOORS, AND GATES".
pub fn tokens_of(sentence: Str) -> List<Token> {
  var tokens = List<Token>()
  for word in sentence.replace(",", " ,").words() {
    tokens.push(if word == "," { :comma } else { word_named(word) else panic("no word {word}") })
  }

  tokens
}

// Returns the sentences of a line such as "OPEN DOORS. SHUT GATES".
pub fn read_line(line: Str) -> List<Sentence> {
  sentences_of(line.words().map(written => Marked {
    word: word_named(written.trim_suffix(",").trim_suffix(".")) else panic("no word {written}"),
    mark: if written.ends_with(",") {
      :comma
    } else if written.ends_with(".") {
      :period
    } else {
      none
    },
  }))
}
