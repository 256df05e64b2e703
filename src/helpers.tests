import ./words { Token, word_named }

// Returns the tokens of a sentence such as "OPEN RED DOORS, AND GATES".
pub fn tokens_of(sentence: Str) -> List<Token> {
  var tokens = List<Token>()
  for word in sentence.replace(",", " ,").words() {
    tokens.push(if word == "," { :comma } else { word_named(word) else panic("no word {word}") })
  }

  tokens
}
