// How the marks in a line's gaps cut it into sentences.
import ./grammar { Clause, Flaw, Order }
import ./words { Token }

pub type Mark = comma | period

// A word of a line, and the mark that's in the gap after it.
pub data Marked { word: Token, mark: Mark? }

pub type Reading = order(Order) | nonsense(Flaw)

pub type Sentence { pub readonly tokens: List<Token>, pub readonly reading: Reading }
  // A sentence has the one reading that the grammar gives it, and is nonsense only if there's none.
  claim if @reading is :order(order) { grammar.spell_order(order) == @tokens }
  claim every order: Order {
    if grammar.spell_order(order) == @tokens { @reading is :order(found) and found == order }
  }

pub fn Sentence.new(tokens: [Token]) -> Sentence {
  claim result.tokens == tokens

  order = grammar.read_order(tokens) catch flaw {
    return Sentence { tokens, reading: :nonsense(flaw) }
  }

  Sentence { tokens, reading: :order(order) }
}

// A period ends a sentence, and so does the end of the line.
pub fn sentences_of(line: [Marked]) -> List<Sentence> {
  // Every word and comma is read once, in its place.
  claim result.flat_map(sentence => sentence.tokens) == line.flat_map(each => tokens_at(each))

  // The line is cut at every period, and nowhere else.
  claim result.map(sentence => sentence.tokens) == cut_at_periods(line)

  var sentences = List<Sentence>(), tokens = List<Token>()
  spec var start = 0
  for at, marked in line {
    invariant sentences.flat_map(sentence => sentence.tokens) + tokens
      == line[..at].flat_map(each => tokens_at(each))
    invariant 0 <= start <= at and every i in start..at { line[i].mark != :period }
    invariant tokens == line[start..at].flat_map(each => tokens_at(each))
    invariant tokens.is_empty() == (start == at)
    invariant sentences.map(sentence => sentence.tokens) + cut_at_periods(line[start..])
      == cut_at_periods(line)

    tokens.push(marked.word)
    if marked.mark == :comma { tokens.push(:comma) }
    if marked.mark == :period {
      sentences.push(Sentence(tokens))
      tokens.clear()
      spec start = at + 1
    }
  }

  if not tokens.is_empty() { sentences.push(Sentence(tokens)) }
  sentences
}

// A clause, and where it stands in its sentence.
pub data Passage { clause: Clause, is_first: Bool, is_last: Bool }

pub fn passages_of(order: Order) -> List<Passage> {
  List.filled_by(order.size, at => Passage {
    clause: order[at],
    is_first: at == 0,
    is_last: at == order.size - 1,
  })
}

// The words and commas of each sentence in a line.
pub spec fn cut_at_periods(line: [Marked]) -> List<List<Token>> {
  if line.is_empty() { return [] }
  last = line.find_where(marked => marked.mark == :period) else line.size - 1
  [line[..last + 1].flat_map(each => tokens_at(each))] + cut_at_periods(line[last + 1..])
}

pub spec fn tokens_at(marked: Marked) -> [Token] {
  if marked.mark == :comma { [marked.word, :comma] } else { [marked.word] }
}
