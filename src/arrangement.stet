// What an arrangement of blots says, stated apart from the code that reads the floor.
part of game

// The words and commas of each sentence, when the blots are in these places.
spec fn written_on_floor(lines: [List<Printed>], blots: [Blot]) -> List<List<Token>> {
  lines.flat_map(line => cut_at_periods(line.map(printed => as_marked(printed, blots))))
}

spec fn as_marked(printed: Printed, blots: [Blot]) -> Marked {
  word = printed.word
  at = printed.gap_after else return Marked { word, mark: none }
  if blots.has(Blot { at, mark: :comma }) { return Marked { word, mark: :comma } }
  if blots.has(Blot { at, mark: :period }) { return Marked { word, mark: :period } }
  Marked { word, mark: none }
}

// The same marks in the same gaps have one reading, whichever blots they hatched from, wherever the
// others lie, and however they all got there.
pub proof fn arrangement_has_one_reading(one: Game, other: Game) {
  require one.room.lines == other.room.lines
  require every line in one.room.lines {
    every printed in line {
      if printed.gap_after is some(gap) { one.mark_at(gap) == other.mark_at(gap) }
    }
  }

  claim one.sentences().size == other.sentences().size
  claim every i, sentence in one.sentences() { read_alike(sentence, other.sentences()[i]) }

  prove every line in one.room.lines {
    line.map(printed => as_marked(printed, one.now.blots))
      == line.map(printed => as_marked(printed, other.now.blots))
  }

  prove written_on_floor(one.room.lines, one.now.blots)
    == written_on_floor(one.room.lines, other.now.blots)
}

spec fn read_alike(one: Sentence, other: Sentence) -> Bool {
  one.tokens == other.tokens and match one.reading {
    :order(_) => other.reading == one.reading
    :nonsense(_) => other.reading is :nonsense(_)
  }
}
