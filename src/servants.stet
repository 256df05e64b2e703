// What the castle's servants make of their orders. They read from the top, and obey to the letter.
part obedience

import ./grammar { Clause, Command, Condition, Flaw, Group, Question }
import ./sentences { Passage, Sentence, passages_of }
import ./words { Activity, Color, Noun, Token, Verb }

// All that an order can tell about a door, a guard or the like.
pub data Thing { noun: Noun, color: Color }

// One thing in the room. It's occupied while the apprentice or a blot stands in its place.
pub data Fixture { thing: Thing, is_occupied: Bool }

// One row of the reading. A clause is withheld while its condition isn't met.
pub type Verdict = obeyed(Passage) | withheld(Passage) | ignored(List<Token>, Flaw)

// The servants' state is the reading itself, so what's shown can't differ from what's done.
pub type Servants { pub readonly verdicts: List<Verdict> = [] }

pub fn Servants.new() -> Servants { Servants {} }

// Reads the next sentence. Its conditions see the room as the earlier clauses have left it.
pub fn Servants.hear(edit self, sentence: Sentence, fixtures: [Fixture]) {
  claim @verdicts == with_sentence(old @verdicts, sentence, fixtures)

  // Nonsense is marked as such, and moves nothing.
  claim if sentence.reading is :nonsense(flaw) {
    @verdicts == old @verdicts + [:ignored(sentence.tokens, flaw)]
      and every thing: Thing { @have_cleared(thing) == (old self).have_cleared(thing) }
  }

  match sentence.reading {
    :nonsense(flaw) => @verdicts.push(:ignored(sentence.tokens, flaw))
    :order(order) => for at, passage in passages_of(order) {
      invariant @verdicts == with_clauses(old @verdicts, order, at, fixtures)

      is_due = @is_due(passage.clause, fixtures)
      @verdicts.push(if is_due { :obeyed(passage) } else { :withheld(passage) })
    }
  }
}

// Returns whether such things have been ordered out of the way. The last order about them wins, and
// with none they bar the way.
pub fn Servants.have_cleared(self, thing: Thing) -> Bool {
  claim result == leave_cleared(@verdicts, thing)

  proof last_ruling_wins(@verdicts, thing)
  @verdicts.filter_map(verdict => ruling(verdict, thing)).last() == true
}

fn ruling(verdict: Verdict, thing: Thing) -> Bool? {
  :obeyed(passage) = verdict else return none
  passage.clause.commands.filter_map(command => effect(command, thing)).last()
}

fn effect(command: Command, thing: Thing) -> Bool? {
  if not command.groups.any(group => includes(group, thing)) { return none }
  clears(command.verb, thing.noun)
}

fn includes(group: Group, thing: Thing) -> Bool {
  group.nouns.has(thing.noun) and describes(group.color, thing)
}

fn describes(color: Color?, thing: Thing) -> Bool { color is none or color == thing.color }

// Whether doing this to a thing clears the way or bars it. It's none if that can't be done. Gates
// are portcullises, so raising one opens it.
pub table clears(verb: Verb, noun: Noun) -> Bool? {
  :open    | :doors or :gates   => true
  :shut    | :doors or :gates   => false
  :lower   | :bridges           => true
  :raise   | :bridges           => false
  :lower   | :gates             => false
  :raise   | :gates             => true
  :dismiss | :guards or :hounds => true
  :summon  | :guards or :hounds => false
  _        | _                  => none
}

// Returns whether the apprentice or a blot could be in this thing's place. The servants never shut
// anyone in a door, so whatever is occupied stays out of the way.
pub fn Servants.let_pass(self, fixture: Fixture) -> Bool {
  fixture.is_occupied or fixture.thing.noun == :bells or @have_cleared(fixture.thing)
}

fn Servants.is_due(self, clause: Clause, fixtures: [Fixture]) -> Bool {
  claim result == is_met(clause, @verdicts, fixtures)

  proviso = clause.proviso else return true
  match proviso.condition {
    :at_no_time => false
    :depends(question) => @is_going_on(question, fixtures) == (question.sense == :affirmed)
  }
}

// One bell is enough for "BELLS RING", and one guard for "GUARDS WATCH".
fn Servants.is_going_on(self, question: Question, fixtures: [Fixture]) -> Bool {
  // A room may have hundreds of guards, so the orders are looked through once for each color.
  Color.all.any(color => {
    thing = Thing { noun: question.activity.doer, color }
    describes(question.color, thing) and match question.activity {
      :ring => fixtures.has(Fixture { thing, is_occupied: true })
      :watch => fixtures.has(Fixture { thing, is_occupied: false }) and not @have_cleared(thing)
    }
  })
}
