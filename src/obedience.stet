// What the servants are meant to do, stated apart from the code that does it. That code is proved
// against this, so nothing here may call it.
part of servants

// The whole reading of these sentences, from the top.
pub spec fn verdicts_on(sentences: [Sentence], fixtures: [Fixture]) -> List<Verdict> {
  last = sentences.last() else return []
  with_sentence(verdicts_on(sentences[..sentences.size - 1], fixtures), last, fixtures)
}

// Nonsense adds one row to the reading, and an order adds one for each of its clauses.
pub spec fn with_sentence(
  above: [Verdict],
  sentence: Sentence,
  fixtures: [Fixture],
) -> List<Verdict> {
  match sentence.reading {
    :nonsense(flaw) => above + [:ignored(sentence.tokens, flaw)]
    :order(order) => with_clauses(above, order, order.size, fixtures)
  }
}

// Adds the first `count` clauses of an order. Each is obeyed if the rows above it meet its
// condition.
spec fn with_clauses(
  verdicts: [Verdict],
  order: [Clause],
  count: Int,
  fixtures: [Fixture],
) -> List<Verdict> {
  if count < 1 or count > order.size { return verdicts }
  above = with_clauses(verdicts, order, count - 1, fixtures)
  clause = order[count - 1]
  passage = Passage { clause, is_first: count == 1, is_last: count == order.size }
  above + [if is_met(clause, above, fixtures) { :obeyed(passage) } else { :withheld(passage) }]
}

spec fn is_met(clause: Clause, above: [Verdict], fixtures: [Fixture]) -> Bool {
  proviso = clause.proviso else return true
  :depends(question) = proviso.condition else return false
  is_so = any fixture in fixtures {
    (question.color is none or question.color == fixture.thing.color)
      and is_doing(fixture, question.activity, above)
  }

  match question.sense {
    :affirmed => is_so
    :denied => not is_so
  }
}

// A bell rings while it's stood on. A guard watches unless he's dismissed, or his own post is
// taken.
spec fn is_doing(fixture: Fixture, activity: Activity, above: [Verdict]) -> Bool {
  match activity {
    :ring => fixture.thing.noun == :bells and fixture.is_occupied
    :watch => fixture.thing.noun == :guards
      and not fixture.is_occupied
      and not leave_cleared(above, fixture.thing)
  }
}

// Whether these rows of a reading leave such things out of the way. They are if some command that's
// obeyed sends them away, and no later one brings them back.
pub spec fn leave_cleared(verdicts: [Verdict], thing: Thing) -> Bool {
  last = verdicts.last() else return false
  was_cleared = leave_cleared(verdicts[..verdicts.size - 1], thing)
  :obeyed(passage) = last else return was_cleared
  is_cleared_after(passage.clause.commands, thing, was_cleared)
}

spec fn is_cleared_after(commands: [Command], thing: Thing, was_cleared: Bool) -> Bool {
  last = commands.last() else return was_cleared
  if is_about(last, thing) and sends_away(last.verb, thing.noun) { return true }
  if is_about(last, thing) and brings_back(last.verb, thing.noun) { return false }
  is_cleared_after(commands[..commands.size - 1], thing, was_cleared)
}

// A color describes the nouns of its own group, and no others.
spec fn is_about(command: Command, thing: Thing) -> Bool {
  any group in command.groups {
    group.nouns.has(thing.noun) and (group.color is none or group.color == thing.color)
  }
}

spec fn sends_away(verb: Verb, noun: Noun) -> Bool {
  match noun {
    :doors => verb is :open
    :gates => verb is :open | :raise
    :bridges => verb is :lower
    :guards | :hounds => verb is :dismiss
    :bells => false
  }
}

spec fn brings_back(verb: Verb, noun: Noun) -> Bool {
  match noun {
    :doors => verb is :shut
    :gates => verb is :shut | :lower
    :bridges => verb is :raise
    :guards | :hounds => verb is :summon
    :bells => false
  }
}

// These are only steps toward the claim of `have_cleared`.

proof fn last_ruling_wins(verdicts: [Verdict], thing: Thing) {
  claim (verdicts.filter_map(verdict => ruling(verdict, thing)).last() == true)
    == leave_cleared(verdicts, thing)

  if verdicts.last() is some(last) {
    earlier = verdicts[..verdicts.size - 1]
    last_ruling_wins(earlier, thing)
    if last is :obeyed(passage) {
      last_effect_wins(passage.clause.commands, thing, leave_cleared(earlier, thing))
    }
  }
}

proof fn last_effect_wins(commands: [Command], thing: Thing, was_cleared: Bool) {
  claim (commands.filter_map(command => effect(command, thing)).last() else was_cleared)
    == is_cleared_after(commands, thing, was_cleared)

  if commands.last() is some(last) {
    earlier = commands[..commands.size - 1]
    last_effect_wins(earlier, thing, was_cleared)
  }
}
