// The grammar, stated as the tokens that each reading is written with. The reader is proved
// against this.
part of grammar

pub spec fn spell_order(clauses: [Clause]) -> [Token] {
  if clauses.is_empty() { return [] }
  if clauses.size == 1 { return spell_clause(clauses[0]) }
  spell_clause(clauses[0]) + [:comma, :and_word] + spell_order(clauses[1..])
}

spec fn spell_clause(clause: Clause) -> [Token] {
  commands = spell_commands(clause.commands)
  proviso = clause.proviso else return commands
  condition = spell_condition(proviso.condition)
  comma: [Token] = if proviso.has_comma { [:comma] } else { [] }
  if proviso.comes_first { condition + comma + commands } else { commands + comma + condition }
}

spec fn spell_condition(condition: Condition) -> [Token] {
  :depends(question) = condition else return [:never_word]
  [Token.sense(question.sense)]
    + spell_color(question.color)
    + [:noun(question.activity.doer), :activity(question.activity)]
}

spec fn spell_commands(commands: [Command]) -> [Token] {
  if commands.is_empty() { return [] }
  first = [Token.verb(commands[0].verb)] + spell_groups(commands[0].groups)
  if commands.size == 1 { first } else { first + [:and_word] + spell_commands(commands[1..]) }
}

spec fn spell_groups(groups: [Group]) -> [Token] {
  if groups.is_empty() { return [] }
  first = spell_color(groups[0].color) + spell_nouns(groups[0].nouns)
  if groups.size == 1 { first } else { first + [:comma, :and_word] + spell_groups(groups[1..]) }
}

spec fn spell_color(color: Color?) -> [Token] {
  if color is some(named) { [:color(named)] } else { [] }
}

spec fn spell_nouns(nouns: [Noun]) -> [Token] {
  if nouns.is_empty() { return [] }
  first = [Token.noun(nouns[0])]
  if nouns.size == 1 { first } else { first + [:and_word] + spell_nouns(nouns[1..]) }
}

// What may follow each part of a sentence. These are only steps toward the claims of `read_order`.

spec fn ends_clause(rest: [Token]) -> Bool {
  rest.is_empty() or rest is [:comma, :and_word, :verb(_) | :sense(_) | :never_word, ..]
}

spec fn ends_commands(rest: [Token]) -> Bool {
  ends_groups(rest) and rest is not [:and_word, :verb(_), ..]
}

spec fn ends_groups(rest: [Token]) -> Bool {
  ends_nouns(rest) and rest is not [:comma, :and_word, :color(_) | :noun(_), ..]
}

spec fn ends_nouns(rest: [Token]) -> Bool { rest is not [:and_word, :noun(_), ..] }
