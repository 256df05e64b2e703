// Writes a reading with its groupings bracketed. A color reaches across its ( ), and a condition
// across its [ ].
import ./grammar { Clause, Command, Condition, Group }
import ./sentences { Passage }
import ./words { Color }

// A stretch of a reading. It has a color if it's a group that the color describes.
pub data Phrase { text: Text, color: Color? = none }

pub fn Phrase.word_count(self) -> Size {
  @text.words().filter(part => part.bytes.any(byte => byte.is_letter())).size
}

// Returns one clause of an order, with whatever joins it to its neighbors or ends the sentence.
pub fn bracket_passage(passage: Passage) -> List<Phrase> {
  opening = if passage.is_first { "[" } else { "AND [" }
  closing = if passage.is_last { "]." } else { "]," }
  [Phrase { text: opening }] + clause_phrases(passage.clause) + [Phrase { text: closing }]
}

fn clause_phrases(clause: Clause) -> List<Phrase> {
  commands =
    clause.commands.map(command => command_phrases(command)).join([Phrase { text: " AND " }])
  proviso = clause.proviso else return commands
  condition = condition_text(proviso.condition)
  gap = if proviso.has_comma { ", " } else { " " }
  if proviso.comes_first {
    [Phrase { text: condition + gap }] + commands
  } else {
    commands + [Phrase { text: gap + condition }]
  }
}

fn command_phrases(command: Command) -> List<Phrase> {
  var phrases: List<Phrase> = [Phrase { text: "{command.verb.text} " }]
  for at, group in command.groups {
    if at > 0 { phrases.push(Phrase { text: ", AND " }) }
    phrases.push(group_phrase(group))
  }

  phrases
}

fn group_phrase(group: Group) -> Phrase {
  nouns = group.nouns.map(noun => noun.text).join(" AND ")
  Phrase { text: "({described(group.color, nouns)})", color: group.color }
}

fn condition_text(condition: Condition) -> Text {
  :depends(question) = condition else return "NEVER"
  doers = described(question.color, question.activity.doer.text)
  "{question.sense.text} {doers} {question.activity.text}"
}

fn described(color: Color?, nouns: Str) -> Text {
  if color is some(named) { "{named.text} {nouns}" } else { nouns }
}
