// The grammar of one sentence, and the reader that finds what a sentence says.
//
//     order     = clause { ", AND" clause }
//     clause    = commands | condition [","] commands | commands [","] condition
//     commands  = command { "AND" command }
//     command   = VERB group { ", AND" group }
//     group     = [COLOR] NOUN { "AND" NOUN }
//     condition = "NEVER" | ("IF" | "UNLESS") [COLOR] ("BELLS RING" | "GUARDS WATCH")
//
// A color describes its whole group, and a condition governs its whole clause.
part spelling

import ./words { Activity, Color, Noun, Sense, Token, Verb }

pub type Nouns = List<Noun> where it.size > 0
pub type Groups = List<Group> where it.size > 0
pub type Commands = List<Command> where it.size > 0
pub type Order = List<Clause> where it.size > 0

pub data Group { color: Color?, nouns: Nouns }
pub data Command { verb: Verb, groups: Groups }
pub data Clause { commands: Commands, proviso: Proviso? }

// A clause's condition, and how it was written. Only the condition affects the meaning.
pub data Proviso { condition: Condition, comes_first: Bool, has_comma: Bool }

pub type Condition = at_no_time | depends(Question)
pub data Question { sense: Sense, color: Color?, activity: Activity }

// Why a sentence is nonsense.
pub table Flaw  | reason: Str {
  no_verb       | "no verb to start it"
  unfinished    | "it breaks off"
  stray_comma   | "a stray comma"
  missing_comma | "AND needs a comma"
  run_on        | "orders run together"
  out_of_place  | "a word out of place"
}

// Returns the one reading of a sentence, or fails with the reason that it has none.
pub fn read_order(tokens: [Token]) -> Order {
  // The reading is written with exactly these tokens.
  claim if succeeds { spell_order(result) == tokens }

  // Any order that's written with these tokens is the result. So there's no second reading, and a
  // sentence that has a reading is never called nonsense.
  claim every other: Order {
    if spell_order(other) == tokens { succeeds and result == other }
  }

  (order, rest) = read_clauses(tokens)
  match rest {
    [] => order
    [:and_word] => fail Flaw.unfinished
    [:comma, ..] | [:and_word, :comma, ..] => fail Flaw.stray_comma
    [:and_word, ..] => fail Flaw.missing_comma
    else => fail Flaw.run_on
  }
}

// Each reader below takes its part from the front of the tokens, and returns it with the rest. Its
// claims are those of `read_order`, for that part.

fn read_clauses(tokens: [Token]) -> (Order, [Token]) {
  claim if succeeds { tokens == spell_order(result.0) + result.1 }
  claim every other: Order {
    if spell_order(other) == tokens { succeeds and result.0 == other }
  }

  (clause, rest) = read_clause(tokens)
  if rest is not [:comma, :and_word, ..] { return ([clause], rest) }
  (others, after) = read_clauses(rest[2..])
  ([clause] + others, after)
}

fn read_clause(tokens: [Token]) -> (Clause, [Token]) {
  claim if succeeds { tokens == spell_clause(result.0) + result.1 }
  claim every other: Clause {
    if spell_clause(other).is_prefix_of(tokens)
        and ends_clause(tokens[spell_clause(other).size..]) {
      succeeds and result.0 == other
    }
  }

  if starts_condition(tokens) {
    (condition, rest) = read_condition(tokens)
    has_comma = rest is [:comma, ..]
    (commands, after) = read_commands(if has_comma { rest[1..] } else { rest })
    return (
      Clause { commands, proviso: Proviso { condition, comes_first: true, has_comma } },
      after,
    )
  }

  (commands, rest) = read_commands(tokens)
  has_comma = rest is [:comma, ..]
  past_comma = if has_comma { rest[1..] } else { rest }
  if not starts_condition(past_comma) { return (Clause { commands, proviso: none }, rest) }
  (condition, after) = read_condition(past_comma)
  (Clause { commands, proviso: Proviso { condition, comes_first: false, has_comma } }, after)
}

fn starts_condition(tokens: [Token]) -> Bool { tokens is [:never_word | :sense(_), ..] }

fn read_condition(tokens: [Token]) -> (Condition, [Token]) {
  claim if succeeds { tokens == spell_condition(result.0) + result.1 }
  claim every other: Condition {
    if spell_condition(other).is_prefix_of(tokens) { succeeds and result.0 == other }
  }

  [:sense(sense), ..] = tokens else {
    if tokens is [:never_word, ..] { return (:at_no_time, tokens[1..]) }
    fail flaw_at(tokens)
  }

  (color, rest) = read_color(tokens[1..])
  [:noun(noun), ..] = rest else fail flaw_at(rest)
  [_, :activity(activity), ..] = rest else fail flaw_at(rest[1..])
  if activity.doer != noun { fail Flaw.out_of_place }
  (:depends(Question { sense, color, activity }), rest[2..])
}

fn read_commands(tokens: [Token]) -> (Commands, [Token]) {
  claim if succeeds { tokens == spell_commands(result.0) + result.1 }
  claim every other: Commands {
    if spell_commands(other).is_prefix_of(tokens)
        and ends_commands(tokens[spell_commands(other).size..]) {
      succeeds and result.0 == other
    }
  }

  [:verb(verb), ..] = tokens else fail flaw_at(tokens, otherwise: :no_verb)
  (groups, rest) = read_groups(tokens[1..])
  command = Command { verb, groups }
  if rest is not [:and_word, :verb(_), ..] { return ([command], rest) }
  (others, after) = read_commands(rest[1..])
  ([command] + others, after)
}

fn read_groups(tokens: [Token]) -> (Groups, [Token]) {
  claim if succeeds { tokens == spell_groups(result.0) + result.1 }
  claim every other: Groups {
    if spell_groups(other).is_prefix_of(tokens)
        and ends_groups(tokens[spell_groups(other).size..]) {
      succeeds and result.0 == other
    }
  }

  (color, past_color) = read_color(tokens)
  (nouns, rest) = read_nouns(past_color)
  group = Group { color, nouns }
  if rest is not [:comma, :and_word, :color(_) | :noun(_), ..] { return ([group], rest) }
  (others, after) = read_groups(rest[2..])
  ([group] + others, after)
}

fn read_color(tokens: [Token]) -> (Color?, [Token]) {
  if tokens is [:color(color), ..] { (color, tokens[1..]) } else { (none, tokens) }
}

fn read_nouns(tokens: [Token]) -> (Nouns, [Token]) {
  claim if succeeds { tokens == spell_nouns(result.0) + result.1 }
  claim every other: Nouns {
    if spell_nouns(other).is_prefix_of(tokens) and ends_nouns(tokens[spell_nouns(other).size..]) {
      succeeds and result.0 == other
    }
  }

  [:noun(noun), ..] = tokens else fail flaw_at(tokens)
  rest = tokens[1..]
  if rest is not [:and_word, :noun(_), ..] { return ([noun], rest) }
  (others, after) = read_nouns(rest[1..])
  ([noun] + others, after)
}

// Says what's wrong when the word that has to come next isn't at the front of `rest`.
fn flaw_at(rest: [Token], otherwise: Flaw = :out_of_place) -> Flaw {
  match rest {
    [] => :unfinished
    [:comma, ..] => :stray_comma
    else => otherwise
  }
}
