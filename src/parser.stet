// Reads the text of a model. README.md describes the language.
import big
import scan
import ./fraction { Fraction }
import ./model { Atom, Choice, Fact, Mistake, Model, Observation, Place, Query, Rule, Term }

const word_bytes = ascii_set_where(c => c is 'a'..='z' | 'A'..='Z' | '0'..='9' | '_')
const chance_bytes = ascii_set("0123456789./%")
const number_bytes = ascii_set("0123456789.")

const chance_needed = "each alternative of a choice needs a chance, as in 0.9::dry; 0.1::wet"

// Where in the text the name of a predicate or a constant is.
data Span { start: Size, end: Size }

fn Span.just_read(word: Str, input: scan.Scanner) -> Span {
  Span { start: input.offset() - word.size, end: input.offset() }
}

// Adds the statements in `text` to the model. `source` names the text in messages.
pub fn read_into(edit model: Model, source: Str, text: Str) {
  // The scanner only ends a line, and so a comment, at LF.
  plain = text.trim_prefix("\u{feff}").replace("\r\n", "\n").replace("\r", "\n")
  var input = scan.new(plain, scan.Comments { line: "#" })
  lines = scan.LineIndex.new(input.text)
  while input.skip_to_token() is not none {
    place = Place { source, line: lines.line_at(input.offset()) }
    var names = List<Span>()
    read_statement(edit input, edit names, edit model, place, lines) catch error {
      fail Mistake { place: Place { source, line: error.line }, message: error.message }
    }

    for Span { start, end } in names {
      name = plain[start..end]
      model.names[name] = if model.names.has(name) {
        :repeatedly
      } else {
        :once(Place { source, line: lines.line_at(start) })
      }
    }
  }
}

fn read_statement(
  edit input: scan.Scanner,
  edit names: List<Span>,
  edit model: Model,
  take place: Place,
  lines: scan.LineIndex,
) {
  if input.eat_keyword("query", word_bytes) {
    model.queries.push(Query { atom: read_atom(edit input, edit names), place })
  } else if input.eat_keyword("observe", word_bytes) {
    holds = not input.eat_keyword("not", word_bytes)
    model.observations.push(Observation { atom: read_atom(edit input, edit names), holds, place })
  } else if input.peek_byte() is some('0'..='9') {
    fact = read_uncertain_fact(edit input, edit names, place)
    if next_is(input, ";") {
      model.choices.push(read_choice(edit input, edit names, fact, lines))
    } else if next_is(input, ":-") {
      fail input.error("a rule can't have a chance: make an uncertain fact one of its conditions")
    } else {
      model.facts.push(fact)
    }
  } else {
    head = read_atom(edit input, edit names)
    if next_is(input, ":-") {
      model.rules.push(read_rule(edit input, edit names, head, place))
    } else if next_is(input, ";") {
      fail input.error(chance_needed)
    } else {
      model.facts.push(Fact { atom: head, chance: Fraction.of(1, 1), place })
    }
  }

  // The error is at the end of this statement, and not at the start of the next.
  if not next_is(input, ".") {
    fail input.error("expected \".\" at the end of the statement")
  }

  input.expect_token(".")
}

// Looks ahead, without passing over any blank lines or comments.
fn next_is(take input: scan.Scanner, token: Str) -> Bool { input.eat_token(token) }

fn read_uncertain_fact(
  edit input: scan.Scanner,
  edit names: List<Span>,
  take place: Place,
) -> Fact {
  chance = read_chance(edit input)
  Fact { atom: read_atom(edit input, edit names), chance, place }
}

fn read_choice(
  edit input: scan.Scanner,
  edit names: List<Span>,
  take first: Fact,
  lines: scan.LineIndex,
) -> Choice {
  var choice = Choice { place: first.place, alternatives: [first] }
  while next_is(input, ";") {
    input.expect_token(";")
    if input.skip_to_token() is not some('0'..='9') { fail input.error(chance_needed) }
    place = Place { source: choice.place.source, line: lines.line_at(input.offset()) }
    choice.alternatives.push(read_uncertain_fact(edit input, edit names, place))
  }

  if next_is(input, ":-") {
    fail input.error("a choice can't have \":-\": make its alternatives conditions of a rule")
  }

  choice
}

fn read_chance(edit input: scan.Scanner) -> Fraction {
  written = input.eat_while(chance_bytes)
  check_length(written, input)
  chance = fraction.parse(written)
  if chance is some(known) and input.eat_token("::") { return at_most_one(known, written, input) }
  fail input.error("expected a chance and \"::\", as in 0.02::, 1/50:: or 2%::")
}

fn check_length(chance: Str, input: scan.Scanner) {
  if chance.size > big.max_decimal_digits {
    fail input.error("a chance can have at most {big.max_decimal_digits} characters")
  }
}

fn at_most_one(take chance: Fraction, written: Str, input: scan.Scanner) -> Fraction {
  if chance.compare(Fraction.of(1, 1)) <= 0 { return chance }
  fail input.error("a chance can't be more than 1, but this one is {written}")
}

// Reads FACT=CHANCE. It can't have a comment, which could swallow a second setting.
pub fn read_setting(text: Str) -> (Atom, Fraction) {
  var input = scan.new(text), uncounted_names = List<Span>()
  atom = read_atom(edit input, edit uncounted_names)
  if not input.eat_token("=") {
    fail input.error("expected \"=\" and a chance after the fact")
  }

  // Spaces can come between a chance's parts, but "1 0%" mustn't read as 10%.
  var written = "{input.eat_word(number_bytes)}"
  if input.eat_token("/") { written.add("/{input.eat_word(number_bytes)}") }
  if input.eat_token("%") { written.add("%") }
  check_length(written, input)
  chance = fraction.parse(written)
  if chance is some(known) and input.skip_to_token() is none {
    return (atom, at_most_one(known, written, input))
  }

  fail input.error("expected just a chance after \"=\", as in 0.02, 1/50 or 2%")
}

fn read_rule(
  edit input: scan.Scanner,
  edit names: List<Span>,
  take head: Atom,
  take place: Place,
) -> Rule {
  input.expect_token(":-")
  var rule = Rule { head, place }
  loop {
    if input.eat_keyword("not", word_bytes) {
      rule.denied.push(read_atom(edit input, edit names))
    } else if is_at_comparison(input) {
      left = read_term(edit input, edit names)
      input.expect_token("!=")
      rule.distinct.push((left, read_term(edit input, edit names)))
    } else {
      rule.needed.push(read_atom(edit input, edit names))
    }

    if not next_is(input, ",") { return rule }
    input.expect_token(",")
  }
}

fn is_at_comparison(take input: scan.Scanner) -> Bool {
  _ = input.eat_word(word_bytes)
  input.eat_token("!=")
}

fn read_atom(edit input: scan.Scanner, edit names: List<Span>) -> Atom {
  name = input.eat_word(word_bytes)
  if name.get(0) is not some('a'..='z') {
    fail input.error("expected a name that starts with a small letter, as in open(gate1)")
  }

  if name is "not" | "query" | "observe" { fail input.error("\"{name}\" can't be used as a name") }

  // Other languages write an observation this way. As a mere fact, it would be ignored unnoticed.
  if name == "evidence" {
    fail input.error("write an observation as \"observe storm.\" or \"observe not storm.\"")
  }

  names.push(Span.just_read(name, input))
  var terms = List<Term>()
  if next_is(input, "(") {
    input.expect_token("(")
    terms.push(read_term(edit input, edit names))
    while input.eat_token(",") { terms.push(read_term(edit input, edit names)) }
    if not input.eat_token(")") { fail input.error("expected \",\" or \")\"") }
  }

  Atom { name, terms }
}

fn read_term(edit input: scan.Scanner, edit names: List<Span>) -> Term {
  word = input.eat_word(word_bytes)
  first = word.get(0) else fail input.error("expected a constant or a variable")
  if word == "_" { return :anything }
  if first is 'A'..='Z' | '_' { return :variable(word) }
  names.push(Span.just_read(word, input))
  :constant(word)
}
