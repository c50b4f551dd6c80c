// Reads a condition:
//
//     condition = term ["held" "for" DURATION]
//     term      = NAME | "not" term | "(" condition ")"
//               | "all" list | "any" list | "at" "least" NUMBER "of" list
//     list      = "(" condition {"," condition} ")"
import scan { Scanner }
import time
import ./conditions { Condition }
import ./facts { name_bytes }
import ./protocol { Refusal }

// A report or an expiry visits only the terms that it's about. But a change to a watch copies all
// of them, and listing the facts in the way may visit them all. Other clients wait meanwhile.
const max_terms = 2000

type Parser { input: Scanner, terms: Size = 0 }

pub fn parse(text: Str) -> Condition fails Refusal {
  var parser = Parser { input: scan.new(text) }
  parser.whole_condition() catch e {
    fail match e {
      scan.ParseError(problem) => Refusal {
        reason: "{problem.message}, at column {problem.column}",
      }
      TooDeep(_) => Refusal { reason: "the condition is nested too deeply" }
    }
  }
}

fn Parser.whole_condition(edit self) -> Condition {
  condition = @condition()
  @input.expect_end()
  condition
}

fn Parser.condition(edit self) -> Condition {
  term = @term()
  if not @input.eat_keyword("held", name_bytes) { return term }
  @expect_keyword("for")
  start = @next_offset()
  if time.parse_duration(@input.eat_word(name_bytes)) is some(period) and period >= 0s {
    return :held(term, period)
  }

  fail @input.error_at(start, "expected a holding period, such as 90s or 1h30m")
}

fn Parser.term(edit self) -> Condition {
  max_depth 64

  start = @next_offset()
  @terms += 1
  if @terms > max_terms {
    fail @input.error("the condition has more than {max_terms} terms")
  }

  if @input.eat_token("(") {
    inner = @condition()
    @input.expect_token(")")
    return inner
  }

  match @input.eat_word(name_bytes) {
    "not" => @term().negated()
      else fail @input.error_at(start, "a holding period can't be negated, so put `not` inside it")
    "all" => {
      parts = @list()
      :at_least(parts.size, parts)
    }
    "any" => :at_least(1, @list())
    "at" => @at_least()
    name if facts.is_name(name) => :fact(name, true)
    else => fail @input.error_at(start, "expected a fact's name, all, any, at least or not")
  }
}

// Reads what follows `at`.
fn Parser.at_least(edit self) -> Condition {
  @expect_keyword("least")
  start = @next_offset()
  number =
    @input.eat_word(name_bytes).to_int() else fail @input.error_at(start, "expected a number")
  @expect_keyword("of")
  parts = @list()
  if not (1 <= number <= parts.size) {
    fail @input.error_at(start, "expected a number from 1 to {parts.size}, the size of the list")
  }

  // A pasted line would let one team count as two.
  if Set.of(parts).size < parts.size {
    fail @input.error_at(start, "`at least` can't count the same condition twice")
  }

  :at_least(number, parts)
}

fn Parser.list(edit self) -> List<Condition> {
  @input.expect_token("(")
  var parts: List<Condition> = [@condition()]
  while @input.eat_token(",") { parts.push(@condition()) }
  @input.expect_token(")")
  parts
}

fn Parser.expect_keyword(edit self, word: Str) {
  if not @input.eat_keyword(word, name_bytes) { fail @input.error("expected `{word}`") }
}

// Where the next token begins.
fn Parser.next_offset(edit self) -> Size {
  _ = @input.skip_to_token()
  @input.offset()
}
