fn is_true(name: Str) -> Condition { :fact(name, true) }
fn is_false(name: Str) -> Condition { :fact(name, false) }

fn refusal(text: Str) -> Text {
  _ = parse(text) catch e { return e.reason }
  "accepted"
}

test "all, any and at least count their parts" {
  parts: List<Condition> = [is_true("a"), is_true("sat-1/b.ok"), is_false("allowed")]
  expect parse("all(a, sat-1/b.ok, not allowed)") == :at_least(3, parts)
  expect parse(" any ( a,sat-1/b.ok,not allowed ) ") == :at_least(1, parts)
  expect parse("at least 2 of (a, sat-1/b.ok, not allowed)") == :at_least(2, parts)
}

test "a holding period covers the whole term before it" {
  expect parse("not a held for 1m30s") == :held(is_false("a"), 90s)
  expect parse("all(a, b held for 1s) held for 2s")
    == :held(:at_least(2, [is_true("a"), :held(is_true("b"), 1s)]), 2s)
  expect parse("(a held for 1s) held for 2s") == :held(:held(is_true("a"), 1s), 2s)
}

test "`not` moves down to the facts" {
  expect parse("not not a") == parse("a")
  expect parse("not all(a, not b)") == parse("any(not a, b)")
  expect parse("not any(a, b)") == parse("all(not a, not b)")
  expect parse("not at least 2 of (a, b, c, d)")
    == parse("at least 3 of (not a, not b, not c, not d)")
}

test "a mistake is explained, with its place" {
  expect refusal("") == "expected a fact's name, all, any, at least or not, at column 1"
  expect refusal("all()") == "expected a fact's name, all, any, at least or not, at column 5"
  expect refusal("a held 5s") == "expected `for`, at column 8"
  expect refusal("a held for {each("5", "-5s", "")}")
    == "expected a holding period, such as 90s or 1h30m, at column 12"
  expect refusal("at least two of (a, b)") == "expected a number, at column 10"
  expect refusal("at least {each(-1, 0, 3)} of (a, b)")
    == "expected a number from 1 to 2, the size of the list, at column 10"
  expect refusal("at least 2 of (a, b, not not a)")
    == "`at least` can't count the same condition twice, at column 10"
  expect refusal("not {each("(a held for 1s)", "any(b, a held for 1s)")}")
    == "a holding period can't be negated, so put `not` inside it, at column 1"
}

test "nothing is left unread" {
  expect parse(
    each("a b", "a and b", "all(a, b", "all(a) b", "a held for 1m 30s", "a)", "é")
  ) fails _
}

test "a condition's size and depth are limited" {
  expect refusal("any(a{", a".repeat(1998)})") == "accepted"
  expect refusal("any(a{", a".repeat(1999)})").starts_with("the condition has more than 2000 terms")
  expect refusal("{"all(".repeat(63)}a{")".repeat(63)}") == "accepted"
  expect refusal(each("(", "not ", "all(").repeat(1000)) == "the condition is nested too deeply"
}

table Token | text: Str {
  a         | "a"
  b         | "b"
  all_of    | "all("
  any_of    | "any("
  two_of    | "at least 2 of ("
  negation  | "not"
  open      | "("
  close     | ")"
  comma     | ","
  hold      | "held for 1s"
}

test "no text crashes the parser" (tokens: List<Token>, rest: Text) {
  _ = refusal(tokens.map(token => token.text).join(" ") + rest)
}
