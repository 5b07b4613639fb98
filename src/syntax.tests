const slots: Slots = Map.of_pairs([("x", 0), ("order", 1)])
const variables = [7, -2]

// Returns the expression's value, or what's wrong with it.
fn outcome(text: Str) -> Text {
  var input = new_scanner(text)
  expression = parse_expression(edit input, slots) catch e { return "{e.column}: {e.message}" }
  expect input.skip_to_token() is none
  "{expression.value(variables)}" catch fault { "{fault.message}" }
}

test "operators have their usual ranks, and work from left to right" {
  expect outcome("1 + 2 * 3") == "7"
  expect outcome("(1 + 2) * 3") == "9"
  expect outcome("10 - 3 - 2") == "5"
  expect outcome("x - -order # a comment") == "5"
  expect outcome("x / order") == "-3"
  expect outcome("-x % 4") == "-3"
  expect outcome("1 or 0 and 0") == "1"
  expect outcome("not x == 6 and order") == "1"
  expect outcome("0 or order") == "1"
}

test "comparisons give 1 or 0" {
  for (symbol, answers) in [
    ("==", "010"),
    ("!=", "101"),
    ("<", "001"),
    ("<=", "011"),
    (">", "100"),
    (">=", "110"),
  ] {
    expect [6, 7, 8].map(right => outcome("x {symbol} {right}")).join("") == answers
  }
}

test "`and` and `or` skip their right side if the left decides" {
  expect outcome("0 and 1 / 0") == "0"
  expect outcome("x or 1 / 0") == "1"
}

test "arithmetic faults and never wraps" {
  lowest = "(-9223372036854775807 - 1)"
  for text in [
    "9223372036854775807 + 1",
    "{lowest} - 1",
    "-{lowest}",
    "{lowest} * 2",
    "{lowest} / -1",
  ] {
    expect outcome(text) == "a number doesn't fit in 64 bits"
  }

  expect outcome("{lowest} % -1") == "0"
  expect outcome(each("1 / 0", "1 % 0")) == "division by zero"
}

test "a mistake is reported where it is" {
  expect outcome("1 + y") == "5: no variable `y` is set above"
  expect outcome("1 +") == "4: expected a value"
  expect outcome("1 + commit") == "5: expected a value, but found `commit`"
  expect outcome("12ab") == "1: expected a number"
  expect outcome("9223372036854775808") == "1: this number doesn't fit in 64 bits"
  expect outcome("1 < x < 3") == "8: join two comparisons with `and`"
  expect outcome(each("(", "-", "not ").repeat(100_000)).ends_with("this is nested too deeply")
}

test "a long sum isn't a deep one" { expect outcome("0" + " + 1".repeat(100_000)) == "100000" }

test "a key's indexes are expressions" {
  var input = new_scanner("seat[x + 1][order]")
  expect "{parse_key(edit input, slots).key(variables)}" == "seat[8][-2]"
}
