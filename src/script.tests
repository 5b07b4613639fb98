const every_statement = `
  session a after 5 {  # a comment
    for i in 1 to 2 { read x = k[i] exclusive; write k[i] = x }
    while x { delete k }
    if x { commit } else if i { abort } else { print "x is", x }
  }
  session b {}
  `

pub fn mistake(text: Str) -> Text? {
  _ = parse(text) catch e { return "{e.line}:{e.column}: {e.message}" }
  none
}

fn target(action: Action) -> Size? {
  match action {
    :branch(_, to) | :jump(to) | :enter_count(_, _, _, to) | :repeat_count(_, to) => to
    :visit_key(key_loop, is_first_test) => if is_first_test { key_loop.exit } else { key_loop.body }
    else => none
  }
}

test "blocks become jumps" {
  [a, b] = parse(every_statement) else panic("expected two sessions")
  expect (a.name, a.delay, a.variable_count) == ("a", 5, 3)
  expect a.code.map(step => step.line) == [2, 2, 2, 2, 3, 3, 3, 4, 4, 4, 4, 4, 4, 4]
  expect a.code.filter_map(step => target(step.action)) == [4, 1, 7, 4, 10, 14, 13, 14]
  expect b == Program { name: "b", delay: 0, code: [], variable_count: 0 }
}

test "a mistake is reported where it is" {
  expect mistake("") is none
  expect mistake("x = 1") == "1:1: expected `session`"
  expect mistake("session a \{}\nsession a \{}") == "2:1: there's already a session `a`"
  expect mistake("session a \{\n  x = 1\n") == "3:1: expected `}`"
  expect mistake("session a \{ x = x + 1 }") == "1:17: no variable `x` is set above"
  expect mistake("session a \{ x = 1 } session b \{ print x }")
    == "1:39: no variable `x` is set above"
  expect mistake("session a \{ print \"a\n\" }") == "1:21: expected a closing quote"
  expect mistake("session a \{ for i in 1..3 \{} }") == "1:23: expected `to`"
  expect mistake("session a \{ else \{} }") == "1:13: expected a statement, but found `else`"
  expect mistake("session a \{" + "if 1 \{".repeat(100_000)) is some(message)
    and message.ends_with("this is nested too deeply")
}

test "a loop's body can't set its variable" {
  for (body, column) in [
    ("print i; i = i + 3", 41),
    ("for i in 1 to 5 \{} print i", 36),
    ("for i in 1 to 2 \{}", 36),
    ("read i = k[i]", 37),
  ] {
    expect mistake("session a \{ for i in 1 to 3 \{  {body} } }")
      == "1:{column}: `i` is the variable of the loop on line 1"
  }

  expect mistake("session a \{\nfor\ni in 1 to 3 \{ read  # a comment\n i = k } }")
    == "4:2: `i` is the variable of the loop on line 2"
}

test "a loop's variable can name a key, and a missing comma doesn't set it" {
  expect mistake("session a \{ for i in 1 to 3 \{ write i = i; read x = i; delete i } }") is none
  expect mistake("session a \{ for i in 1 to 3 \{ print 1 i } }") == "1:41: expected `=`"
}

test "a damaged script is refused, or has only targets inside its code" (at: u16, byte: Ascii?) {
  var text = copy every_statement.bytes
  index = Int(at) % text.size
  if byte is some(new_byte) { text[index] = new_byte } else { text.truncate(index) }
  programs = parse(text.utf8_lossy()) catch _ { return }
  for program in programs {
    expect program.code.filter_map(step => target(step.action)).all(to => to <= program.code.size)
  }
}

test "a loop over keys needs a key, and both bounds or neither" {
  expect mistake("session a \{ for n of \{} }") == "1:22: expected a key"
  expect mistake("session a \{ for n in 1 of k \{} }") == "1:24: expected `to`"
  expect mistake("session a \{ for n in 1 to 2 exclusive \{} }") == "1:29: expected `\{`"
  expect mistake("session a \{ for n of k[n] \{} }") == "1:24: no variable `n` is set above"
  expect mistake("session a \{ for n in 1 to 2 \{ for n of k \{} } }")
    == "1:35: `n` is the variable of the loop on line 1"
}

table LineEnd | text: Str {
  lf          | "\n"
  cr_lf       | "\r\n"
  cr          | "\r"
}

// The code has each statement's line, and a mistake has its line and column.
fn compiled(text: Str) -> (List<Program>, Text?) {
  (parse(text) catch _ { [] }, mistake(text))
}

// The script is cut into lines after drawn words, and may lack a word, which is mostly a mistake.
test "a script compiles the same whatever its line ends and comments are" (
  breaks: List<(LineEnd, Bool)?>,
  missing: u8,
) {
  var plain = "", mixed = ""
  for at, word in every_statement.replace("# a comment", "").replace("x is", "x").words().list() {
    if at == missing { continue }
    plain.add("{word} ")
    mixed.add("{word} ")
    some(some((line_end, has_comment))) = breaks.get(at % (breaks.size + 1)) else continue
    plain.add("\n")
    mixed.add("{if has_comment { "# commit" } else { "" }}{line_end.text}")
  }

  expect compiled(mixed) == compiled(plain)
}

test "each kind of line end counts once, and ends a quote" {
  end = each(LineEnd.all).text
  expect mistake("{end}{end}#{end}{end} x") == "5:2: expected `session`"
  expect mistake("session a \{{end}print \"a{end}\" }") == "2:9: expected a closing quote"
}
