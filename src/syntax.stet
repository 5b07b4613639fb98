// Reads the words, keys and expressions that a script's statements are made of.
import scan { Scanner }
import ./expressions { Expression, KeyExpression, Operation, Operator }

const word_bytes = ascii_set_where(c => c is 'a'..='z' | 'A'..='Z' | '0'..='9' | '_')
const digits = ascii_set("0123456789")

const reserved_words: List<Text> = [
  "abort", "after", "and", "commit", "delete", "else", "exclusive", "for", "if", "in", "not", "or",
  "print", "read", "session", "to", "while", "write",
]

// These fit between and after the ranks of the operators.
const rank_of_not = 2
const rank_of_operand = 6

// The slot of each variable that a session has been given so far.
pub type Slots = Map<Text, Size>

pub fn new_scanner(text: Str) -> Scanner { scan.new(text, scan.Comments { line: "#" }) }

pub fn eat_keyword(edit input: Scanner, keyword: Str) -> Bool {
  input.eat_keyword(keyword, word_bytes)
}

pub fn expect_keyword(edit input: Scanner, keyword: Str) {
  if not eat_keyword(edit input, keyword) { fail input.error("expected `{keyword}`") }
}

// `wanted` says what the name is for, in case there is none.
pub fn parse_name(edit input: Scanner, wanted: Str) -> Text {
  _ = input.skip_to_token()
  start = input.offset()
  name = input.eat_while(word_bytes)
  if name.is_empty() or name[0].is_digit() { fail input.error_at(start, "expected {wanted}") }
  if reserved_words.has(name) {
    fail input.error_at(start, "expected {wanted}, but found `{name}`")
  }

  name
}

pub fn parse_number(edit input: Scanner) -> Int {
  _ = input.skip_to_token()
  start = input.offset()
  word = input.eat_while(word_bytes)
  if word.is_empty() or word.skip(0, digits) < word.size {
    fail input.error_at(start, "expected a number")
  }

  word.to_int() else fail input.error_at(start, "this number doesn't fit in 64 bits")
}

pub fn parse_key(edit input: Scanner, slots: Slots) -> KeyExpression {
  var key = KeyExpression { name: parse_name(edit input, "a key"), indexes: [] }
  while input.eat_token("[") {
    key.indexes.push(parse_expression(edit input, slots))
    input.expect_token("]")
  }

  key
}

pub fn parse_expression(edit input: Scanner, slots: Slots) -> Expression {
  parse_rank(edit input, slots, 0) catch TooDeep(_) {
    fail input.error("this is nested too deeply")
  }
}

// Reads an expression whose operators have at least this rank.
fn parse_rank(edit input: Scanner, slots: Slots, rank: Int) -> Expression {
  max_depth 2000  // This keeps the stack from overflowing. A pair of parentheses takes 7.

  if rank == rank_of_operand { return parse_operand(edit input, slots) }
  if rank == rank_of_not and eat_keyword(edit input, "not") {
    return :inverted(parse_rank(edit input, slots, rank))
  }

  first = parse_rank(edit input, slots, rank + 1)
  var rest = List<Operation>()
  while eat_operator(edit input, rank) is some(operator) {
    if rank == Operator.less.rank and not rest.is_empty() {
      fail input.error("join two comparisons with `and`")
    }

    rest.push(Operation { operator, operand: parse_rank(edit input, slots, rank + 1) })
  }

  if rest.is_empty() { first } else { :chain(first, rest) }
}

fn eat_operator(edit input: Scanner, rank: Int) -> Operator? {
  for operator in Operator.all {
    if operator.rank != rank { continue }
    is_word = operator.symbol[0].is_letter()
    if is_word and eat_keyword(edit input, operator.symbol) { return operator }
    if not is_word and input.eat_token(operator.symbol) { return operator }
  }

  none
}

fn parse_operand(edit input: Scanner, slots: Slots) -> Expression {
  if input.eat_token("-") {
    return :negative(parse_rank(edit input, slots, rank_of_operand))
  }

  if input.eat_token("(") {
    inner = parse_rank(edit input, slots, 0)
    input.expect_token(")")
    return inner
  }

  if input.skip_to_token() is some(byte) and byte.is_digit() {
    return :number(parse_number(edit input))
  }

  start = input.offset()
  name = parse_name(edit input, "a value")
  :variable(slots.get(name) else fail input.error_at(start, "no variable `{name}` is set above"))
}
