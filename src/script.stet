// Compiles a script into a flat list of instructions for each session. A session's place in its
// loops is then just a position and its variables, which a savepoint can restore.
import scan { Scanner }
import ./expressions { Expression, KeyExpression }
import ./key_index { Shapes }
import ./syntax { Slots, eat_keyword, expect_keyword, parse_name }

// One session's code. It joins the run once the others have taken `delay` steps.
pub data Program { name: Text, delay: Int, code: List<Instruction>, variable_count: Size }

pub data Instruction { line: Int, action: Action }

pub type Action =
  | assign(slot: Size, value: Expression)
  | load(slot: Size, key: KeyExpression, is_exclusive: Bool)
  | store(key: KeyExpression, value: Expression)
  | delete(key: KeyExpression)
  | print(pieces: List<Piece>)
  | branch(condition: Expression, otherwise: Size)
  | jump(target: Size)
  // A `for` loop has one test before its body and another after it.
  | enter_count(variable: LoopVariable, first: Expression, last: Expression, exit: Size)
  | repeat_count(variable: LoopVariable, body: Size)
  | visit_key(key_loop: Frozen<KeyLoop>, is_first_test: Bool)
  | commit
  | abort

// The slots of a `for` loop's variable, and of a hidden one that holds its last value.
pub data LoopVariable { slot: Size, last_slot: Size }

// A `for` loop with `of`, which visits just the keys that exist. Its family's indexes are worked
// out once, and kept in hidden slots. A test goes to `body` if it finds a key, and otherwise to
// `exit`.
pub data KeyLoop {
  variable: LoopVariable,
  first: Expression,
  last: Expression,
  family: KeyExpression,
  index_slots: List<Size>,
  is_exclusive: Bool,
  body: Size,
  exit: Size,
}

pub type Piece = text(Text) | value(Expression)

// The slot of the script's variable that an action sets.
spec fn variable_set_by(action: Action) -> Size? {
  match action {
    :assign(slot, _) | :load(slot, _, _) => slot
    :enter_count(variable, _, _, _) | :repeat_count(variable, _) => variable.slot
    :visit_key(key_loop, _) => key_loop.variable.slot
    :store(_, _) | :delete(_) | :print(_) | :branch(_, _) | :jump(_) | :commit | :abort => none
  }
}

// If an action is the test that ends a `for` loop, this is where that loop's body begins.
spec fn body_ended_by(action: Action) -> Size? {
  match action {
    :repeat_count(_, body) => body
    :visit_key(key_loop, false) => key_loop.body
    else => none
  }
}

// Whether nothing in the body of any `for` loop sets that loop's variable.
spec fn keeps_loop_variables(code: [Instruction]) -> Bool {
  every end in 0..code.size {
    if body_ended_by(code[end].action) is some(body) {
      every at in body..end {
        variable_set_by(code[at].action) != variable_set_by(code[end].action)
      }
    }
  }
}

pub fn parse(source: Str) -> List<Program> {
  claim if succeeds {
    every program in result { keeps_loop_variables(program.code) }
  }

  // The scanner only ends a comment, or counts a line, at LF.
  text = source.replace("\r\n", "\n").replace("\r", "\n")
  var input = syntax.new_scanner(text), programs = List<Program>(), names = Set<Text>()
  lines = scan.LineIndex.new(text)
  while input.skip_to_token() is not none {
    start = input.offset()
    expect_keyword(edit input, "session")
    name = parse_name(edit input, "the session's name")
    if names.has(name) {
      fail input.error_at(start, "there's already a session `{name}`")
    }

    names.add(name)

    delay = if eat_keyword(edit input, "after") { syntax.parse_number(edit input) } else { 0 }
    var compiler = Compiler { lines }
    compiler.block(edit input) catch TooDeep(_) { fail input.error("this is nested too deeply") }
    programs.push(Program { name, delay, code: compiler.code, variable_count: compiler.slots.size })
  }

  programs
}

pub fn key_loop_shapes(programs: [Program]) -> Shapes {
  var shapes = Shapes()
  for program in programs {
    for instruction in program.code {
      :visit_key(key_loop, true) = instruction.action else continue
      shapes.get_or_insert(key_loop.family.name, Set()).add(key_loop.index_slots.size + 1)
    }
  }

  shapes
}

type Compiler {
  lines: read scan.LineIndex,
  code: List<Instruction> = [],
  slots: Slots = Map(),
  open_loops: Map<Size, Int> = Map(),  // the line of each one's `for`, by its variable's slot
}

// Whether an action leaves the variables of the open loops alone.
spec fn Compiler.allows(self, action: Action) -> Bool {
  if variable_set_by(action) is some(slot) { not @open_loops.has(slot) }
}

// Whether only whole statements have been added, and none sets the variable of a loop around it.
spec fn Compiler.has_extended(self, before: Compiler) -> Bool {
  @open_loops == before.open_loops
    and before.code.size <= @code.size
    and (every at in 0..before.code.size { @code[at] == before.code[at] })
    and every end in before.code.size..@code.size {
      before.allows(@code[end].action)
        and if body_ended_by(@code[end].action) is some(body) {
          body >= before.code.size and every at in body..end {
            variable_set_by(@code[at].action) != variable_set_by(@code[end].action)
          }
        }
    }
}

// A variable that a statement sets, and where its name is in the script.
type Target { name: Text, offset: Size }

fn parse_target(edit input: Scanner, wanted: Str) -> Target {
  _ = input.skip_to_token()
  offset = input.offset()
  Target { name: parse_name(edit input, wanted), offset }
}

fn Compiler.block(edit self, edit input: Scanner) {
  max_depth 500  // This keeps the stack from overflowing.
  claim if succeeds { @has_extended(old self) }

  input.expect_token("\{")
  while not input.eat_token("}") {
    if input.is_at_end() { fail input.error("expected `}`") }
    line = @next_line(edit input)
    if eat_keyword(edit input, "if") {
      @if_statement(edit input)
    } else if eat_keyword(edit input, "while") {
      @while_loop(edit input, line)
    } else if eat_keyword(edit input, "for") {
      @for_loop(edit input, line)
    } else if not input.eat_token(";") {
      action = @simple_statement(edit input)
      @emit(line, action)
    }
  }
}

fn Compiler.simple_statement(edit self, edit input: Scanner) -> Action {
  if eat_keyword(edit input, "commit") { return :commit }
  if eat_keyword(edit input, "abort") { return :abort }
  if eat_keyword(edit input, "delete") { return :delete(syntax.parse_key(edit input, @slots)) }
  if eat_keyword(edit input, "print") {
    var pieces: List<Piece> = [@piece(edit input)]
    while input.eat_token(",") { pieces.push(@piece(edit input)) }
    return :print(pieces)
  }

  if eat_keyword(edit input, "write") {
    key = syntax.parse_key(edit input, @slots)
    input.expect_token("=")
    return :store(key, @expression(edit input))
  }

  if eat_keyword(edit input, "read") {
    target = parse_target(edit input, "a variable")
    input.expect_token("=")
    key = syntax.parse_key(edit input, @slots)
    return :load(@slot_to_set(input, target), key, eat_keyword(edit input, "exclusive"))
  }

  target = parse_target(edit input, "a statement")
  input.expect_token("=")
  value = @expression(edit input)  // This comes first, so that a new variable can't be used in it.
  :assign(@slot_to_set(input, target), value)
}

fn Compiler.piece(self, edit input: Scanner) -> Piece {
  if not input.eat_token("\"") { return :value(@expression(edit input)) }
  text = input.eat_chars_while(c => c != '"' and not c.is_unsafe_to_print())
  if not input.eat("\"") { fail input.error("expected a closing quote") }
  :text(text)
}

// Compiles what follows an `if`, with all of its `else` parts.
fn Compiler.if_statement(edit self, edit input: Scanner) {
  claim if succeeds { @has_extended(old self) }

  var exits = List<Size>()
  loop {
    invariant @has_extended(old self) and every exit in exits { exit >= old @code.size }

    line = @next_line(edit input)
    condition = @expression(edit input)
    branch = @reserve(line)
    @block(edit input)
    has_else = eat_keyword(edit input, "else")
    if has_else { exits.push(@reserve(line)) }
    @code[branch].action = :branch(condition, @code.size)
    if not has_else { break }
    if not eat_keyword(edit input, "if") {
      @block(edit input)
      break
    }
  }

  for exit in exits {
    invariant @has_extended(old self)

    @code[exit].action = :jump(@code.size)
  }
}

fn Compiler.while_loop(edit self, edit input: Scanner, line: Int) {
  claim if succeeds { @has_extended(old self) }

  condition = @expression(edit input)
  top = @reserve(line)
  @block(edit input)
  @emit(line, :jump(top))
  @code[top].action = :branch(condition, @code.size)
}

fn Compiler.for_loop(edit self, edit input: Scanner, line: Int) {
  claim if succeeds { @has_extended(old self) }

  target = parse_target(edit input, "a variable")
  (first, last, has_keys) = @loop_bounds(edit input)
  top = @reserve(line)
  if not has_keys {
    variable = @loop_body(edit input, target, top, line)
    @emit(line, :repeat_count(variable, top + 1))
    @code[top].action = :enter_count(variable, first, last, @code.size)
    return
  }

  family = syntax.parse_key(edit input, @slots)
  index_slots = List.filled_by(family.indexes.size, at => @slot("index {at} of loop {top}"))
  is_exclusive = eat_keyword(edit input, "exclusive")
  variable = @loop_body(edit input, target, top, line)
  (body, exit) = (top + 1, @code.size + 1)
  key_loop =
    Frozen.of(KeyLoop { variable, first, last, family, index_slots, is_exclusive, body, exit })
  @emit(line, :visit_key(key_loop, false))
  @code[top].action = :visit_key(key_loop, true)
}

// Returns a loop's bounds, and whether it has an `of`, with which they may be left out.
fn Compiler.loop_bounds(self, edit input: Scanner) -> (Expression, Expression, Bool) {
  if eat_keyword(edit input, "of") {
    return (:number(Int.min_value()), :number(Int.max_value()), true)
  }

  expect_keyword(edit input, "in")
  first = @expression(edit input)
  expect_keyword(edit input, "to")
  last = @expression(edit input)
  (first, last, eat_keyword(edit input, "of"))
}

// Compiles the body of the `for` loop that begins at `top`, and returns that loop's variable.
fn Compiler.loop_body(
  edit self,
  edit input: Scanner,
  target: Target,
  top: Size,
  line: Int,
) -> LoopVariable {
  claim if succeeds {
    @has_extended(old self)
      and not @open_loops.has(result.slot)
      and every at in old @code.size..@code.size {
        variable_set_by(@code[at].action) != result.slot
      }
  }

  variable = LoopVariable {
    slot: @slot_to_set(input, target),
    last_slot: @slot("end of loop {top}"),
  }

  @open_loops[variable.slot] = line
  @block(edit input)
  @open_loops.swap_remove(variable.slot)
  variable
}

fn Compiler.expression(self, edit input: Scanner) -> Expression {
  syntax.parse_expression(edit input, @slots)
}

fn Compiler.next_line(self, edit input: Scanner) -> Int {
  _ = input.skip_to_token()
  @lines.line_at(input.offset())
}

fn Compiler.slot(edit self, name: Str) -> Size { @slots.get_or_insert(name, @slots.size) }

// A loop counts in its variable, so a body that set it would skip rounds, or repeat them for ever.
fn Compiler.slot_to_set(edit self, input: Scanner, target: Target) -> Size {
  slot = @slot(target.name)
  if @open_loops.get(slot) is some(line) {
    fail input.error_at(target.offset, "`{target.name}` is the variable of the loop on line {line}")
  }

  slot
}

fn Compiler.emit(edit self, line: Int, take action: Action) {
  @code.push(Instruction { line, action })
}

// Holds a place for an instruction whose target isn't known yet, and returns its position.
fn Compiler.reserve(edit self, line: Int) -> Size {
  position = @code.size
  @emit(line, :jump(position))
  position
}
