// Random scripts, and a plain interpreter that runs their transactions one after another. It has
// no locks or savepoints, and shares no code with the engine.
import random

const key_count = 5
const data_variables = 3  // v0 to v2 hold data, and v3 and v4 count the loops.
const variable_count = 5
const huge = Int.max_value() - 2

type Place = fixed(Int) | by_variable(Int)

type Statement =
  | load(variable: Int, Place, is_exclusive: Bool)
  | store(Place, variable: Int)
  | delete(Place)
  | set(variable: Int, value: Int)
  | mix(variable: Int, other: Int)
  | print(variable: Int)
  | repeat(variable: Int, count: Int, List<Statement>)
  | count_from(variable: Int, other: Int)
  | count_down(variable: Int)
  | while_positive(variable: Int, List<Statement>)
  | divide(variable: Int, other: Int)  // This divides by zero for one value in four.
  | store_huge(Place, variable: Int)   // This overflows as often, once it has its lock.
  | if_even(variable: Int, List<Statement>, List<Statement>)
  | each_key(variable: Int, bounds: (Place, Place)?, is_exclusive: Bool, List<Statement>)
  | keys_between(variable: Int, first: Int, last: Int, List<Statement>)  // the rest of that loop
  | commit
  | abort

// Which statements a script may have. A session that fails ends early, and leaves less to deadlock.
type Menu { can_fail: Bool, has_key_loops: Bool }

// `pending` has the next statement last.
type Session { pending: List<Statement>, variables: List<Int> = List.filled(variable_count, 0) }

pub type Model {
  pub readonly text: Text,
  pub readonly values: Map<Int, Int> = Map(),
  sessions: Map<Text, Session> = Map(),
}

pub type End = committed | aborted | overflowed | divided_by_zero

pub data Serial { end: End = :committed, printed: List<Text> = [], touches_keys: Bool = false }

pub fn generate(seed: Int, has_key_loops: Bool = false) -> Model {
  var rng = random.new(seed), model = Model { text: "" }
  menu = Menu { can_fail: rng.chance(0.5), has_key_loops }
  for number in 0..2 + rng.below(9) {
    body = random_block(edit rng, 0, menu)
    start = List.filled_by(variable_count, variable => Statement.set(variable, number + variable))
    model.text.add("session s{number} after {rng.below(3) * 10} {block_text(start + body)}\n")
    model.sessions["s{number}"] = Session { pending: (start + body).reversed() }
  }

  model
}

fn random_block(edit rng: random.Rng, depth: Int, menu: Menu) -> List<Statement> {
  var block = List<Statement>()
  for _ in 0..rng.below(if depth == 0 { 20 } else { 5 }) {
    (variable, source) = (rng.below(data_variables), rng.below(variable_count))
    place: Place = if rng.chance(0.6) { :fixed(rng.below(key_count)) } else { :by_variable(source) }
    if menu.can_fail and rng.chance(0.1) {
      block.push(
        if rng.chance(0.5) { :divide(variable, source) } else { :store_huge(place, source) }
      )
    }

    counter = data_variables + depth
    if menu.has_key_loops and rng.chance(0.15) { block.push(:delete(place)) }
    if menu.has_key_loops and depth < 2 and rng.chance(0.25) {
      other = Place.fixed(rng.below(key_count + 2) - 1)
      bounds: (Place, Place)? = match rng.below(3) {
        0 => (place, other)
        1 => (other, place)
        else => none
      }

      is_exclusive = rng.chance(0.3)
      block.push(:each_key(counter, bounds, is_exclusive, random_block(edit rng, depth + 1, menu)))
      continue
    }

    statement: Statement = match rng.below(if depth < 2 { 32 } else { 25 }) {
      0..=8 => :load(variable, place, rng.chance(0.2))
      9..=14 => :store(place, variable)
      15 => :delete(place)
      16..=19 => :mix(variable, source)
      20..=22 => :print(source)
      23 => :commit
      24 => if rng.chance(0.5) { :commit } else { :abort }
      25..=27 => :repeat(counter, 1 + rng.below(4), random_block(edit rng, depth + 1, menu))
      28..=29 => {
        // How often it loops depends on the data, so it can differ after a rewind.
        block.push(:count_from(counter, variable))
        :while_positive(counter, random_block(edit rng, depth + 1, menu) + [:count_down(counter)])
      }
      else => :if_even(
        variable,
        random_block(edit rng, depth + 1, menu),
        random_block(edit rng, depth + 1, menu),
      )
    }

    block.push(statement)
  }

  block
}

fn block_text(block: [Statement]) -> Text {
  lines = block.map(statement => match statement {
    :load(v, place, is_exclusive) => {
      "read v{v} = {place_text(place)}{if is_exclusive { " exclusive" } else { "" }}"
    }
    :store(place, v) => "write {place_text(place)} = v{v} + 1"
    :delete(place) => "delete {place_text(place)}"
    :set(v, value) => "v{v} = {value}"
    :mix(v, other) => "v{v} = (v{v} * 31 + v{other}) % 1009"
    :print(v) => "print v{v}"
    :repeat(v, count, body) => "for v{v} in 1 to {count} {block_text(body)}"
    :count_from(v, other) => "v{v} = v{other} % 4"
    :count_down(v) => "v{v} = v{v} - 1"
    :while_positive(v, body) => "while v{v} > 0 {block_text(body)}"
    :divide(v, other) => "v{v} = 1000 / (v{other} % 4)"
    :store_huge(place, v) => "write {place_text(place)} = ({huge} + v{v} % 4) - {huge}"
    :if_even(v, yes, no) => "if v{v} % 2 == 0 {block_text(yes)} else {block_text(no)}"
    :each_key(v, bounds, is_exclusive, body) => {
      range = if bounds is some((from, to)) {
        "in {place_index(from)} to {place_index(to)}"
      } else {
        ""
      }

      "for v{v} {range} of k {if is_exclusive { "exclusive" } else { "" }} {block_text(body)}"
    }
    :keys_between(_, _, _, _) => panic("this is never drawn")
    :commit => "commit"
    :abort => "abort"
  })

  "\{\n{lines.join("\n")}\n}"
}

fn place_text(place: Place) -> Text { "k[{place_index(place)}]" }

fn place_index(place: Place) -> Text {
  match place {
    :fixed(index) => "{index}"
    :by_variable(v) => "v{v} % {key_count}"
  }
}

fn index_of(place: Place, variables: [Int]) -> Int {
  match place {
    :fixed(index) => index
    :by_variable(v) => variables[v] % key_count
  }
}

pub fn Model.names(self) -> List<Text> { @sessions.keys() }

pub fn Model.is_done(self, name: Str) -> Bool { @sessions[name].pending.is_empty() }

// Runs a session's next transaction from its start to its end.
pub fn Model.run_transaction(edit self, name: Str) -> Serial {
  edit session = @sessions[name]
  var values = @values, serial = Serial {}
  while session.pending.pop() is some(statement) {
    if statement is :load(_, _, _) | :store(_, _) | :store_huge(_, _) | :delete(_) {
      serial.touches_keys = true
    }

    edit variables = session.variables
    match statement {
      :load(v, place, _) => variables[v] = values.get(index_of(place, variables)) else 0
      :store(place, v) => values[index_of(place, variables)] = variables[v] + 1
      :delete(place) => _ = values.swap_remove(index_of(place, variables))
      :set(v, value) => variables[v] = value
      :mix(v, other) => variables[v] = (variables[v] * 31 + variables[other]) % 1009
      :print(v) => serial.printed.push("{variables[v]}")
      :repeat(v, count, body) => for round in reverse 1..count + 1 {
        session.pending.append(body.reversed())
        session.pending.push(:set(v, round))
      }
      :count_from(v, other) => variables[v] = variables[other] % 4
      :count_down(v) => variables[v] -= 1
      :while_positive(v, body) => if variables[v] > 0 {
        session.pending.push(statement)
        session.pending.append(body.reversed())
      }
      :divide(v, other) => {
        if variables[other] % 4 == 0 { return session.stop(serial, :divided_by_zero) }
        variables[v] = 1000 / (variables[other] % 4)
      }
      :store_huge(place, v) => {
        if variables[v] % 4 == 3 { return session.stop(serial, :overflowed) }
        values[index_of(place, variables)] = variables[v] % 4
      }
      :if_even(v, yes, no) => {
        session.pending.append(if variables[v] % 2 == 0 { yes.reversed() } else { no.reversed() })
      }
      :each_key(v, bounds, _, body) => {
        (from, to) = bounds else (Place.fixed(Int.min_value()), Place.fixed(Int.max_value()))
        session.pending.push(
          :keys_between(v, index_of(from, variables), index_of(to, variables), body)
        )
      }
      :keys_between(v, first, last, body) => {
        if first <= last { serial.touches_keys = true }
        variables[v] = values.keys().filter(index => first <= index <= last).min() else continue
        session.pending.push(:keys_between(v, variables[v] + 1, last, body))
        session.pending.append(body.reversed())
      }
      :commit => break
      :abort => return Serial { ..serial, end: :aborted }
    }
  }

  @values = values
  serial
}

// A fault discards the open transaction, and the rest of the session.
fn Session.stop(edit self, serial: Serial, end: End) -> Serial {
  @pending.clear()
  Serial { ..serial, end }
}
