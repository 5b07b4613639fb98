// Random sessions whose loops, reads and assignments all share a few variables. Each `for` loop
// prints its bounds, its variable in each round, and its end.
import random
import ./engine { Engine, Settings }
import ./keys { Values }
import ./script

const variables: List<Text> = ["a", "b", "c", "d"]

type Loop { variable: Text, line: Int }

type Draft {
  rng: random.Rng,
  may_reuse: Bool,  // whether a loop's body may set its variable
  lines: List<Text> = [],
  loops: List<Loop> = [],  // that are open
  first_mistake: Text? = none,
}

fn draw(seed: Int) -> Draft {
  var draft = Draft { rng: random.new(seed), may_reuse: seed % 2 == 0 }
  for number in 0..1 + draft.rng.below(8) {
    draft.lines.push("session s{number} \{ a = 0; b = 1; c = 2; d = 3")
    for _ in 0..3 { draft.add_statement(0) }
    draft.lines.push("}")
  }

  draft
}

fn Draft.add_statement(edit self, depth: Int) {
  (one, other) = (variables[@rng.below(variables.size)], variables[@rng.below(variables.size)])
  match @rng.below(if depth < 3 { 14 } else { 8 }) {
    0..=1 => _ = @add_setting("", "= ({one} + {other} + 1) % 7")
    2..=3 => _ = @add_setting("read ", "= k[{one} % 3]")
    4..=6 => @lines.push("write k[{one} % 3] = {other}")
    7 => @lines.push(if @rng.chance(0.5) { "commit" } else { "abort" })
    8 => {
      @lines.push("if {one} % 2 \{")
      @finish_block(depth)
      @lines.push("else \{")
      @finish_block(depth)
    }
    9 => {
      @lines.push("w{depth} = {one} % 3; while w{depth} \{ w{depth} = w{depth} - 1")
      @finish_block(depth)
    }
    else => {
      (first, last) = ("{one} % 3", "{other} % 5")
      @lines.push("print \"from\", {first}, {last}")
      variable = @add_setting("for ", "in {first} to {last} \{")
      @loops.push(Loop { variable, line: @lines.size })
      @lines.push("print \"round\", {variable}")
      @finish_block(depth)
      @loops.pop()
      @lines.push("print \"end\"")
    }
  }
}

fn Draft.finish_block(edit self, depth: Int) {
  for _ in 0..@rng.below(4) { @add_statement(depth + 1) }
  @lines.push("}")
}

// Adds a line that sets some variable, and returns which.
fn Draft.add_setting(edit self, before: Str, after: Str) -> Text {
  choices = variables.filter(name => @may_reuse or @loops.all(open => open.variable != name))
  name = choices[@rng.below(choices.size)]
  @lines.push("{before}{name} {after}")
  if @first_mistake is none and @loops.first_where(open => open.variable == name) is some(open) {
    place = "{@lines.size}:{before.size + 1}"
    @first_mistake = "{place}: `{name}` is the variable of the loop on line {open.line}"
  }

  name
}

test "a script is refused just where a loop's body first sets its variable" {
  var refused = 0
  for seed in 0..1000 {
    draft = draw(seed)
    expect script.mistake(draft.lines.join("\n")) == draft.first_mistake
    refused += Int(draft.first_mistake is not none)
  }

  expect refused > 200
}

// The values that a loop still has to run its body for.
type Rounds { next: Int, last: Int }

// Checks a line that a session printed against its open loops.
fn follow(edit loops: List<Rounds>, line: Str) {
  numbers = line.words().filter_map(word => word.to_int())
  if line.starts_with("from") {
    loops.push(Rounds { next: numbers[0], last: numbers[1] })
    return
  }

  edit rounds = loops[loops.size - 1]
  if line.starts_with("round") {
    expect numbers[0] == rounds.next and rounds.next <= rounds.last
    rounds.next += 1
  } else {
    expect rounds.next > rounds.last
    loops.pop()
  }
}

// This goes by whatever the parser accepts. What was printed by work that's rewound isn't shown.
test "every loop runs its body once for each value, in order, through commits and rewinds" {
  var deadlocks = 0
  for seed in 0..1000 {
    programs = script.parse(draw(seed).lines.join("\n")) catch _ { continue }
    var sessions =
      Engine.new(programs, Settings { savepoint_limit: [0, 1, 16][seed % 3], seed }, Values())
    var values = Values(), loops = Map<Text, List<Rounds>>()
    while not sessions.is_finished() {
      expect sessions.totals.steps < 100_000
      for event in sessions.rehearse_turn(edit values) {
        :ended(ending) = event else continue
        edit open = loops.get_or_insert(ending.session, [])
        for line in ending.printed { follow(edit open, line) }
      }
    }

    expect loops.all((_, open) => open.is_empty())
    deadlocks += sessions.totals.deadlocks
  }

  expect deadlocks > 100
}
