// Runs a session's code one step at a time. A step is one statement, or one test of an `if` or a
// loop.
import ./holds { hold_in }
import ./keys { Key, Values }
import ./locks { Mode }
import ./script { Instruction, Piece }
import ./transaction { Transaction, are_same }

pub type Step =
  | ran
  | needs_lock(Key, Mode)  // Nothing has changed. Try again once the lock is granted.
  | committed
  | aborted
  | reached_end

pub fn step(code: [Instruction], edit work: Transaction, committed: Values) -> Step {
  // A statement that has to wait has done nothing, so a savepoint is never in the middle of one.
  claim if fails or result is :needs_lock(_, _) | :reached_end {
    identical(work, old work)
  } else {
    work.steps == old work.steps + 1
  }

  // Only the engine changes locks and savepoints.
  claim every key: Key {
    (had, has) = (hold_in(old work.holds, key), hold_in(work.holds, key))
    has.key_mode == had.key_mode and has.span_mode == had.span_mode
  }

  claim are_same(work.savepoints, old work.savepoints)
  claim work.savepoint_limit == old work.savepoint_limit

  instruction = code.get(work.position) else return :reached_end
  var next = work.position + 1, outcome = Step.ran
  match instruction.action {
    :assign(slot, value) => work.variables[slot] = value.value(work.variables)
    :load(slot, source, is_exclusive) => {
      key = source.key(work.variables)
      mode: Mode = if is_exclusive { :exclusive } else { :shared }
      if not work.has_lock(key, mode) { return :needs_lock(key, mode) }
      work.variables[slot] = work.read_key(key, committed)
    }
    :store(target, value) => {
      key = target.key(work.variables)
      if not work.has_lock(key, :exclusive) { return :needs_lock(key, :exclusive) }
      work.write_key(key, value.value(work.variables))
    }
    :delete(target) => {
      key = target.key(work.variables)
      if not work.has_lock(key, :exclusive) { return :needs_lock(key, :exclusive) }
      work.write_key(key, none)
    }
    :print(pieces) => work.print(pieces.map(piece => shown(piece, work.variables)).join(" "))
    :branch(condition, otherwise) => if condition.value(work.variables) == 0 { next = otherwise }
    :enter_loop(counter, first, last, exit) => {
      (from, to) = (first.value(work.variables), last.value(work.variables))
      work.variables[counter.slot] = from
      work.variables[counter.last_slot] = to
      if from > to { next = exit }
    }
    :repeat_loop(counter, body) => {
      if work.variables[counter.slot] < work.variables[counter.last_slot] {
        work.variables[counter.slot] += 1
        next = body
      }
    }
    :commit => outcome = :committed
    :abort => outcome = :aborted
    :jump(_) => panic("no code begins with a jump, and the others are followed below")
  }

  // A jump isn't a step. One that goes backward leads to a loop's test, so this ends.
  while code.get(next)?.action is some(:jump(target)) { next = target }
  work.position = next
  work.count_step()
  outcome
}

fn shown(piece: Piece, variables: [Int]) -> Text {
  match piece {
    :text(text) => text
    :value(expression) => "{expression.value(variables)}"
  }
}
