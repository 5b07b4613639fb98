// Runs a session's code one step at a time. A step is one statement, or one test of an `if` or a
// loop.
import ./holds { hold_in }
import ./key_index { KeyIndex }
import ./keys { Key, Values }
import ./locks { Mode }
import ./script { Instruction, Piece, Sweep }
import ./spans { Span }
import ./transaction { Transaction, are_same }

pub type Step =
  | ran
  | needs_lock(Key, Mode)   // Nothing has changed. Try again once the lock is granted.
  | needs_span(Span, Mode)  // The same, for all that a loop's test would pass.
  | committed
  | aborted
  | reached_end

// `existing` has the keys that exist, counting every transaction's unfinished writes.
pub fn step(
  code: [Instruction],
  edit work: Transaction,
  committed: Values,
  edit existing: KeyIndex,
) -> Step {
  // A statement that has to wait has done nothing, so a savepoint is never in the middle of one.
  claim if fails or result is :needs_lock(_, _) | :needs_span(_, _) | :reached_end {
    identical(work, old work) and identical(existing, old existing)
  } else {
    work.steps == old work.steps + 1
  }

  // Only the engine changes locks and savepoints.
  claim every key: Key {
    (had, has) = (hold_in(old work.holds, key), hold_in(work.holds, key))
    has.key.mode == had.key.mode and has.span_mode == had.span_mode
  }

  claim are_same(work.savepoints, old work.savepoints)
  claim work.savepoint_limit == old work.savepoint_limit

  instruction = code.get(work.position) else return :reached_end
  var next = work.position + 1, outcome = Step.ran
  match instruction.action {
    :assign(slot, value) => work.set_variable(slot, value.value(work.variables))
    :load(slot, source, is_exclusive) => {
      key = source.key(work.variables)
      mode = lock_mode(is_exclusive)
      if not work.has_lock(key, mode) { return :needs_lock(key, mode) }
      work.set_variable(slot, work.read_key(key, committed))
    }
    :store(target, value) => {
      key = target.key(work.variables)
      if not work.has_lock(key, :exclusive) { return :needs_lock(key, :exclusive) }
      work.write_key(key, value.value(work.variables))
      existing.add(key)
    }
    :delete(target) => {
      key = target.key(work.variables)
      if not work.has_lock(key, :exclusive) { return :needs_lock(key, :exclusive) }
      work.write_key(key, none)
      existing.remove(key)
    }
    :print(pieces) => work.print(pieces.map(piece => shown(piece, work.variables)).join(" "))
    :branch(condition, otherwise) => if condition.value(work.variables) == 0 { next = otherwise }
    :enter_loop(counter, first, last, exit) => {
      (from, to) = (first.value(work.variables), last.value(work.variables))
      if counter.sweep is some(sweep) {
        family = sweep.family.key(work.variables)
        match look(sweep, family, from, to, work, existing) {
          :lacks(span, mode) => return :needs_span(span, mode)
          :found(index) => work.set_variable(counter.slot, index)
          :nothing => next = exit
        }

        for at, slot in sweep.index_slots { work.set_variable(slot, family.indexes[at]) }
      } else {
        work.set_variable(counter.slot, from)
        if from > to { next = exit }
      }

      work.set_variable(counter.last_slot, to)
    }
    :repeat_loop(counter, body) => {
      (visited, to) = (work.variables[counter.slot], work.variables[counter.last_slot])
      if visited < to and counter.sweep is some(sweep) {
        indexes = sweep.index_slots.map(slot => work.variables[slot])
        match look(
          sweep,
          Key { name: sweep.family.name, indexes },
          visited + 1,
          to,
          work,
          existing,
        ) {
          :lacks(span, mode) => return :needs_span(span, mode)
          :found(index) => {
            work.set_variable(counter.slot, index)
            next = body
          }
          :nothing => {}
        }
      } else if visited < to {
        work.set_variable(counter.slot, visited + 1)
        next = body
      }
    }
    :commit => outcome = :committed
    :abort => outcome = :aborted
    :jump(_) => panic("no code begins with a jump, and the others are followed below")
  }

  // A jump isn't a step. One that goes backward leads to a loop's test, so this ends.
  while code.get(next)?.action is some(:jump(target)) { next = target }
  work.position = next
  work.count_step()
  outcome
}

fn lock_mode(is_exclusive: Bool) -> Mode {
  if is_exclusive { :exclusive } else { :shared }
}

type Sighting = found(index: Int) | nothing | lacks(Span, Mode)

// Looks for a family's first key between two indexes. Another transaction's unfinished write may
// mislead the search, but that key is then locked, so the answer isn't used.
fn look(
  sweep: Sweep,
  family: Key,
  first: Int,
  last: Int,
  work: Transaction,
  existing: KeyIndex,
) -> Sighting {
  // The harm to rule out is a loop that goes past an index where somebody else could still write.
  claim if result is not :lacks(_, _) {
    end = if result is :found(index) { index } else { last }
    every key: Key {
      if spans.place_of(key) is some(at) and at.family == family and first <= at.index <= end {
        hold_in(work.holds, key).mode().strength >= lock_mode(sweep.is_exclusive).strength
      }
    }
  }

  claim if result is :found(index) { first <= index <= last }

  if first > last { return :nothing }
  var span = Span { family, first, last }
  found = existing.find(span, _ => true)
  span.last = found else last
  mode = lock_mode(sweep.is_exclusive)
  if not work.holds.has_swept(span, mode) { return :lacks(span, mode) }
  if found is some(index) { :found(index) } else { :nothing }
}

fn shown(piece: Piece, variables: [Int]) -> Text {
  match piece {
    :text(text) => text
    :value(expression) => "{expression.value(variables)}"
  }
}
