// Runs a session's code one step at a time. A step is one statement, or one test of an `if` or a
// loop.
import ./holds { hold_in }
import ./key_index { KeyIndex }
import ./keys { Key, Values }
import ./locks { Mode }
import ./script { Instruction, KeyLoop, Piece }
import ./spans { Span }
import ./transaction { Transaction, are_same }

pub type Step =
  | ran
  | needs_lock(Key, Mode)   // Nothing has changed. Try again once the lock is granted.
  | needs_span(Span, Mode)  // The same, for all that a loop's test would pass.
  | committed
  | aborted
  | reached_end

// `existing` has the keys that exist, counting every transaction's unfinished writes.
pub fn step(
  code: [Instruction],
  edit work: Transaction,
  committed: Values,
  edit existing: KeyIndex,
) -> Step {
  // A statement that has to wait has done nothing, so a savepoint is never in the middle of one.
  claim if fails or result is :needs_lock(_, _) | :needs_span(_, _) | :reached_end {
    identical(work, old work) and identical(existing, old existing)
  } else {
    work.steps == old work.steps + 1
  }

  // Only the engine changes locks and savepoints.
  claim every key: Key {
    (had, has) = (hold_in(old work.holds, key), hold_in(work.holds, key))
    has.key.mode == had.key.mode and has.span_mode == had.span_mode
  }

  claim are_same(work.savepoints, old work.savepoints)
  claim work.savepoint_limit == old work.savepoint_limit

  instruction = code.get(work.position) else return :reached_end
  var next = work.position + 1, outcome = Step.ran
  match instruction.action {
    :assign(slot, value) => work.set_variable(slot, value.value(work.variables))
    :load(slot, source, is_exclusive) => {
      key = source.key(work.variables)
      mode = lock_mode(is_exclusive)
      if not work.has_lock(key, mode) { return :needs_lock(key, mode) }
      work.set_variable(slot, work.read_key(key, committed))
    }
    :store(target, value) => {
      key = target.key(work.variables)
      if not work.has_lock(key, :exclusive) { return :needs_lock(key, :exclusive) }
      work.write_key(key, value.value(work.variables))
      existing.add(key)
    }
    :delete(target) => {
      key = target.key(work.variables)
      if not work.has_lock(key, :exclusive) { return :needs_lock(key, :exclusive) }
      work.write_key(key, none)
      existing.remove(key)
    }
    :print(pieces) => work.print(pieces.map(piece => shown(piece, work.variables)).join(" "))
    :branch(condition, otherwise) => if condition.value(work.variables) == 0 { next = otherwise }
    :enter_count(variable, first, last, exit) => {
      (from, to) = (first.value(work.variables), last.value(work.variables))
      work.set_variable(variable.slot, from)
      work.set_variable(variable.last_slot, to)
      if from > to { next = exit }
    }
    :repeat_count(variable, body) => {
      count = work.variables[variable.slot]
      if count < work.variables[variable.last_slot] {
        work.set_variable(variable.slot, count + 1)
        next = body
      }
    }
    :visit_key(key_loop, is_first_test) => {
      ahead = if is_first_test {
        whole_span(key_loop, work.variables)
      } else {
        rest_of_span(key_loop, work.variables)
      }

      match look(ahead, key_loop.is_exclusive, work, existing) {
        :lacks(span, mode) => return :needs_span(span, mode)
        :nothing => next = key_loop.exit
        :found(rest) => {
          if is_first_test { keep_span(key_loop, rest, edit work) }
          work.set_variable(key_loop.variable.slot, rest.first)
          next = key_loop.body
        }
      }
    }
    :commit => outcome = :committed
    :abort => outcome = :aborted
    :jump(_) => panic("no code begins with a jump, and the others are followed below")
  }

  // A jump isn't a step. One that goes backward leads to a loop's test, so this ends.
  while code.get(next)?.action is some(:jump(target)) { next = target }
  work.position = next
  work.count_step()
  outcome
}

fn lock_mode(is_exclusive: Bool) -> Mode {
  if is_exclusive { :exclusive } else { :shared }
}

// Works out a loop's bounds and indexes. It's none if the bounds leave nothing to visit.
fn whole_span(key_loop: KeyLoop, variables: [Int]) -> Span? {
  (first, last) = (key_loop.first.value(variables), key_loop.last.value(variables))
  family = key_loop.family.key(variables)
  if first > last { none } else { Span { family, first, last } }
}

// Puts the upper bound and the indexes in hidden variables, which a rewind restores like any
// others.
fn keep_span(key_loop: KeyLoop, span: Span, edit work: Transaction) {
  work.set_variable(key_loop.variable.last_slot, span.last)
  for at, slot in key_loop.index_slots { work.set_variable(slot, span.family.indexes[at]) }
}

// Returns what's left of that span after the key that was visited last.
fn rest_of_span(key_loop: KeyLoop, variables: [Int]) -> Span? {
  (visited, last) = (variables[key_loop.variable.slot], variables[key_loop.variable.last_slot])
  if visited >= last { return none }
  indexes = key_loop.index_slots.map(slot => variables[slot])
  Span { family: Key { name: key_loop.family.name, indexes }, first: visited + 1, last }
}

type Sighting =
  | found(rest: Span)  // from the key that was found to the loop's upper bound
  | nothing
  | lacks(Span, Mode)

// Looks for the first key that's ahead of a loop. Another transaction's unfinished write may
// mislead the search, but that key is then locked, so the answer isn't used.
fn look(take ahead: Span?, is_exclusive: Bool, work: Transaction, existing: KeyIndex) -> Sighting {
  // The harm to rule out is a loop that goes past an index where somebody else could still write.
  claim if result is not :lacks(_, _) and old ahead is some(span) {
    end = if result is :found(rest) { rest.first } else { span.last }
    every key: Key {
      if span.has(key) and spans.place_of(key) is some(at) and at.index <= end {
        hold_in(work.holds, key).mode().strength >= lock_mode(is_exclusive).strength
      }
    }
  }

  claim if result is :found(rest) {
    old ahead is some(span)
      and span.first <= rest.first <= span.last
      and (rest.family, rest.last) == (span.family, span.last)
  }

  var passed = ahead else return :nothing
  last = passed.last
  found = existing.find(passed, _ => true)
  passed.last = found else last
  mode = lock_mode(is_exclusive)
  if not work.holds.has_span(passed, mode) { return :lacks(passed, mode) }
  if found is some(first) { :found(Span { family: passed.family, first, last }) } else { :nothing }
}

fn shown(piece: Piece, variables: [Int]) -> Text {
  match piece {
    :text(text) => text
    :value(expression) => "{expression.value(variables)}"
  }
}
