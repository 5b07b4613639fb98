import random

type Index = Int where 0 <= it <= 3
type Limit = Int where 0 <= it <= 4

type Move =
  | read_key(Index)
  | write_key(Index, Int?)
  | lock_span(Index, Index, is_exclusive: Bool)
  | print
  | give_up(Index, is_exclusive: Bool)

fn item(index: Int) -> Key { Key { name: "item", indexes: [index] } }

fn Transaction.lock(edit self, key: Key, mode: Mode) {
  if not @has_lock(key, mode) { @acquire(key, mode) }
}

fn Transaction.finish_step(edit self) {
  @position += 2
  @set_variable(@steps % @variables.size, @variables[0] - 1)
  @count_step()
}

fn items(first: Int, last: Int) -> Span { Span { family: Key { name: "item" }, first, last } }

fn Transaction.is_in_state_of(self, other: Transaction) -> Bool {
  (@position, @variables, @steps, @holds.keys, @printed)
      == (other.position, other.variables, other.steps, other.holds.keys, other.printed)
    and @holds.spans.entries() == other.holds.spans.entries()
}

// Locks and writes item[0], item[1] and so on, one in each step.
fn write_items(count: Int, limit: Size) -> Transaction {
  var work = Transaction.new(0, [0], limit)
  for index in 0..count {
    work.lock(item(index), :exclusive)
    work.write_key(item(index), index)
    work.finish_step()
  }

  work
}

test "a rewind matches a whole copy made at that step" (moves: List<Move>, limit: Limit) {
  var work = Transaction.new(3, [0, 5, 9], limit)
  var copies: List<Transaction> = [work]  // one for each number of steps
  for move in moves {
    match move {
      :read_key(index) => work.lock(item(index), :shared)
      :write_key(index, value) => {
        work.lock(item(index), :exclusive)
        work.write_key(item(index), value)
      }
      :lock_span(from, to, is_exclusive) => {
        span = items(min(from, to), max(from, to))
        mode: Mode = if is_exclusive { :exclusive } else { :shared }
        is_gain = [0, 1, 2, 3].any(
          index => span.first <= index <= span.last and not work.has_lock(item(index), mode)
        )
        had_savepoint = work.savepoints.last()?.steps == work.steps
        expect work.acquire_span(span, mode) == is_gain and work.holds.has_span(span, mode)
        expect (work.savepoints.last()?.steps == work.steps)
          == (had_savepoint or (is_gain and limit > 0))
      }
      :print => work.print("line {work.steps}")
      :give_up(index, is_exclusive) => {
        wanted: Mode = if is_exclusive { :exclusive } else { :shared }
        blocking: Mode = if is_exclusive { :shared } else { :exclusive }
        latest = work.savepoints.find_last_where(point => {
          not copies[point.steps].has_lock(item(index), blocking)
        })

        target = work.latest_savepoint_freeing(item(index), wanted)
        expect target == latest

        (before, steps) = (copy work.holds, work.savepoints[target].steps)
        changed = work.rewind(target)
        expect work.is_in_state_of(copies[steps])
        expect before.keys.all(
          (key, hold) => changed.keys.has(key) or work.holds.keys.get(key) == hold
        )
        for key in [item(0), item(1), item(2), item(3)] {
          expect work.hold(key).span_mode == (changed.spans.get(key) else before.get(key).span_mode)
        }

        copies.truncate(steps + 1)
        continue
      }
    }

    work.finish_step()
    copies.push(work)
    expect work.savepoints.size <= limit + 1
  }
}

test "giving way to a reader undoes the upgrade, and keeps the shared lock" {
  var work = write_items(1, 4)
  work.lock(item(7), :shared)
  work.finish_step()
  work.lock(item(7), :exclusive)
  work.write_key(item(7), 70)
  work.write_key(item(0), 99)
  work.finish_step()

  expect work.latest_savepoint_freeing(item(7), :exclusive) == 1
  _ = work.rewind(work.latest_savepoint_freeing(item(7), :shared))
  expect work.holds.keys == Map.of_pairs([
    (item(0), KeyHold { mode: :exclusive, write: :written(0) }),
    (item(7), KeyHold { mode: :shared }),
  ])
}

test "the spans of one step share a savepoint, and a rewind keeps those before it" {
  var work = write_items(1, 4)
  _ = work.acquire_span(items(Int.min_value(), 50), :shared)
  work.finish_step()
  _ = work.acquire_span(items(40, 60), :exclusive)
  _ = work.acquire_span(items(40, Int.max_value()), :exclusive)
  expect work.savepoints.map(point => point.steps) == [0, 1, 2]

  _ = work.rewind(work.latest_savepoint_freeing(item(99), :shared))
  expect work.holds.spans.entries() == [(items(Int.min_value(), 50), Mode.shared)]
  expect work.hold(item(0)).mode() is :exclusive
}

test "the savepoints stay spread over a long transaction" {
  (count, limit) = (each(10, 100, 1000), each(2, 5, 16))
  work = write_items(count, limit)
  expect work.savepoints.size == min(limit + 1, count)
  for index in 0..count {
    kept = work.savepoints[work.latest_savepoint_freeing(item(index), :shared)].steps
    expect 0 <= index - kept <= 2 * count / limit
  }

  expect work.savepoints.last()?.steps == count - 1
}

fn Transaction.overshoot(self, index: Int, locked_at: Int) -> Int {
  locked_at - @savepoints[@latest_savepoint_freeing(item(index), :shared)].steps
}

test "savepoints stay near locks that come in bursts, through rewinds" {
  (seed, limit) = (each(0..10), each(3, 5, 16))
  var rng = random.new(seed), work = Transaction.new(0, [0], limit)
  var lock_steps = List<Int>(), furthest = 0
  for _ in 0..100 {
    work.lock(item(lock_steps.size), :exclusive)
    lock_steps.push(work.steps)
    for _ in 0..1 + rng.below(if rng.chance(0.2) { 300 } else { 3 }) { work.finish_step() }

    furthest = max(furthest, work.steps)
    if seed % 2 == 1 and rng.chance(0.05) {
      _ = work.rewind(work.latest_savepoint_freeing(item(rng.below(lock_steps.size)), :shared))
      lock_steps.retain(step => step < work.steps)
    }

    for index, step in lock_steps {
      expect 0 <= work.overshoot(index, step) <= 2 * furthest / limit
    }
  }
}

// This is why the bound is a share of the furthest that a transaction got, and not of its steps.
test "a rewind doesn't bring back the savepoints that were dropped" {
  var work = write_items(1000, 16)
  _ = work.rewind(1)
  last = work.steps - 1
  expect work.overshoot(last, last) == last and last > 2 * work.steps / 16
}
