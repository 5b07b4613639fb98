// Finds the circles that pass through a waiting transaction.
//
// `find_circle` searches forward, through those that it waits for, and that alone decides which
// circle is found. But a crowd ahead of it would make each wait slow. So from time to time,
// `rules_out_circle` looks backward, through those that wait for it. They're usually few, and if it
// isn't among them, the forward search can stop. `Effort` keeps the two in step.
part of engine

// How many blockers have been listed in the search from one wait. The first look backward comes
// once that's over 16, so most waits need none.
type Effort { spent: Int = 0, spent_at_last_look: Int = 8 }

// Looking backward costs several times as much for each key or transaction.
const backward_cost = 8

// Counts a list of blockers that's about to be made. If the effort has doubled since the last look
// backward, this returns the budget for another. All of the looks together then cost about as much
// as the forward search, so a wait costs about as much as its cheaper side.
fn Effort.spend(edit self, blocker_count: Int) -> Int? {
  @spent += blocker_count
  if @spent <= 2 * @spent_at_last_look { return none }
  @spent_at_last_look = @spent
  @spent / backward_cost
}

// Returns circles through a waiter. Each is a shortest one without the victims of those before it.
fn Engine.circles_through(self, waiter: TransactionId) -> List<List<TransactionId>> {
  // If there's any circle through it, one is found.
  claim every chain: List<TransactionId> {
    if result.is_empty() and chain.first() == waiter { not @is_circle(chain) }
  }

  var circles = List<List<TransactionId>>(), victims = Set<TransactionId>(), effort = Effort {}
  loop {
    invariant if circles.is_empty() { victims.is_empty() }

    circle = @find_circle(waiter, victims, edit effort) else return circles
    (_, members) = @assess_circle(circle)
    victim = deadlock.choose_victim(members) else panic("the youngest holds a contested lock")
    victims.add(victim.id)
    circles.push(circle)
  }
}

// Returns a shortest circle that begins with `start`, and has none of those that are left out. Each
// member waits for the next, and the last for the first.
fn Engine.find_circle(
  self,
  start: TransactionId,
  left_out: Set<TransactionId>,
  edit effort: Effort,
) -> List<TransactionId>? {
  claim if result is some(circle) {
    circle.first() == start and closes(@running, circle, left_out)
  }

  // If there's any such circle, it finds one.
  claim every chain: List<TransactionId> {
    if result is none and chain.first() == start { not closes(@running, chain, left_out) }
  }

  // This is a breadth-first search, and the map's order is its queue.
  var reached_from = Map<TransactionId, TransactionId>(), waiter = start, visited = 0
  var listed_keys = Set<Key>()
  loop {
    invariant not reached_from.has(start) and 0 <= visited <= reached_from.size
    invariant waiter == if visited == 0 { start } else { reached_from.key_at(visited - 1) }
    invariant every id, from in reached_from {
      @running.has(from)
        and not left_out.has(from)
        and (from == start or reached_from.has(from))
        and if @running.has(id) { waits_for(@running, from, id) }
    }

    invariant if visited > 0 {
      left_out.has(start) or has_reached(@running, start, reached_from)
    }

    invariant every at in 0..visited - 1 {
      left_out.has(reached_from.key_at(at))
        or has_reached(@running, reached_from.key_at(at), reached_from)
    }

    invariant every id: TransactionId {
      if @running.get(id)?.state is some(:wants(key, :exclusive)) and listed_keys.has(key) {
        has_reached(@running, id, reached_from)
      }
    }

    // A key's writers all wait for the same holders, so those are listed for just the first of
    // them. The start doesn't count, as it may be a holder too, and isn't in its own list.
    is_skipped = left_out.has(waiter)
      or (visited > 0
        and @running[waiter].state is :wants(key, :exclusive)
        and not listed_keys.put(key))
    if not is_skipped {
      if effort.spend(@count_blockers(waiter)) is some(budget)
          and @rules_out_circle(start, budget) {
        return none
      }

      blockers = @blockers_of(waiter)
      if blockers.has(start) { return path_to(waiter, reached_from) }
      reach(edit reached_from, blockers, waiter)
    }

    if visited == reached_from.size {
      // No chain of waits leads out of the transactions that were reached.
      prove every from, _ in reached_from {
        left_out.has(from) or has_reached(@running, from, reached_from)
      }

      prove every chain: List<TransactionId> {
        if chain.first() == start { not closes(@running, chain, left_out) }
      } by {
        stays_inside(chain, start, reached_from, chain.size)
      }

      return none
    }

    waiter = reached_from.key_at(visited)
    visited += 1
  }
}

// Adds the blockers that are new to the end of the search's queue.
fn reach(
  edit reached_from: Map<TransactionId, TransactionId>,
  blockers: [TransactionId],
  waiter: TransactionId,
) {
  claim every id: TransactionId {
    reached_from.get(id)
      == if blockers.has(id) and not (old reached_from).has(id) {
        waiter
      } else {
        (old reached_from).get(id)
      }
  }

  claim (old reached_from).entry_list().is_prefix_of(reached_from.entry_list())

  for blocker in blockers { _ = reached_from.get_or_insert(blocker, waiter) }
}

fn path_to(
  last: TransactionId,
  reached_from: Map<TransactionId, TransactionId>,
) -> List<TransactionId> {
  claim result.last() == last and not reached_from.has(result[0])
  claim every at in 1..result.size { reached_from.get(result[at]) == result[at - 1] }

  var path: List<TransactionId> = [last]
  while reached_from.get(path[path.size - 1]) is some(earlier) {
    invariant every at in 1..path.size { reached_from.get(path[at - 1]) == path[at] }

    path.push(earlier)
  }

  path.reversed()
}

fn Engine.is_circle(self, members: [TransactionId]) -> Bool {
  claim result
    == every at in 0..members.size { @blockers_of(members[at]).has(next_in(members, at)) }

  for at, id in members {
    if not @blockers_of(id).has(members[(at + 1) % members.size]) { return false }
  }

  true
}

fn Engine.blockers_of(self, waiter: TransactionId) -> List<TransactionId> {
  claim every other, _ in @running { result.has(other) == waits_for(@running, waiter, other) }
  claim if @running.get(waiter)?.state is some(:wants(key, :exclusive)) {
    every other: TransactionId {
      result.has(other) == (other != waiter and @locks.held_mode(key, other) is not :unlocked)
    }
  }

  match @running[waiter].state {
    :ready => []
    :gave_way(blocker) => [blocker]
    :wants(key, mode) => @locks.blockers(key, Request { owner: waiter, mode })
  }
}

// About how long that list would be, without making it.
fn Engine.count_blockers(self, waiter: TransactionId) -> Int {
  if @running[waiter].state is :wants(key, mode) { @locks.count_blockers(key, mode) } else { 1 }
}

// Whether it can be shown, by looking at about this many keys and transactions, that no circle
// passes through this one.
fn Engine.rules_out_circle(self, start: TransactionId, budget: Int) -> Bool {
  claim every chain: List<TransactionId> {
    if result and chain.first() == start {
      any at in 0..chain.size { not waits_for(@running, chain[at], next_in(chain, at)) }
    }
  }

  var behind = Set.of([start]), visited = 0, left = budget
  while visited < behind.size {
    invariant 0 <= visited <= behind.size and behind.has(start)
    invariant every at in 0..visited {
      every other: TransactionId {
        if waits_for(@running, other, behind.key_at(at)) { other != start and behind.has(other) }
      }
    }

    waiters = @waiters_for(behind.key_at(visited), edit left) else return false
    if waiters.has(start) { return false }
    behind.extend(waiters)
    visited += 1
  }

  prove every chain: List<TransactionId> {
    if chain.first() == start {
      any at in 0..chain.size { not waits_for(@running, chain[at], next_in(chain, at)) }
    }
  } by {
    stays_behind(@running, chain, behind, 0)
  }

  true
}

// Returns those that wait for a transaction, or none if there isn't enough budget left to find
// them.
fn Engine.waiters_for(self, id: TransactionId, edit budget: Int) -> List<TransactionId>? {
  claim if result is some(waiters) {
    every other: TransactionId {
      if waits_for(@running, other, id) { waiters.has(other) }
    }
  }

  current = @running[id]
  budget -= 1 + current.victims.size
  keys = try @keys_to_check(id, budget)
  budget -= keys.size
  var waiters = current.victims.filter(victim => @running.get(victim)?.state == :gave_way(id))
  for at, key in keys {
    invariant every other: TransactionId {
      if is_in_state(@running, other, :gave_way(id)) { waiters.has(other) }
    }

    invariant every done in keys[..at] {
      every request: Request {
        if @locks.is_queued(done, request) and @locks.is_blocked_by(done, request, id) {
          waiters.has(request.owner)
        }
      }
    }

    queued = try @locks.queued_behind(key, id, budget)
    budget -= queued.size
    waiters.append(queued)
  }

  prove every other, waiter in @running {
    if waiter.state is :wants(key, mode)
        and mode is not :unlocked
        and waits_for(@running, other, id) {
      @locks.is_queued(key, Request { owner: other, mode })
        and @locks.is_blocked_by(key, Request { owner: other, mode }, id)
    }
  }

  waiters
}

// Returns the keys whose queues a transaction could block: its own, or else all that have a
// queue, if it has spans or those are fewer. It's none if they're more than the limit.
fn Engine.keys_to_check(self, id: TransactionId, limit: Int) -> List<Key>? {
  claim if result is some(keys) {
    every key: Key, request: Request {
      if @locks.is_queued(key, request) and @locks.is_blocked_by(key, request, id) { keys.has(key) }
    }
  }

  current = @running[id]
  held = current.work.holds
  if not held.spans.is_empty() or held.keys.size >= @locks.queues.size {
    return if @locks.queues.size > limit { none } else { @locks.queues.keys() }
  }

  if held.keys.size > limit { return none }
  var own = held.keys.keys()
  if current.state is :wants(key, _) { own.push(key) }
  own
}
