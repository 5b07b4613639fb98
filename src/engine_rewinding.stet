// Breaks each circle that a wait closes, by rewinding its victim.
part of engine

// A new circle has to pass through the transaction that just began to wait, or through a victim,
// which now waits for the oldest.
fn Engine.break_deadlocks(edit self, waiter: TransactionId, committed: Values) -> List<Event> {
  var events = List<Event>(), suspects: List<TransactionId> = [waiter]
  while suspects.pop() is some(suspect) {
    circles = @circles_through(suspect)

    // A later circle's victim may break an earlier circle too, but never the other way around.
    for circle in reverse circles {
      if not @is_circle(circle) { continue }
      broken = @break_circle(circle, committed)
      suspects.push(broken.victim)
      events.push(:deadlock(broken))
    }

    if not circles.is_empty() { suspects.push(suspect) }
  }

  events
}

// Says why one transaction waits for one of its blockers.
fn Engine.wait_between(self, waiter: TransactionId, blocker: TransactionId) -> Wait {
  :wants(key, mode) = @running[waiter].state else return Wait { waiter, blocker, reason: :gave_way }
  is_in_queue = are_compatible(@locks.mode(key, blocker), mode)
  Wait { waiter, blocker, reason: if is_in_queue { :queued(key) } else { :held(key, mode) } }
}

// Returns why each member waits for the next, and what that next one would lose by giving way.
fn Engine.assess_circle(self, circle: [TransactionId]) -> (List<Wait>, List<Member>) {
  claim result.1.size == circle.size
  claim every at in 0..circle.size { is_assessed(result.1[at], @running, circle, at) }
  claim every id in circle {
    any member in result.1 { member.id == id }
  }

  waits =
    List.filled_by(circle.size, at => @wait_between(circle[at], circle[(at + 1) % circle.size]))
  members = waits.map(wait => deadlock.assess(wait, @running[wait.blocker].work))
  prove every at in 0..circle.size { members[at].id == next_in(circle, at) }
  prove every at in 0..circle.size {
    members[if at == 0 { circle.size - 1 } else { at - 1 }].id == circle[at]
  }

  (waits, members)
}

fn Engine.break_circle(edit self, circle: [TransactionId], committed: Values) -> Deadlock {
  // Nobody loses work except in a real deadlock.
  proved require every at in 0..circle.size { @blockers_of(circle[at]).has(next_in(circle, at)) }

  // Only one transaction is rewound, and it isn't the oldest of the circle.
  claim Engine.give_way.calls.size <= 1
  claim before Engine.give_way(_, rewound_id, _, _, _) {
    circle.has(rewound_id) and any id in circle { id < rewound_id }
  }

  claim any id in circle { id < result.victim }

  // It's back at its latest savepoint that frees the contested lock.
  claim any at in 0..circle.size {
    next_in(circle, at) == result.victim
      and rewind_target(old @running, circle, at) is some(point)
      and @is_back_at(result.victim, point)
  }

  // No member but the oldest would have lost less, and no younger one would have lost the same.
  claim is_cheapest(
    old @running,
    circle,
    result.victim,
    steps_lost(old @running, @running, result.victim),
  )

  // It waits for the oldest, nobody else loses anything, and its loss is counted.
  claim circle.min() is some(elder) and is_in_state(@running, result.victim, :gave_way(elder))
  claim every id: TransactionId {
    id == result.victim or is_undisturbed(old @running, @running, id)
  }

  claim @totals.steps_lost
    == old @totals.steps_lost + steps_lost(old @running, @running, result.victim)

  // The harm to rule out is a victim that was in nobody's way, or that still is.
  claim any id in circle {
    waits_for(old @running, id, result.victim) and not waits_for(@running, id, result.victim)
  }

  (waits, members) = @assess_circle(circle)
  victim = deadlock.choose_victim(members) else panic("the youngest holds a contested lock")
  rewind = victim.rewind else panic("a victim has a rewind")
  oldest = circle.min() else panic("a circle isn't empty")
  spec place = members.find(victim) else 0
  prove place < circle.size and is_assessed(victim, @running, circle, place)
  spec victim_place = if place + 1 == circle.size { 0 } else { place + 1 }
  prove waits_for(@running, victim.id, next_in(circle, victim_place))

  @totals.deadlocks += 1
  @totals.steps_lost += rewind.steps_lost
  @totals.steps_lost_by_restarts += @restart_loss(victim.id, waits)

  @give_way(victim.id, rewind.savepoint, oldest, committed)
  prove circle[place] != victim.id and waits_for(old @running, circle[place], victim.id)
  prove not waits_for(@running, circle[place], victim.id)

  rewound = @running[victim.id]
  Deadlock {
    waits,
    members,
    names: Map.of(members, member => (member.id, @programs[@running[member.id].session].name)),
    victim: victim.id,
    line: @programs[rewound.session].code[rewound.work.position].line,
  }
}

// Returns what a circle's victim would lose by restarting.
fn Engine.restart_loss(self, victim: TransactionId, waits: [Wait]) -> Int {
  some(:held(key, wanted)) = waits.first_where(wait => wait.blocker == victim)?.reason
    else panic("a victim holds a contested lock")
  @running[victim].work.restart_loss(key, wanted)
}

// Rewinds the victim, and parks it until the oldest ends. A victim that resumed at once could take
// its locks back, and two transactions could then rewind each other for ever.
fn Engine.give_way(
  edit self,
  victim: TransactionId,
  savepoint: Size,
  oldest: TransactionId,
  committed: Values,
) {
  proved require not is_in_state(@running, victim, :ready)
  claim (old @running).get(victim) is some(was)
    and savepoint < was.work.savepoints.size
    and @is_back_at(victim, was.work.savepoints[savepoint])
  claim is_in_state(@running, victim, :gave_way(oldest))
  claim every id: TransactionId { id == victim or is_undisturbed(old @running, @running, id) }

  given_up = @running[victim].work.rewind(savepoint)
  work = @running[victim].work
  for key in given_up.keys { @existing.set(key, work.value(key, committed) is not none) }
  give_back(edit @locks, victim, given_up, work)

  var keys = given_up.spans.entries().flat_map(((span, _)) => @locks.awaited_keys(span, :exclusive))
  keys.append(given_up.keys)
  if replace(edit @running[victim].state, :gave_way(oldest)) is :wants(key, _) {
    @locks.withdraw(key, victim)
    keys.push(key)
  }

  @running[oldest].victims.push(victim)
  spec rewound = @running
  for key in keys {
    invariant every id: TransactionId { is_undisturbed(rewound, @running, id) }

    @grant(key)
  }
}

// Weakens a victim's locks to those that its rewind left it.
fn give_back(
  edit lock_table: LockTable,
  victim: TransactionId,
  given_up: GivenUp,
  work: Transaction,
) {
  claim has_same_queues(lock_table, old lock_table)
  claim every key: Key, owner: TransactionId {
    had = (old lock_table).key_mode(key, owner)
    is_given_up = owner == victim and given_up.keys.has(key)
    lock_table.key_mode(key, owner)
      == if is_given_up { weaker(had, hold_in(work.holds, key).key.mode) } else { had }
  }

  claim every key: Key, owner: TransactionId {
    had = (old lock_table).span_mode(key, owner)
    lock_table.span_mode(key, owner)
      == if owner == victim and given_up.spans.value_of(key) is some(mode) {
        weaker(had, mode)
      } else {
        had
      }
  }

  for at, key in given_up.keys {
    invariant every held: Key, owner: TransactionId {
      had = (old lock_table).key_mode(held, owner)
      is_done = owner == victim and given_up.keys[..at].has(held)
      lock_table.key_mode(held, owner)
        == if is_done { weaker(had, hold_in(work.holds, held).key.mode) } else { had }
    }

    lock_table.weaken(key, victim, work.hold(key).key.mode)
  }

  lock_table.weaken_spans(victim, given_up.spans)
}
