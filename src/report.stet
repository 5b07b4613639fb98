// The words in which a run is reported.
import ./deadlock { Member, Wait }
import ./engine { Deadlock, Ending, Totals }

pub fn ending_line(ending: Ending) -> Text {
  after = "after {steps(ending.steps)}"
  match ending.outcome {
    :committed(changes) => {
      "{ending.session} committed {changes.size.with_noun("write", "writes")} {after}"
    }
    :aborted => "{ending.session} aborted {after}"
    :failed(line, fault) => "{ending.session} failed at line {line}: {fault.message}"
  }
}

pub fn deadlock_lines(broken: Deadlock) -> List<Text> {
  var lines: List<Text> = [
    "deadlock: {broken.waits.map(wait => wait_text(broken, wait)).join(", ")}",
  ]
  for rank, member in broken.members.sorted_by(member => member.id) {
    fate = if rank == 0 { "is the oldest" } else { member_text(broken, member) }
    lines.push("  {broken.names[member.id]} {fate}")
  }

  lines
}

fn wait_text(broken: Deadlock, wait: Wait) -> Text {
  (waiter, blocker) = (broken.names[wait.waiter], broken.names[wait.blocker])
  match wait.reason {
    :held(key, _) => "{waiter} waits for {blocker} on {key}"
    :queued(key) => "{waiter} queues behind {blocker} on {key}"
    :gave_way => "{waiter} has given way to {blocker}"
  }
}

fn member_text(broken: Deadlock, member: Member) -> Text {
  rewind = member.rewind else return "holds no contested lock"
  loss = "{rewind.steps_lost.with_commas()} of {steps(member.steps)}"
  if member.id == broken.victim {
    "rewinds to line {broken.line}, and loses {loss}"
  } else {
    "would lose {loss}"
  }
}

fn totals_text(totals: Totals) -> Text {
  deadlocks = totals.deadlocks.with_noun("deadlock", "deadlocks")
  "{steps(totals.steps)}, {deadlocks}: {totals.commits.with_commas()} committed, "
    + "{totals.aborts.with_commas()} aborted, {totals.failures.with_commas()} failed"
}

pub fn summary_lines(totals: Totals) -> List<Text> {
  var lines: List<Text> = [totals_text(totals)]
  if totals.deadlocks > 0 {
    (lost, by_restarts) = (totals.steps_lost, totals.steps_lost_by_restarts)
    lines.push(
      "rewinds lost {steps(lost)} where restarting the same victims would have lost "
        + "{by_restarts.with_commas()}: {steps(by_restarts - lost)} saved"
    )
  }

  lines
}

// The two runs meet different deadlocks, so now and then the restarts lose less.
pub fn comparison_lines(rewinding: Totals, restarting: Totals) -> List<Text> {
  saved = restarting.steps_lost - rewinding.steps_lost
  verdict = if saved >= 0 {
    "{steps(saved)} saved"
  } else {
    "restarts did better by {steps(-saved)}"
  }

  [
    "with rewinds:  {totals_text(rewinding)}",
    "with restarts: {totals_text(restarting)}",
    "rewinds lost {steps(rewinding.steps_lost)} and full restarts lost "
      + "{restarting.steps_lost.with_commas()}: {verdict}",
  ]
}

fn steps(count: Int) -> Text { count.with_noun("step", "steps") }

expect comparison_lines(Totals { steps_lost: 5 }, Totals { steps_lost: 4 })[2]
  == "rewinds lost 5 steps and full restarts lost 4: restarts did better by 1 step"
