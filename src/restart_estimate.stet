// Estimates what a victim would have lost if it had restarted. This only feeds the last line of a
// run's report, and none of the engine's choices depends on it.
//
// That's usually all of its steps. But a victim keeps some locks, and one of them may close another
// circle. A restart would have freed that lock the first time, so the steps that it kept aren't
// counted again. Knowing which locks it kept takes a record of its own, since the savepoint that it
// went back to may have been dropped, and a copy of them all would make each rewind slow.
import ./holds { Holds, KeyHold }
import ./keys { Key }
import ./locks { Mode, are_compatible }
import ./spans { Span }
import ./undo { Undo }

// Most transactions have never kept a step, and then there's nothing to note.
pub type RestartEstimate { kept: Box<Kept>? }

// The steps that the last rewind left, and what leads back to the locks that it left.
type Kept { steps: Size, locks: Undo = Undo {} }

pub fn RestartEstimate.new(kept_steps: Size) -> RestartEstimate {
  RestartEstimate { kept: if kept_steps > 0 { Box.of(Kept { steps: kept_steps }) } else { none } }
}

pub fn RestartEstimate.note_key(edit self, key: Key, previous: KeyHold) {
  if edit @kept is some(kept) { kept.locks.keys.note(key, previous) }
}

// Call this before a span changes.
pub fn RestartEstimate.note_span(edit self, span: Span, holds: Holds) {
  if edit @kept is some(kept) { kept.locks.note_span(span, holds) }
}

// Returns the loss of a transaction with these steps and holds, when another wants this lock.
pub fn RestartEstimate.loss(self, steps: Size, holds: Holds, key: Key, wanted: Mode) -> Int {
  kept = @kept else return steps
  kept_mode = kept.locks.get(key, holds.get(key)).mode()
  if are_compatible(kept_mode, wanted) { steps } else { steps - kept.steps }
}
