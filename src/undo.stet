// The record that takes a transaction back to an earlier time. It has just what has changed since,
// as copying everything would make a long transaction, or a long script, quadratic.
import ./earlier { Earlier }
import ./holds { Hold, Holds, KeyHold, hold_in }
import ./keys { Key }
import ./locks { Mode }
import ./spans { Span, SpanMap }

// It has the same three kinds of thing as a transaction, but what's missing here is unchanged, and
// not unlocked. Variables go by their slots.
pub data Undo {
  keys: Earlier<Key, KeyHold> = Earlier.new(),
  variables: Earlier<Size, Int> = Earlier.new(),
  spans: SpanMap<Mode> = SpanMap.new(),
}

// Call this before a span changes.
pub fn Undo.note_span(edit self, span: Span, holds: Holds) {
  @spans.update_from(span, holds.spans, (noted, held) => noted else held else :unlocked)
}

// What was held of a key at an undo record's time, given what was held later.
pub spec fn hold_before(undo: Undo, key: Key, later: Hold) -> Hold {
  Hold {
    key: undo.keys.values.get(key) else later.key,
    span_mode: undo.spans.value_of(key) else later.span_mode,
  }
}

pub fn Undo.get(self, key: Key, later: Hold) -> Hold {
  claim result == hold_before(self, key, later)

  Hold {
    key: @keys.values.get(key) else later.key,
    span_mode: @spans.get(key) else later.span_mode,
  }
}

// Takes over the record that follows this one, and keeps its own, older values.
pub fn Undo.absorb(edit self, later: Undo) {
  claim every key: Key, hold: Hold {
    hold_before(self, key, hold) == hold_before(old self, key, hold_before(later, key, hold))
  }

  claim every slot: Size {
    @variables.values.get(slot)
      == ((old @variables).values.get(slot) else later.variables.values.get(slot))
  }

  @keys.absorb(later.keys)
  @variables.absorb(later.variables)
  @spans.merge(later.spans, (own, mode) => own else mode)
}

// Puts back all that has changed.
pub fn Undo.restore(self, edit holds: Holds, edit variables: List<Int>) {
  proved require every slot, _ in @variables.values { slot < variables.size }
  claim every key: Key {
    hold_in(holds, key) == hold_before(self, key, hold_in(old holds, key))
  }

  claim variables.size == old variables.size
  claim every slot in 0..variables.size {
    variables[slot] == (@variables.values.get(slot) else (old variables)[slot])
  }

  for key, hold in @keys.values {
    invariant every other: Key {
      had = (old holds).keys.get(other) else KeyHold {}
      (holds.keys.get(other) else KeyHold {})
        == if _rest.has(other) { had } else { @keys.values.get(other) else had }
    }

    if hold == KeyHold {} { holds.keys.swap_remove(key) } else { holds.keys[key] = hold }
  }

  for slot, value in @variables.values {
    invariant every other in 0..variables.size {
      had = (old variables)[other]
      variables[other] == if _rest.has(other) { had } else { @variables.values.get(other) else had }
    }

    variables[slot] = value
  }

  holds.spans.merge(@spans, (_, mode) => if mode is :unlocked { none } else { mode })
}
