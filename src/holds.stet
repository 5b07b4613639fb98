// The locks and writes of one transaction, and the records that undo changes to them.
import ./keys { Key }
import ./locks { Mode, stronger }
import ./spans { Span, SpanMap }

// A value of none deletes the key.
pub type Write = unwritten | written(value: Int?)

// What a transaction has of one key. It may have locked it by itself, as part of a span, or both.
pub data Hold { key_mode: Mode = :unlocked, span_mode: Mode = :unlocked, write: Write = :unwritten }

pub fn Hold.mode(self) -> Mode {
  claim (result is :exclusive) == (@key_mode is :exclusive or @span_mode is :exclusive)
  claim (result is :unlocked) == (@key_mode is :unlocked and @span_mode is :unlocked)

  stronger(@key_mode, @span_mode)
}

// A write can't outlive its exclusive lock.
pub spec fn Hold.is_protected(self) -> Bool { @write is :unwritten or @mode() is :exclusive }

pub spec fn Hold.is_within(self, other: Hold) -> Bool {
  @key_mode.strength <= other.key_mode.strength and @span_mode.strength <= other.span_mode.strength
}

pub data KeyHold { mode: Mode = :unlocked, write: Write = :unwritten }

pub data Holds { keys: Map<Key, KeyHold> = Map(), spans: SpanMap<Mode> = SpanMap.new() }

// What was held at some earlier time, for just the keys and spans that have changed since.
pub data Undo { keys: Map<Key, KeyHold> = Map(), spans: SpanMap<Mode> = SpanMap.new() }

pub spec fn hold_in(holds: Holds, key: Key) -> Hold {
  opaque

  own = holds.keys.get(key) else KeyHold {}
  Hold { key_mode: own.mode, span_mode: holds.spans.value_of(key) else :unlocked, write: own.write }
}

// What was held of a key at an undo record's time, given what was held later.
pub spec fn hold_before(undo: Undo, key: Key, later: Hold) -> Hold {
  own = undo.keys.get(key) else KeyHold { mode: later.key_mode, write: later.write }
  span_mode = undo.spans.value_of(key) else later.span_mode
  Hold { key_mode: own.mode, span_mode, write: own.write }
}

pub fn Holds.get(self, key: Key) -> Hold {
  claim result == hold_in(self, key)

  own = @keys.get(key) else KeyHold {}
  Hold { key_mode: own.mode, span_mode: @spans.get(key) else :unlocked, write: own.write }
}

pub fn Holds.is_empty(self) -> Bool { @keys.is_empty() and @spans.is_empty() }

// Whether some key of a span isn't locked this strongly, in either way.
pub spec fn lacks_lock(holds: Holds, span: Span, mode: Mode) -> Bool {
  any key: Key {
    span.has(key) and hold_in(holds, key).mode().strength < mode.strength
  }
}

pub fn Holds.lacks_any(self, span: Span, mode: Mode) -> Bool {
  claim result == lacks_lock(self, span, mode)

  runs = @spans.runs(span)
  for at, run in runs {
    invariant every key: Key {
      if span.has_before(key, runs, at) { hold_in(self, key).mode().strength >= mode.strength }
    }

    if (run.value else :unlocked).strength >= mode.strength { continue }

    // However wide the run is, this only passes keys that were locked one at a time.
    var index = run.first
    loop {
      invariant run.first <= index <= run.last
      invariant every key: Key {
        if span.has_below(key, index) { hold_in(self, key).mode().strength >= mode.strength }
      }

      if @get(span.key(index)).key_mode.strength < mode.strength { return true }
      if index == run.last { break }
      index += 1
    }
  }

  false
}

// Whether spans alone lock all of this one so strongly.
pub fn Holds.has_swept(self, span: Span, mode: Mode) -> Bool {
  claim if result {
    every key: Key {
      if span.has(key) { hold_in(self, key).span_mode.strength >= mode.strength }
    }
  }

  runs = @spans.runs(span)
  for at, run in runs {
    invariant every key: Key {
      if span.has_before(key, runs, at) { hold_in(self, key).span_mode.strength >= mode.strength }
    }

    if (run.value else :unlocked).strength < mode.strength { return false }
  }

  true
}

pub fn Holds.set_key(edit self, key: Key, hold: KeyHold, edit undo: Undo) {
  claim every other: Key {
    had = hold_in(old self, other)
    hold_in(self, other)
      == if other == key { Hold { ..had, key_mode: hold.mode, write: hold.write } } else { had }
  }

  claim every other: Key {
    hold_before(undo, other, hold_in(self, other))
      == hold_before(old undo, other, hold_in(old self, other))
  }

  previous = @keys.put(key, hold) else KeyHold {}
  _ = undo.keys.get_or_insert(key, previous)
}

pub fn Holds.add_span(edit self, span: Span, mode: Mode, edit undo: Undo) {
  claim every key: Key {
    had = hold_in(old self, key)
    hold_in(self, key)
      == if span.has(key) { Hold { ..had, span_mode: stronger(had.span_mode, mode) } } else { had }
  }

  claim every key: Key {
    hold_before(undo, key, hold_in(self, key)) == hold_before(old undo, key, hold_in(old self, key))
  }

  undo.note_span(span, self)
  @spans.update(span, had => stronger(had else :unlocked, mode))
}

pub fn Holds.restore(edit self, undo: Undo) {
  claim every key: Key {
    hold_in(self, key) == hold_before(undo, key, hold_in(old self, key))
  }

  restore_keys(edit @keys, undo.keys)
  @spans.merge(undo.spans, (_, mode) => if mode is :unlocked { none } else { mode })
}

fn restore_keys(edit keys: Map<Key, KeyHold>, earlier: Map<Key, KeyHold>) {
  claim every key: Key {
    (keys.get(key) else KeyHold {}) == (earlier.get(key) else (old keys).get(key) else KeyHold {})
  }

  for key, hold in earlier {
    if hold == KeyHold {} { keys.swap_remove(key) } else { keys[key] = hold }
  }
}

pub fn Undo.get(self, key: Key, later: Hold) -> Hold {
  claim result == hold_before(self, key, later)

  own = @keys.get(key) else KeyHold { mode: later.key_mode, write: later.write }
  Hold { key_mode: own.mode, span_mode: @spans.get(key) else later.span_mode, write: own.write }
}

// Call this before a key changes.
pub fn Undo.note_key(edit self, key: Key, holds: Holds) {
  _ = @keys.get_or_insert(key, holds.keys.get(key) else KeyHold {})
}

// Call this before a span changes.
pub fn Undo.note_span(edit self, span: Span, holds: Holds) {
  @spans.update_from(span, holds.spans, (noted, held) => noted else held else :unlocked)
}

// Takes over the records that follow these, and keeps its own, older ones.
pub fn Undo.absorb(edit self, later: Undo) {
  claim every key: Key, hold: Hold {
    hold_before(self, key, hold) == hold_before(old self, key, hold_before(later, key, hold))
  }

  add_missing(edit @keys, later.keys)
  @spans.merge(later.spans, (own, mode) => own else mode)
}

fn add_missing(edit undo: Map<Key, KeyHold>, later: Map<Key, KeyHold>) {
  claim every key: Key { undo.get(key) == ((old undo).get(key) else later.get(key)) }

  for key, hold in later { _ = undo.get_or_insert(key, hold) }
}
