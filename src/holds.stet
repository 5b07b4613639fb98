// The locks and writes of one transaction.
import ./keys { Key }
import ./locks { Mode, stronger }
import ./spans { Span, SpanMap }

// A value of none deletes the key.
pub type Write = unwritten | written(value: Int?)

// The lock that was taken on a key by itself, and any write to that key.
pub data KeyHold { mode: Mode = :unlocked, write: Write = :unwritten }

// All that a transaction has of one key, which it may also have locked as part of a span.
pub data Hold { key: KeyHold = KeyHold {}, span_mode: Mode = :unlocked }

pub fn Hold.mode(self) -> Mode {
  claim (result is :exclusive) == (@key.mode is :exclusive or @span_mode is :exclusive)
  claim (result is :unlocked) == (@key.mode is :unlocked and @span_mode is :unlocked)

  stronger(@key.mode, @span_mode)
}

// A write can't outlive its exclusive lock.
pub spec fn Hold.is_protected(self) -> Bool { @key.write is :unwritten or @mode() is :exclusive }

pub spec fn Hold.is_within(self, other: Hold) -> Bool {
  @key.mode.strength <= other.key.mode.strength and @span_mode.strength <= other.span_mode.strength
}

pub data Holds { keys: Map<Key, KeyHold> = Map(), spans: SpanMap<Mode> = SpanMap.new() }

pub spec fn hold_in(holds: Holds, key: Key) -> Hold {
  opaque

  Hold {
    key: holds.keys.get(key) else KeyHold {},
    span_mode: holds.spans.value_of(key) else :unlocked,
  }
}

pub fn Holds.get(self, key: Key) -> Hold {
  claim result == hold_in(self, key)

  Hold { key: @keys.get(key) else KeyHold {}, span_mode: @spans.get(key) else :unlocked }
}

pub fn Holds.is_empty(self) -> Bool { @keys.is_empty() and @spans.is_empty() }

// Whether some key of a span isn't locked this strongly, in either way.
pub spec fn lacks_lock(holds: Holds, span: Span, mode: Mode) -> Bool {
  any key: Key {
    span.has(key) and hold_in(holds, key).mode().strength < mode.strength
  }
}

pub fn Holds.lacks_any(self, span: Span, mode: Mode) -> Bool {
  claim result == lacks_lock(self, span, mode)

  runs = @spans.runs(span)
  for at, run in runs {
    invariant every key: Key {
      if span.has_before(key, runs, at) { hold_in(self, key).mode().strength >= mode.strength }
    }

    if (run.value else :unlocked).strength >= mode.strength { continue }

    // However wide the run is, this only passes keys that were locked one at a time.
    var index = run.first
    loop {
      invariant run.first <= index <= run.last
      invariant every key: Key {
        if span.has_below(key, index) { hold_in(self, key).mode().strength >= mode.strength }
      }

      if @get(span.key(index)).key.mode.strength < mode.strength { return true }
      if index == run.last { break }
      index += 1
    }
  }

  false
}

// Whether spans alone lock all of this one so strongly.
pub fn Holds.has_span(self, span: Span, mode: Mode) -> Bool {
  claim if result {
    every key: Key {
      if span.has(key) { hold_in(self, key).span_mode.strength >= mode.strength }
    }
  }

  runs = @spans.runs(span)
  for at, run in runs {
    invariant every key: Key {
      if span.has_before(key, runs, at) { hold_in(self, key).span_mode.strength >= mode.strength }
    }

    if (run.value else :unlocked).strength < mode.strength { return false }
  }

  true
}

// Returns what it replaces.
pub fn Holds.set_key(edit self, key: Key, hold: KeyHold) -> KeyHold {
  claim every other: Key {
    had = hold_in(old self, other)
    hold_in(self, other) == if other == key { Hold { ..had, key: hold } } else { had }
  }

  claim result == hold_in(old self, key).key

  @keys.put(key, hold) else KeyHold {}
}

pub fn Holds.add_span(edit self, span: Span, mode: Mode) {
  claim every key: Key {
    had = hold_in(old self, key)
    hold_in(self, key)
      == if span.has(key) { Hold { ..had, span_mode: stronger(had.span_mode, mode) } } else { had }
  }

  @spans.update(span, had => stronger(had else :unlocked, mode))
}
