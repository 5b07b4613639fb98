// The keys that somebody holds or is waiting for, in order, so that a span can find those in its
// way. A key stays until it has neither a holder nor a queue.
import ./key_index { KeyIndex, Shapes }
import ./keys { Key }
import ./locks { Mode }

// `exclusive` has those that a writer has held or wanted in that time.
pub type KeysInUse { all: KeyIndex, exclusive: KeyIndex }

pub fn KeysInUse.new(shapes: Shapes) -> KeysInUse {
  KeysInUse { all: KeyIndex.new(shapes), exclusive: KeyIndex.new(shapes) }
}

// Whether a key is listed as a lock or a request of this mode needs, or is of a shape that's left
// out.
pub spec fn KeysInUse.lists(self, key: Key, mode: Mode) -> Bool {
  @all.may_have(key) and if mode is :exclusive { @exclusive.may_have(key) }
}

pub fn KeysInUse.add(edit self, key: Key, mode: Mode) {
  @all.add(key)
  if mode is :exclusive { @exclusive.add(key) }
}

pub fn KeysInUse.remove(edit self, key: Key) {
  @all.remove(key)
  @exclusive.remove(key)
}

// The keys that may have a lock or a request that conflicts with this mode.
pub fn KeysInUse.rivals_of(self, mode: Mode) -> read KeyIndex {
  if mode is :exclusive { @all } else { @exclusive }
}
