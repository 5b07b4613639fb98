// A set of keys that can be searched in order. It leaves out those that no loop could visit, so a
// script only pays for the keys that it loops over.
import ./keys { Key }
import ./ordered { OrderedSet }
import ./spans { Span, place_of }

// For each name that a script loops over, how many indexes the visited keys have.
pub type Shapes = Map<Text, Set<Int>>

// `families` has the last index of each key, under the rest of that key.
pub type KeyIndex { shapes: Shapes, families: Map<Key, OrderedSet<Int>> = Map() }

pub fn KeyIndex.new(shapes: Shapes) -> KeyIndex { KeyIndex { shapes } }

// Whether a key is in the set, or is of a shape that's left out.
pub spec fn KeyIndex.may_have(self, key: Key) -> Bool {
  opaque

  if @covers(key.name, key.indexes.size) and place_of(key) is some(at) {
    @families.get(at.family) is some(family) and family.has(at.index)
  }
}

pub fn KeyIndex.add(edit self, key: Key) {
  claim every other: Key {
    @may_have(other) == ((old self).may_have(other) or other == key)
  }

  if not @covers(key.name, key.indexes.size) { return }
  at = spans.place(key) else return
  @families.get_or_insert(at.family, OrderedSet.new()).add(at.index)
}

pub fn KeyIndex.remove(edit self, key: Key) {
  claim every other: Key {
    other == key or @may_have(other) == (old self).may_have(other)
  }

  if not @covers(key.name, key.indexes.size) { return }
  at = spans.place(key) else return
  edit family = @families.get(at.family) else return
  family.remove(at.index)
  if family.is_empty() { @families.swap_remove(at.family) }
}

pub fn KeyIndex.set(edit self, key: Key, is_member: Bool) {
  if is_member { @add(key) } else { @remove(key) }
}

// Returns the lowest index in a span whose key is in the set and passes a test.
pub fn KeyIndex.find(self, span: Span, is_wanted: fn(Int) -> Bool) -> Int? {
  require @covers(span.family.name, span.family.indexes.size + 1)
  claim if result is some(index) { span.first <= index <= span.last and is_wanted(index) }
  claim every key: Key {
    if span.has_below(key, result) and @may_have(key) and place_of(key) is some(at) {
      not is_wanted(at.index)
    }
  }

  family = try @families.get(span.family)
  var from = span.first
  while family.first_from(from) is some(index) and index <= span.last {
    invariant every passed: Int {
      if span.first <= passed < from and family.has(passed) { not is_wanted(passed) }
    }

    if is_wanted(index) { return index }
    if index == span.last { break }
    from = index + 1
  }

  none
}

// Returns the set's keys in a span, in ascending order.
pub fn KeyIndex.keys_in(self, span: Span) -> List<Key> {
  require @covers(span.family.name, span.family.indexes.size + 1)

  family = @families.get(span.family) else return []
  family.between(span.first, span.last).map(index => span.key(index))
}

pub fn KeyIndex.covers(self, name: Str, index_count: Int) -> Bool {
  @shapes.get(name) is some(counts) and counts.has(index_count)
}
