// Sets and maps that are searched in order. The library's SortedSet has no claims, so proofs
// couldn't use it.
import sorted { Entry, SortedMap }

pub type OrderedSet<T: Key + Ordered + Copy + Owned> { members: SortedMap<T, ()> }
  claim @members.is_valid()

pub fn OrderedSet.new<T: Key + Ordered + Copy + Owned>() -> OrderedSet<T> {
  claim every item: T { not result.has(item) }

  OrderedSet { members: SortedMap.new() }
}

pub fn OrderedSet.size(self) -> Size { @members.size }

pub fn OrderedSet.is_empty(self) -> Bool { @members.is_empty() }

pub fn OrderedSet.has(self, item: T) -> Bool { @members.has(item) }

pub fn OrderedSet.add(edit self, item: T) {
  claim every other: T { @has(other) == ((old self).has(other) or other == item) }

  _ = @members.put(item, ())
}

pub fn OrderedSet.remove(edit self, item: T) {
  claim every other: T { @has(other) == ((old self).has(other) and other != item) }

  _ = @members.remove(item)
}

pub fn OrderedSet.first(self) -> T? {
  claim if result is some(first) { @has(first) }
  claim every other: T {
    if @has(other) { result is some(first) and first <= other }
  }

  (try @members.first()).key
}

// Returns the lowest member that's at least this.
pub fn OrderedSet.first_from(self, low: T) -> T? {
  claim if result is some(first) { @has(first) and low <= first }
  claim every other: T {
    if @has(other) and low <= other { result is some(first) and first <= other }
  }

  (try ceiling(@members, low)).key
}

// Returns the members that are less than this, in ascending order.
pub fn OrderedSet.below(self, end: T) -> List<T> {
  claim every item: T { result.has(item) == (@has(item) and item < end) }

  @members.iter().less_than(end).map((item, _) => item)
}

// Returns the members from `low` to `high`, in ascending order.
pub fn OrderedSet.between(self, low: T, high: T) -> List<T> {
  claim every item: T { result.has(item) == (@has(item) and low <= item <= high) }

  @members.iter().at_least(low).at_most(high).map((item, _) => item)
}

// Returns the entry with the lowest key that's at least this one.
pub fn ceiling<K: Key + Ordered + Copy + Owned, V>(
  map: SortedMap<K, V>,
  low: K,
) -> read Entry<K, V>? {
  proved require map.is_valid()
  claim if result is some(entry) {
    entry.key >= low and identical(map.value_of(entry.key), some(entry.value))
  }

  claim every other: K {
    if other >= low and map.value_of(other) is not none {
      result is some(entry) and entry.key <= other
    }
  }

  var entries = map.iter().at_least(low)
  entries.next()
}
