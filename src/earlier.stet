// What some keys or variables held at an earlier time.

// It has the first value that was overwritten in each place, and nothing for the other places.
pub type Earlier<K: Key + Copy + Owned, V: Copy + Owned> { pub readonly values: Map<K, V> }

pub fn Earlier.new<K: Key + Copy + Owned, V: Copy + Owned>() -> Earlier<K, V> {
  Earlier { values: Map() }
}

pub fn Earlier.note(edit self, place: K, take overwritten: V) {
  _ = @values.get_or_insert(place, overwritten)
}

// Takes over a record that follows this one.
pub fn Earlier.absorb(edit self, later: Earlier<K, V>) {
  claim every place: K {
    identical(@values.get(place), (old @values).get(place) else later.values.get(place))
  }

  for place, value in later.values { @note(place, value) }
}
