// Spans of neighboring keys, and maps whose cost doesn't depend on how wide a span is.
import sorted { SortedMap }
import ./keys { Key }
import ./ordered { ceiling }

// The keys from `family[first]` to `family[last]`, whether or not they exist.
pub data Span { family: Key, first: Int, last: Int } where first <= last

// The key `entry[7][3]` is at index 3 of the family `entry[7]`.
pub data Place { family: Key, index: Int }

// A key with no index is in no family.
pub spec fn place_of(key: Key) -> Place? {
  opaque

  index = try key.indexes.last()
  Place { family: Key { name: key.name, indexes: key.indexes[..key.indexes.size - 1] }, index }
}

pub fn place(key: Key) -> Place? {
  claim result == place_of(key)
  claim every other: Key {
    if result is not none and place_of(other) == result { other == key }
  }

  index = try key.indexes.last()
  Place { family: Key { name: key.name, indexes: key.indexes[..key.indexes.size - 1] }, index }
}

pub spec fn Span.has(self, key: Key) -> Bool {
  place_of(key) is some(at) and at.family == @family and @first <= at.index <= @last
}

pub spec fn Span.has_at(self, key: Key, index: Int) -> Bool {
  place_of(key) is some(at) and at.family == @family and at.index == index
}

// Whether a key is in the span and below an index. An index of none is past the end.
pub spec fn Span.has_below(self, key: Key, stop: Int?) -> Bool {
  @has(key) and if stop is some(index) and place_of(key) is some(at) { at.index < index }
}

// Whether a key is in one of the span's runs before the one at this position.
pub spec fn Span.has_before<V>(self, key: Key, runs: [Run<V>], at: Int) -> Bool {
  0 < at <= runs.size
    and @has(key)
    and place_of(key) is some(found)
    and found.index <= runs[at - 1].last
}

pub fn Span.whole(family: Key) -> Span {
  Span { family, first: Int.min_value(), last: Int.max_value() }
}

pub fn Span.key(self, index: Int) -> Key {
  claim every key: Key { (key == result) == @has_at(key, index) }

  Key { name: @family.name, indexes: @family.indexes + [index] }
}

pub fn Span.below(self, stop: Int?) -> Span? {
  claim every key: Key {
    @has_below(key, stop) == (result is some(part) and part.has(key))
  }

  index = stop else return self
  if index <= @first { return none }
  Span { ..self, last: min(@last, index - 1) }
}

// A map from keys to values, which stores neighbors with equal values as one run.
pub type SpanMap<V: Equal + Copy + Owned> { families: Map<Key, Runs<V>> }

// The indexes from `first` to `last` all have this value.
pub data Run<V> { first: Int, last: Int, value: V? } where first <= last

pub fn Span.part<V>(self, run: Run<V>) -> Span { Span { ..self, first: run.first, last: run.last } }

// Whether these runs follow each other from the first index to the last.
pub spec fn are_parts<V>(runs: [Run<V>], first: Int, last: Int) -> Bool {
  runs.size > 0
    and runs[0].first == first
    and runs[runs.size - 1].last == last
    and (every run in runs { first <= run.first and run.last <= last })
    and every i in 1..runs.size { runs[i].first == runs[i - 1].last + 1 }
}

pub fn SpanMap.new<V: Equal + Copy + Owned>() -> SpanMap<V> {
  claim every key: Key { result.value_of(key) is none }

  SpanMap { families: Map() }
}

pub spec fn SpanMap.value_of(self, key: Key) -> V? {
  opaque

  at = try place_of(key)
  (try @families.get(at.family)).value_of(at.index)
}

pub fn SpanMap.is_empty(self) -> Bool {
  claim if result {
    every key: Key { @value_of(key) is none }
  }

  @families.is_empty()
}

pub fn SpanMap.get(self, key: Key) -> V? {
  claim result == @value_of(key)

  if @families.is_empty() { return none }  // This spares most scripts a copy of the key.
  at = try place(key)
  (try @families.get(at.family)).run_from(at.index).value
}

// Cuts a span into runs, in ascending order.
pub fn SpanMap.runs(self, span: Span) -> List<Run<V>> {
  claim are_parts(result, span.first, span.last)
  claim every run in result {
    every key: Key {
      if span.part(run).has(key) { @value_of(key) == run.value }
    }
  }

  runs =
    @families.get(span.family) else return [Run { first: span.first, last: span.last, value: none }]
  runs.between(span.first, span.last)
}

// Returns the spans that have a value. Those of each family are in ascending order.
pub fn SpanMap.entries(self) -> List<(Span, V)> {
  var entries = List<(Span, V)>()
  for family, _ in @families {
    span = Span.whole(family)
    for run in @runs(span) {
      if run.value is some(value) { entries.push((span.part(run), value)) }
    }
  }

  entries
}

// Changes the value of each key in a span.
pub fn SpanMap.update(edit self, span: Span, change: fn(V?) -> V?) {
  claim every key: Key {
    @value_of(key)
      == if span.has(key) { change((old self).value_of(key)) } else { (old self).value_of(key) }
  }

  edit runs = @families.get_or_insert(span.family, Runs { ends: SortedMap.new() })
  runs.update(span.first, span.last, change)
  if runs.ends.is_empty() { @families.swap_remove(span.family) }
}

// Changes the value of each key in a span, given its value in another map.
pub fn SpanMap.update_from<V: Equal + Copy + Owned, W: Equal + Copy + Owned>(
  edit self,
  span: Span,
  other: SpanMap<W>,
  change: fn(V?, W?) -> V?,
) {
  claim every key: Key {
    own = (old self).value_of(key)
    @value_of(key) == if span.has(key) { change(own, other.value_of(key)) } else { own }
  }

  runs = other.runs(span)
  for at, run in runs {
    invariant every key: Key {
      own = (old self).value_of(key)
      @value_of(key)
        == if span.has_before(key, runs, at) { change(own, other.value_of(key)) } else { own }
    }

    @update(span.part(run), own => change(own, run.value))
  }
}

// Changes the value of each key that has one in the other map. It looks at no other part of this
// one, which may be far larger.
pub fn SpanMap.merge<V: Equal + Copy + Owned, W: Equal + Copy + Owned>(
  edit self,
  other: SpanMap<W>,
  change: fn(V?, W) -> V?,
) {
  claim every key: Key {
    own = (old self).value_of(key)
    @value_of(key) == if other.value_of(key) is some(theirs) { change(own, theirs) } else { own }
  }

  for family, _ in other.families {
    invariant every key: Key {
      own = (old self).value_of(key)
      is_done = place_of(key) is some(at) and not _rest.has(at.family)
      @value_of(key)
        == if is_done and other.value_of(key) is some(theirs) { change(own, theirs) } else { own }
    }

    spec before = self
    span = Span.whole(family)
    runs = other.runs(span)
    for at, run in runs {
      invariant every key: Key {
        own = before.value_of(key)
        is_done = span.has_before(key, runs, at)
        @value_of(key)
          == if is_done and other.value_of(key) is some(theirs) { change(own, theirs) } else { own }
      }

      if run.value is some(theirs) { @update(span.part(run), own => change(own, theirs)) }
    }
  }
}

// The values of one family. Each entry is the last index of a run, which begins just after the
// entry before it. The indexes above the last entry have no value.
type Runs<V: Equal + Copy + Owned> { ends: SortedMap<Int, V?> }
  claim @ends.is_valid()

spec fn Runs.value_of(self, index: Int) -> V? { (try ceiling(@ends, index)).value }

fn Runs.run_from(self, first: Int) -> Run<V> {
  claim result.first == first
  claim every index: Int {
    if first <= index <= result.last { @value_of(index) == result.value }
  }

  end = ceiling(@ends, first) else return Run { first, last: Int.max_value(), value: none }
  Run { first, last: end.key, value: end.value }
}

fn Runs.between(self, first: Int, last: Int) -> List<Run<V>> {
  require first <= last
  claim are_parts(result, first, last)
  claim every part in result {
    every index: Int {
      if part.first <= index <= part.last { @value_of(index) == part.value }
    }
  }

  var runs = List<Run<V>>(), run = @run_from(first)
  while run.last < last {
    next = @run_from(run.last + 1)
    runs.push(replace(edit run, next))
  }

  run.last = last
  runs.push(run)
  runs
}

fn Runs.update(edit self, first: Int, last: Int, change: fn(V?) -> V?) {
  require first <= last
  claim every index: Int {
    had = (old self).value_of(index)
    @value_of(index) == if first <= index <= last { change(had) } else { had }
  }

  runs = @between(first, last)
  for at, run in runs {
    invariant every index: Int {
      had = (old self).value_of(index)
      @value_of(index)
        == if at > 0 and first <= index <= runs[at - 1].last { change(had) } else { had }
    }

    value = change(run.value)
    if value != run.value { @set(run.first, run.last, value) }
  }
}

fn Runs.set(edit self, first: Int, last: Int, take value: V?) {
  require first <= last
  claim every index: Int {
    @value_of(index) == if first <= index <= last { old value } else { (old self).value_of(index) }
  }

  if first > Int.min_value() { @split(first - 1) }
  @fill(first, last, value)
  @join(last)
  if first > Int.min_value() { @join(first - 1) }
}

// Makes one run of these indexes. A run has to end just before them.
fn Runs.fill(edit self, first: Int, last: Int, take value: V?) {
  require first <= last
  proved require first == Int.min_value() or @ends.value_of(first - 1) is not none
  claim every index: Int {
    @value_of(index) == if first <= index <= last { old value } else { (old self).value_of(index) }
  }

  while ceiling(@ends, first)?.key is some(end) and end < last {
    invariant every index: Int {
      identical(@ends.value_of(index), (old @ends).value_of(index)) or first <= index < last
    }

    _ = @ends.remove(end)
  }

  _ = @ends.put(last, value)
  prove every index: Int {
    if first <= index < last {
      @ends.value_of(index) is none
    } else if index != last {
      identical(@ends.value_of(index), (old @ends).value_of(index))
    }
  }
}

// Makes a run end at this index.
fn Runs.split(edit self, end: Int) {
  claim @ends.value_of(end) is not none
  claim every index: Int { @value_of(index) == (old self).value_of(index) }

  _ = @ends.put(end, @run_from(end).value)
}

// Joins the run that ends at this index to the next, if they have the same value.
fn Runs.join(edit self, end: Int) {
  claim every index: Int { @value_of(index) == (old self).value_of(index) }

  next = if end < Int.max_value() { @run_from(end + 1).value } else { none }
  if @run_from(end).value == next { _ = @ends.remove(end) }
}
