// These are drawn as the ends of spans, and each two neighbors have at most one gap between them.
const edges = [
  Int.min_value(),
  Int.min_value() + 1,
  -1,
  0,
  1,
  2,
  Int.max_value() - 1,
  Int.max_value(),
]

const families: List<Key> = [Key { name: "k" }, Key { name: "k", indexes: [0] }]

type Edge = Int where 0 <= it <= 7
type Value = Int where 0 <= it <= 2

data Edit { is_inner: Bool, from: Edge, to: Edge, value: Value?, keeps_old: Bool }

fn probes() -> List<Key> {
  indexes = (edges[..] + [-99, 99]).sorted()
  families.flat_map(family => indexes.map(index => Key {
    name: "k",
    indexes: family.indexes + [index],
  }))
}

// Returns a map with these edits, and a plain one that has just the probes.
fn edited(edits: [Edit]) -> (SpanMap<Int>, Map<Key, Int?>) {
  var map = SpanMap.new<Int>(), plain = Map<Key, Int?>()
  for key in probes() { plain[key] = none }
  for change in edits {
    (first, last) = (edges[min(change.from, change.to)], edges[max(change.from, change.to)])
    value: Int? = change.value.map(number => Int(number))
    span = Span { family: families[Int(change.is_inner)], first, last }
    map.update(span, had => if change.keeps_old { had else value } else { value })
    for key in probes() {
      if key.indexes.size != 1 + Int(change.is_inner) { continue }
      if change.keeps_old and plain[key] is not none { continue }
      if first <= key.indexes[key.indexes.size - 1] <= last { plain[key] = value }
    }
  }

  (map, plain)
}

test "a map of spans is like a map of keys, and has no needless run" (edits: List<Edit>) {
  (map, plain) = edited(edits)
  expect plain.all((key, value) => map.get(key) == value)
  expect map.get(Key { name: "k" }) is none and map.get(Key { name: "j", indexes: [0] }) is none
  expect map.is_empty() == plain.all((_, value) => value is none)
  for family in families {
    runs = map.runs(Span { family, first: Int.min_value(), last: Int.max_value() })
    for at in 1..runs.size {
      expect runs[at].first == runs[at - 1].last + 1 and runs[at].value != runs[at - 1].value
    }
  }
}

test "a merge changes each of the other map's keys once" (ours: List<Edit>, theirs: List<Edit>) {
  var (map, plain) = edited(ours)
  (other, other_plain) = edited(theirs)
  map.merge(other, (own, value) => (own else 5) + value)
  for key, value in other_plain {
    if value is some(number) { plain[key] = (plain[key] else 5) + number }
    expect map.get(key) == plain[key]
  }
}

test "nothing is below the lowest index" {
  span = Span { family: families[1], first: Int.min_value(), last: 9 }
  expect span.below(Int.min_value()) is none and span.below(none) == span
  expect span.below(9)?.last == 8 and "{span.key(9)}" == "k[0][9]"
}
