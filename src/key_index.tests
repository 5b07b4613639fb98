const indexes = [Int.min_value(), -1, 0, 7, Int.max_value()]
const shapes: Shapes = Map.of_pairs([("k", Set.of([1]))])

type Choice = Int where 0 <= it <= 4

fn item(index: Int) -> Key { Key { name: "k", indexes: [index] } }

test "an index finds what a plain set has" (
  changes: List<(Choice, Bool)>,
  from: Choice,
  to: Choice,
) {
  var keys = KeyIndex.new(shapes), plain = Set<Int>()
  for (choice, is_added) in changes {
    index = indexes[choice]
    if is_added { keys.add(item(index)) } else { keys.remove(item(index)) }
    if is_added { plain.add(index) } else { plain.swap_remove(index) }
  }

  span = Span {
    family: Key { name: "k" },
    first: indexes[min(from, to)],
    last: indexes[max(from, to)],
  }

  expected = plain.keys().filter(index => span.first <= index <= span.last).sorted()
  expect keys.keys_in(span) == expected.map(index => item(index))
  expect keys.find(span, _ => true) == expected.first()
  expect keys.find(span, index => index % 2 == 0) == expected.first_where(index => index % 2 == 0)
  expect keys.families.is_empty() == plain.is_empty()
}

test "keys of other shapes are left out" {
  var keys = KeyIndex.new(shapes)
  keys.add(Key { name: "k" })
  keys.add(Key { name: "k", indexes: [1, 2] })
  keys.add(Key { name: "j", indexes: [1] })
  expect keys.families.is_empty()
}
