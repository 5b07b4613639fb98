// Returns the waiters of the circle through 0, in a graph of (waiter, blocker) pairs.
fn circle(edges: [(Int, Int)]) -> List<Int>? {
  found = try find_circle(
    TransactionId(0),
    id => edges.filter(edge => edge.0 == Int(id)).map(edge => TransactionId(edge.1)),
    _ => none,
    _ => 1,
    _ => false,
  )

  found.map(id => Int(id))
}

// The position of each loss is its member's id.
fn victim(losses: [Int?]) -> Int? {
  members = List.filled_by(losses.size, id => Member {
    id: TransactionId(id),
    steps: 100,
    rewind: losses[id].map(steps_lost => Rewind { savepoint: 1, steps_lost }),
  })

  expect choose_victim(members) == choose_victim(members.reversed())
  choose_victim(members).map(member => Int(member.id))
}

test "the shortest circle through the start is found" {
  expect circle([(0, 1), (1, 2), (2, 0)]) == [0, 1, 2]
  expect circle([(0, 1), (1, 2), (2, 0), (0, 3), (3, 0)]) == [0, 3]
  expect circle([(0, 1), (0, 2), (1, 3), (2, 3)]) is none
  expect circle([(0, 1), (1, 2), (2, 1)]) is none
}

// 0 waits for the writers 1 to 6, who take turns between two keys that 7 holds.
test "a key's holders are listed once, wherever its writers come in the search" {
  var listed = List<Int>()
  found = find_circle(
    TransactionId(0),
    id => {
      listed.push(Int(id))
      match Int(id) {
        0 => List.filled_by(6, at => TransactionId(at + 1))
        7 => []
        else => [TransactionId(7)]
      }
    },
    id => if 1 <= Int(id) <= 6 { Key { name: "k", indexes: [Int(id) % 2] } } else { none },
    _ => 1,
    _ => false,
  )

  expect found is none and listed == [0, 1, 2, 7]
}

test "the cheapest is the victim, unless it's the oldest" {
  expect victim([1, 50, 20, 30]) == 2
  expect victim([0, 99]) == 1
  expect victim([5, none, 9]) == 2
  expect victim([none, 5, 9]) == 1
}

test "of two that would lose the same, the younger gives way" { expect victim([7, 7, 7, 8]) == 2 }
