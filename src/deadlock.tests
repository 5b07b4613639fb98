// The position of each loss is its member's id.
fn victim(losses: [Int?]) -> Int? {
  members = List.filled_by(losses.size, id => Member {
    id: TransactionId(id),
    steps: 100,
    rewind: losses[id].map(steps_lost => Rewind { savepoint: 1, steps_lost }),
  })

  expect choose_victim(members) == choose_victim(members.reversed())
  choose_victim(members).map(member => Int(member.id))
}

test "the cheapest is the victim, unless it's the oldest" {
  expect victim([1, 50, 20, 30]) == 2
  expect victim([0, 99]) == 1
  expect victim([5, none, 9]) == 2
  expect victim([none, 5, 9]) == 1
}

test "of two that would lose the same, the younger gives way" { expect victim([7, 7, 7, 8]) == 2 }
