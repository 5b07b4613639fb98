type Id = Int where 0 <= it <= 40

fn listed(readers: Readers?) -> List<Int> {
  var ids = List<TransactionId>()
  if readers is some(tree) { tree.list_others(TransactionId(-1), edit ids) }
  ids.map(id => Int(id))
}

fn added(readers: Readers?, id: Int) -> Readers {
  if readers is some(tree) { tree.plus(TransactionId(id)) } else { :one(TransactionId(id)) }
}

fn tree_of(ids: [Int]) -> Readers? {
  var readers: Readers? = none
  for id in ids { readers = added(readers, id) }
  readers
}

fn depth(readers: Readers) -> Int {
  :several(fork) = readers else return 0
  1 + max(depth(fork.older), depth(fork.younger))
}

test "readers are listed oldest first, and their tree doesn't depend on how it was made" (
  changes: List<(Id, Bool)>,
) {
  var readers: Readers? = none, plain = Set<Int>()
  for (id, is_added) in changes {
    if is_added {
      readers = added(readers, id)
      plain.add(id)
    } else if readers is some(tree) {
      readers = tree.minus(TransactionId(id))
      plain.swap_remove(id)
    }

    ids = plain.keys().sorted()
    expect listed(readers) == ids and (readers?.size() else 0) == ids.size
    expect readers == tree_of(ids)
  }
}

test "readers that come in order still make a shallow tree" {
  ids = List.filled_by(1024, id => id)
  expect tree_of(each(ids, ids.reversed())).map(tree => depth(tree)) == 10
}
