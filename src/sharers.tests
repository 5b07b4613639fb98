type Id = Int where 0 <= it <= 40

fn listed(sharers: Sharers?) -> List<Int> {
  var ids = List<TransactionId>()
  if sharers is some(tree) { tree.list_others(TransactionId(-1), edit ids) }
  ids.map(id => Int(id))
}

fn added(sharers: Sharers?, id: Int) -> Sharers {
  if sharers is some(tree) { tree.plus(TransactionId(id)) } else { :one(TransactionId(id)) }
}

fn tree_of(ids: [Int]) -> Sharers? {
  var sharers: Sharers? = none
  for id in ids { sharers = added(sharers, id) }
  sharers
}

fn depth(sharers: Sharers) -> Int {
  :several(fork) = sharers else return 0
  1 + max(depth(fork.older), depth(fork.younger))
}

test "sharers are listed oldest first, and their tree doesn't depend on how it was made" (
  changes: List<(Id, Bool)>,
) {
  var sharers: Sharers? = none, plain = Set<Int>()
  for (id, is_added) in changes {
    if is_added {
      sharers = added(sharers, id)
      plain.add(id)
    } else if sharers is some(tree) {
      sharers = tree.minus(TransactionId(id))
      plain.swap_remove(id)
    }

    ids = plain.keys().sorted()
    expect listed(sharers) == ids and (sharers?.size() else 0) == ids.size
    expect sharers == tree_of(ids)
  }
}

test "sharers that come in order still make a shallow tree" {
  ids = List.filled_by(1024, id => id)
  expect tree_of(each(ids, ids.reversed())).map(tree => depth(tree)) == 10
}
