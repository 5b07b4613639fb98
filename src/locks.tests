const key = Key { name: "k" }

type Owner = Int where 1 <= it <= 4
type Move = ask(Owner, is_exclusive: Bool) | withdraw(Owner) | weaken(Owner, Mode)

fn LockTable.granted(edit self) -> List<Int> { @grant(key).map(request => Int(request.owner)) }

fn LockTable.ask(edit self, owner: Int, mode: Mode) -> List<Int> {
  @request(key, Request { owner: TransactionId(owner), mode })
  @granted()
}

fn LockTable.lower(edit self, owner: Int, mode: Mode) -> List<Int> {
  @weaken(key, TransactionId(owner), mode)
  @granted()
}

test "readers share, and a writer waits for the last of them" {
  var locks = LockTable.new()
  expect locks.ask(1, :shared) == [1] and locks.ask(2, :shared) == [2]
  expect locks.ask(3, :exclusive) == []
  expect locks.lower(1, :unlocked) == [] and locks.lower(2, :unlocked) == [3]
  expect locks.lower(3, :unlocked) == [] and locks.locks.is_empty()
}

test "the oldest waiter goes first" {
  var locks = LockTable.new()
  expect locks.ask(4, :exclusive) == [4]
  expect locks.ask(3, :exclusive) == [] and locks.ask(2, :exclusive) == []
  expect locks.lower(4, :unlocked) == [2]
}

test "a reader passes a younger writer, but not an older one" {
  var locks = LockTable.new()
  expect locks.ask(4, :shared) == [4] and locks.ask(2, :exclusive) == []
  expect locks.ask(1, :shared) == [1] and locks.ask(3, :shared) == []
  locks.withdraw(key, TransactionId(2))
  expect locks.granted() == [3]
}

test "the only reader can upgrade, and its downgrade lets readers in" {
  var locks = LockTable.new()
  expect locks.ask(3, :shared) == [3] and locks.ask(2, :exclusive) == []
  expect locks.ask(3, :exclusive) == [3] and locks.ask(1, :shared) == []
  expect locks.lower(3, :shared) == [1]
  expect locks.mode(key, TransactionId(3)) == :shared
}

test "a writer is alone, and every waiter waits for somebody" (moves: List<Move>) {
  var locks = LockTable.new(), waiting = Map<TransactionId, Mode>()
  for move in moves {
    match move {
      :ask(number, is_exclusive) => {
        owner = TransactionId(number)
        mode: Mode = if is_exclusive { :exclusive } else { :shared }
        if waiting.has(owner) or locks.mode(key, owner).strength >= mode.strength { continue }
        locks.request(key, Request { owner, mode })
        waiting[owner] = mode
      }
      :withdraw(number) => if waiting.swap_remove(TransactionId(number)) is not none {
        locks.withdraw(key, TransactionId(number))
      }
      :weaken(number, mode) => locks.weaken(key, TransactionId(number), mode)
    }

    for request in locks.grant(key) {
      expect waiting.swap_remove(request.owner) == locks.mode(key, request.owner)
    }

    modes = [1, 2, 3, 4].map(number => locks.mode(key, TransactionId(number)))
    expect not modes.has(:exclusive) or modes.count(mode => mode is :unlocked) == 3
    for owner, mode in waiting {
      request = Request { owner, mode }
      expect (locks.conflicting_holders(key, request) + locks.waiters_ahead(key, request)).size > 0
    }
  }
}
