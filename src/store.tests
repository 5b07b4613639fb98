import system { FakeDisk }
import ./keys { Key }

with Fs, Disk, FileInfo, FileControl = FakeDisk.new()

fn item(index: Int) -> Key { Key { name: "item", indexes: [index] } }

test "commits survive a power cut" {
  var store = open("db")
  store.commit([Change { key: item(1), value: 10 }, Change { key: item(2), value: 20 }])
  store.commit([Change { key: item(1), value: none }, Change { key: item(2), value: 21 }])
  expect store.values == Map.of_pairs([(item(2), 21)])

  Disk.restart(each(0..10))
  expect load("db") == store.values
}

test "a checkpoint keeps every key, and drops the log before it" {
  var store = open("db")
  store.log.set_checkpoint_size(1)
  count = keys_per_checkpoint_record + each(0, 1)
  var changes = List<Change>()
  for round in 0..8 {
    changes = List.filled_by(count, index => Change { key: item(index), value: round + index })
    store.commit(changes)
  }

  expect load("db") == Map.of_pairs(List.filled_by(count, index => (item(index), 7 + index)))
  expect Fs.files.values().sum(file => file.size) < 6 * encode(changes).size
}

test "a commit that doesn't fit on the disk changes nothing" {
  var store = open("db")
  Fs.free_bytes = 0
  changes = List.filled_by(20_000, index => Change { key: item(index), value: index })
  expect store.commit(changes) fails _
  expect store.values.is_empty() and load("db").is_empty()
}
