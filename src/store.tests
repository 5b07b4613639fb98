import system { FakeDisk }
import ./keys { Key }

with Fs, Disk, FileInfo, FileControl = FakeDisk.new()

fn item(index: Int) -> Key { Key { name: "item", indexes: [index] } }

test "commits survive a power cut" {
  var store = open("db")
  store.commit("a", [Change { key: item(1), value: 10 }, Change { key: item(2), value: 20 }])
  store.commit("a", [Change { key: item(1), value: none }, Change { key: item(2), value: 21 }])
  expect store.values == Map.of_pairs([(item(2), 21)])

  Disk.restart(each(0..10))
  expect load("db") == store.values
}

test "a checkpoint keeps every key, and drops the log before it" {
  var store = open("db")
  store.log.set_checkpoint_size(1)
  count = keys_per_checkpoint_record + each(0, 1)
  var changes = List<Change>()
  for round in 0..8 {
    changes = List.filled_by(count, index => Change { key: item(index), value: round + index })
    store.commit("a", changes)
  }

  expect load("db") == Map.of_pairs(List.filled_by(count, index => (item(index), 7 + index)))
  expect Fs.files.values().sum(file => file.size) < 6 * encode(changes).size
}

test "a commit that doesn't fit on the disk changes nothing" {
  var store = open("db")
  Fs.free_bytes = 0
  changes = List.filled_by(20_000, index => Change { key: item(index), value: index })
  expect store.commit("a", changes) fails _
  expect store.values.is_empty() and load("db").is_empty()
}

const first_change = Change { key: item(0), value: -1 }

// Returns a store with this many keys, whose next commit makes a checkpoint.
fn with_checkpoint_due(count: Size) -> Store {
  var store = open("db")
  store.commit("a", List.filled_by(count, index => Change { key: item(index), value: index }))
  store.log.set_checkpoint_size(1)
  store
}

// The log moves to its other file at each checkpoint.
fn has_checkpoint() -> Bool {
  Fs.files["db/commits.1"].size > Fs.files["db/commits.0"].size
}

const max_disk_changes = 12

test "the tests below reach every change to the disk in a commit and its checkpoint" {
  var store = with_checkpoint_due(500)
  changes_before = Disk.changes_tried
  expect not has_checkpoint()
  store.commit("a", [first_change])
  expect has_checkpoint() and Disk.changes_tried - changes_before <= max_disk_changes
}

test "a power cut at any point of a checkpoint keeps every key" {
  var store = with_checkpoint_due(500)
  before = copy store.values
  Disk.power_loss_after = each(0..=max_disk_changes)
  var is_saved = true
  store.commit("a", [first_change]) catch _ { is_saved = false }

  Disk.restart(each(0..10))
  var after = copy before
  after[item(0)] = -1
  expect load("db") == after or (not is_saved and load("db") == before)
}

test "a failure at any point of a checkpoint loses nothing, and later commits are kept" {
  var store = with_checkpoint_due(500)
  var expected = copy store.values
  Fs.failing_changes = [each(0..=max_disk_changes)]
  for index in 0..3 {
    store.commit("a", [Change { key: item(index), value: -1 }]) catch e {
      expect e.failure.had_no_effect()
      continue
    }

    expected[item(index)] = -1
  }

  Disk.restart(each(0..10))
  expect load("db") == expected and expected.count((_, value) => value == -1) >= 2
}

test "a checkpoint that doesn't fit on the disk loses nothing" {
  var store = with_checkpoint_due(500)
  Fs.free_bytes = 1000
  store.commit("a", [first_change])
  store.commit("a", [Change { key: item(1), value: -2 }])
  expect not has_checkpoint()

  Disk.restart(each(0..10))
  found = load("db")
  expect found == store.values and (found.size, found[item(0)], found[item(1)]) == (500, -1, -2)
}

test "a reader tries 100 times, and then gives up" {
  var store = open("db")
  store.commit("a", [first_change])
  for _ in 0..99 { Disk.read_at.answer_next(:failed(:busy)) }
  expect load("db") == store.values

  for _ in 0..100 { Disk.read_at.answer_next(:failed(:busy)) }
  expect load("db") fails error.Error { cause: :busy, .. }
}

// With only three keys, a group often writes and deletes the same one.
type Slot = Int where 0 <= it <= 2
type SmallGroup = Int where 1 <= it <= 4

test "the disk has the commits of each full group, and a flush saves the rest" (
  commits: List<List<(Slot, Int?)>>,
  group_size: SmallGroup,
  has_checkpoints: Bool,
) {
  var store = open("db", group_size)
  if has_checkpoints { store.log.set_checkpoint_size(1) }
  var latest = Values(), on_disk = Values(), writers = 0
  for writes in commits {
    changes = writes.map(((slot, value)) => Change { key: item(slot), value })
    store.commit("a", changes)
    keys.apply(edit latest, changes)
    writers += Int(not writes.is_empty())
    if writers % group_size == 0 { on_disk = latest }
    expect store.values == latest and store.unsaved_commits == writers % group_size
    expect load("db") == on_disk
  }

  store.flush()
  Disk.restart(0)
  expect load("db") == latest and store.unsaved_commits == 0
}

test "a group saves a key once, however often it was written" {
  var store = open("db", 5000)
  for value in 0..1000 { store.commit("a", [Change { key: item(0), value }]) }
  expect store.unsaved_changes() == [Change { key: item(0), value: 999 }]
}

test "a group that doesn't fit on the disk saves none of its commits" {
  var store = open("db", 2)
  store.commit("a", [first_change])
  Fs.free_bytes = 0
  changes = List.filled_by(20_000, index => Change { key: item(index), value: index })
  expect store.commit("b", changes) fails GroupNotSaved { first_session: "a", commits: 2, .. }
  expect store.values == Map.of_pairs([(item(0), -1)]) and store.unsaved_commits == 1
  expect load("db").is_empty()
}
