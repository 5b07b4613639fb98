// The committed data. It's held in memory, and kept in a folder as a write-ahead log.
import backoff
import bytes { Bytes }
import error
import io
import server/wal
import ./keys { Change, Key, Values }

const log_name = "commits"
const log_files: List<Text> = ["{log_name}.0", "{log_name}.1"]
const keys_per_checkpoint_record = 4096
const max_load_attempts = 100

// A group of commits is a single record of the log, so a crash keeps all of it or none.
data Record { changes: List<Change> }

Record is Bytes { is_saved = true }

claim every record: Record { bytes.try_decode<Record>(bytes.encode(record)) == record }

// How many commits share a trip to the disk.
pub type GroupSize = Int where it >= 1

pub unique type Store {
  pub readonly values: Values,  // including what the unsaved commits wrote
  pub readonly unsaved_commits: Int = 0,
  unsaved_keys: Set<Key> = Set(),  // that those commits wrote or deleted
  first_session: Text = "",        // that made the first of them
  group_size: GroupSize,
  log: wal.BlockingLog,
}
  claim 0 <= @unsaved_commits < @group_size
  claim if @unsaved_commits == 0 { @unsaved_keys.is_empty() }
  claim every method { @group_size == old @group_size }

// The log didn't accept a group of this many commits.
pub data GroupNotSaved { first_session: Text, commits: Int, failure: error.Error }

// A folder has just one of the log's two files.
pub data Incomplete { missing_file: Text }

// Opens a database for writing, and creates it if it's missing. Only one process can have it open.
pub fn open(folder: Path, group_size: GroupSize = 1) -> Store {
  var values = Values()
  log = wal.open_blocking(folder, log_name, record => replay(edit values, record))
  Store { values, group_size, log }
}

// Returns what a database holds, without changing or locking it. It starts again if a run compacts
// the log meanwhile, and only fails with :busy if that keeps happening. It only fails with :missing
// if the folder has neither of the log's files.
pub fn load(folder: Path) -> Values {
  var retries = backoff.Backoff.new(max_load_attempts, first_delay: 1ms, max_delay: 100ms)
  loop {
    var values = Values()
    wal.read(folder, log_name, record => replay(edit values, record)) catch e {
      refuse_if_incomplete(folder)

      // A run may have created the log since it was found missing.
      is_new = e.cause is :missing and log_files.any(name => may_have(folder, name))
      failure = if is_new { io.error(folder, :busy).error() } else { e }
      if failure.cause is :busy and retries.wait() { continue }
      fail failure
    }

    return values
  }
}

// The missing file is looked for last, so that a run that creates both between the two looks
// doesn't seem to have left one out.
fn refuse_if_incomplete(folder: Path) {
  for at, name in log_files {
    other = log_files[1 - at]
    if may_have(folder, other) and not may_have(folder, name) {
      fail Incomplete { missing_file: name }
    }
  }
}

// A file that can't be looked at may still be there.
fn may_have(folder: Path, name: Str) -> Bool {
  stat = io.stat("{folder}/{name}") catch _ { return true }
  stat is not none
}

// The changes are in `values` at once, but only on disk once `unsaved_commits` is 0. The commit
// that fills a group saves all of it. If that fails, nothing changes.
pub fn Store.commit(edit self, session: Str, changes: [Change]) {
  spec fills_group = not changes.is_empty() and old @unsaved_commits + 1 == old @group_size
  claim if succeeds and fills_group {
    @unsaved_commits == 0 and has_appended((old self).unsaved_changes() + changes)
  }

  claim wal.BlockingLog.append.calls.size <= 1

  // Any other commit stays off the disk, and only counts if it has changes.
  claim if not fills_group {
    succeeds
      and wal.BlockingLog.append never called
      and @unsaved_commits == old @unsaved_commits + Int(not changes.is_empty())
  }

  // The harm to rule out is a write that its group forgets.
  claim if not fills_group {
    every key: Key {
      @unsaved_keys.has(key)
        == ((old @unsaved_keys).has(key) or any change in changes { change.key == key })
    }
  }

  if changes.is_empty() { return }
  if @unsaved_commits == 0 { @first_session = session }
  if @unsaved_commits + 1 == @group_size {
    @save_group(@group_size, changes)
  } else {
    keys.apply(edit @values, changes)
    for change in changes { @unsaved_keys.add(change.key) }
    @unsaved_commits += 1
  }
}

// Saves the commits of a group that isn't full, if there are any.
pub fn Store.flush(edit self) {
  claim if succeeds { @unsaved_commits == 0 }
  claim if succeeds and old @unsaved_commits > 0 { has_appended((old self).unsaved_changes()) }
  claim wal.BlockingLog.append.calls.size <= Int(old @unsaved_commits > 0)

  if @unsaved_commits > 0 { @save_group(@unsaved_commits, []) }
}

// Saves a group of this many commits, which are the unsaved ones and any that has just filled it.
// That's the only time when `values` can go into a checkpoint, since it then has nothing that the
// log lacks.
fn Store.save_group(edit self, commits: Int, last_changes: [Change]) {
  claim before wal.BlockingLog.checkpoint_if_due(_) { wal.BlockingLog.append returned _ }

  @log.append(encode(@unsaved_changes() + last_changes)) catch failure {
    fail GroupNotSaved { first_session: @first_session, commits, failure }
  }

  keys.apply(edit @values, last_changes)
  @unsaved_keys = Set()
  @unsaved_commits = 0
  @log.checkpoint_if_due(put => dump(@values, put))
}

// A key is saved once, however many of a group's commits wrote it.
fn Store.unsaved_changes(self) -> List<Change> {
  claim every key in @unsaved_keys { result.has(Change { key, value: @values.get(key) }) }
  claim every change in result {
    @unsaved_keys.has(change.key) and change.value == @values.get(change.key)
  }

  @unsaved_keys.map(key => Change { key, value: @values.get(key) })
}

spec fn has_appended(changes: [Change]) -> Bool {
  any wal.BlockingLog.append(_, record) returned _ { record == encode(changes) }
}

fn encode(take changes: List<Change>) -> List<u8> { bytes.encode(Record { changes }) }

// Returns false if the bytes aren't a record.
fn replay(edit values: Values, encoded: [u8]) -> Bool {
  record = bytes.try_decode<Record>(encoded) else return false
  keys.apply(edit values, record.changes)
  true
}

fn dump(values: Values, put: fn([u8])) {
  var batch = List<Change>()
  for key, value in values {
    batch.push(Change { key, value })
    if batch.size == keys_per_checkpoint_record {
      put(encode(copy batch))
      batch.clear()
    }
  }

  if not batch.is_empty() { put(encode(batch)) }
}
