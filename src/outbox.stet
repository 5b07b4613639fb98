// Holds a run's lines back while any commit is unsaved, since a crash could still undo what they
// say. Even a transaction that wrote nothing may have printed what it read from such a commit.
import io
import ./store { Store }

pub type Outbox { held: List<Text> }

pub fn Outbox.new() -> Outbox { Outbox { held: [] } }

// Prints a line after those that are held, as soon as every commit is saved.
pub fn Outbox.add(edit self, take line: Text, saved: Store) {
  claim before Console.print(_) { saved.unsaved_commits == 0 }
  claim io.printed() == if saved.unsaved_commits == 0 { listing(old @held + [line]) } else { [] }
  claim @held == if saved.unsaved_commits == 0 { [] } else { old @held + [line] }

  @held.push(line)
  @print_if_saved(saved)
}

pub fn Outbox.print_if_saved(edit self, saved: Store) {
  claim before Console.print(_) { saved.unsaved_commits == 0 }
  claim io.printed() == if saved.unsaved_commits == 0 { listing(old @held) } else { [] }
  claim @held == if saved.unsaved_commits == 0 { [] } else { old @held }

  if saved.unsaved_commits > 0 { return }
  for line in @held { Console.print(line) }
  @held.clear()
}

spec fn listing(lines: [Text]) -> [u8] { lines.flat_map(line => "{line}\n".bytes) }
