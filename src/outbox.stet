// Holds a run's lines back while any commit is unsaved, since a crash could still undo what they
// say. Even a transaction that wrote nothing may have printed what it read from such a commit.
import ./store { Store }

pub type Outbox { held: List<Text> }

pub fn Outbox.new() -> Outbox { Outbox { held: [] } }

// Prints a line after those that are held, as soon as every commit is saved.
pub fn Outbox.add(edit self, take line: Text, saved: Store) {
  @held.push(line)
  @print_if_saved(saved)
}

pub fn Outbox.print_if_saved(edit self, saved: Store) {
  if saved.unsaved_commits > 0 { return }
  for line in @held { Console.print(line) }
  @held.clear()
}
