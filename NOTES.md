# Notes

## Rules that must always hold
1. A victim rewinds to its latest savepoint that frees the contested lock. Its variables, writes and
   lock modes return exactly to what they were there, gaps included.
2. The oldest transaction in a deadlock is never the victim. Of the others, the cheapest is.
3. The data, the printed lines and the keys that each loop visits are those of running the
   transactions one after another, in the order that they ended. So nobody sees or overwrites
   unfinished work, or creates, changes or deletes a key in a span that another's loop holds.
4. No session waits, or is rewound, for ever, supposing that each transaction would end if it ran
   alone.
5. A commit that was reported survives a crash or a power cut, and no commit is ever half saved. So
   nothing is printed while any commit is waiting to be saved.
6. Unless the limit is 0, each step that gains new or stronger locks gets one savepoint, before the
   first of them. With a limit of n, a transaction keeps at most n, and only a rewind drops one while
   there's room. A rewind then overshoots the contested lock by at most 2/n of the most steps that
   the transaction has had.
7. A counting `for` loop that runs to its end has run its body once for each value from its first to
   its last, in order, not counting work that was rewound.
8. A run that finishes has the same lines, in the same order, and the same exit code and data,
   whatever its `--group N` is. Apart from opening, creating and compacting the log, it waits for the
   disk at most once for every N commits that write, and once more at its end.
9. `show` and `compare` never say that there's no database in a folder that has either of its files.
10. A script does the same, and reports the same lines and columns, whichever line ends it has.
11. Twice the job takes about twice as long, whether it's a longer session, more spans locked, a
    longer queue or a larger crowd. README.md names the exceptions.

## Other rules

### Deadlocks
- A transaction's age is set when it begins, and a rewind doesn't change it. Sessions that join
  together are older in the order of the script.
- A reader never passes an older writer that's waiting, even to avoid a deadlock, so a circle can
  pass through a queue.
- A deadlock is one circle, and the oldest is spared in the circle that's being broken. So a victim
  may have been the oldest of a second circle, which its rewind breaks too.
- If a wait closes circles that have only the waiter in common, and it's the victim of any of them,
  then nobody else is rewound. Where circles share more than the waiter, a rewind may prove needless.
- A victim keeps the locks that it had at its savepoint. If one of them closes another circle, it can
  be rewound further. That counts as another deadlock, but as only one restart in the steps saved,
  to which any steps since it resumed are added.

### Scripts
- A script with a mistake runs nothing. Blocks nest 500 deep at most, and parentheses about 280.
- A body that sets its loop's variable is reported at the name that's set, with the line of the `for`.
- A variable has to be set somewhere above its first use, and is 0 until that line has run. A `for`
  loop works out its last value once.
- `/` rounds toward 0, and `%` has the sign of its left side.
- A minus sign isn't part of a number, so the lowest value is written `-9223372036854775807 - 1`.
- Overflow or division by zero discards the open transaction and ends its session. The others go on.
- `abort` and `commit` leave the variables as they are. What an aborted transaction printed is shown.
- The end of a session isn't counted as a commit if it has neither locked nor printed anything since
  its last one. A loop over keys that found none has still locked its span.
- A loop over keys works out its lower bound, its upper bound and then its given indexes, so a fault
  in an index ends the session even if the bounds leave nothing to visit.
- A test of such a loop takes turns as a `read` does: one for the locks that it lacks, however many,
  and one for the step. After a wait, it takes another for any locks beyond.

### Databases
- One `run` at a time can use a database, and a second exits with 3. `show` and `compare` can read
  beside it, and may then see a commit that hasn't been reported yet. They start again if the log is
  compacted as they read, and exit with 3 if that happens 100 times in a row. They see none of a
  group until it's written.
- A commit counts toward its group if it has a write or a delete, even one that changes nothing. A
  `--group` that doesn't fit in 64 bits is a bad option.
- If a group can't be saved, the run stops there, and says whether the group may have been kept. It
  gives the session of the group's first commit, and the number of commits if there are several. The
  lines that were waiting for that group are never printed.
- Damage before the log's end, or to a compacted part, makes every command refuse the database. Damage
  that reaches its end may look like a log that was cut short, however many commits that drops.
- In a folder with just one of the log's two files, whatever it holds, `show` and `compare` exit with
  3, change nothing and name the missing one. They may also meet that while a first `run` is creating
  the files, or after it was cut off. A link that leads to nothing counts as a missing file.
- `run` replaces the log's idle file if it's missing, and refuses to go on without the other. It
  then leaves an empty file in that one's place, so `show` and `compare` call the database damaged.
