# Notes

## Open questions about the spec
None.

## Rules that must always hold
1. A victim rewinds to its latest savepoint that frees the contested lock.
2. Its variables, writes and lock modes return exactly to what they were there, gaps included.
3. The oldest transaction in a deadlock is never the victim. Of the others, the cheapest is.
4. Nobody sees or overwrites unfinished work: the data and the printed lines are those of running
   the transactions one after another, in the order that they ended.
5. No session waits, or is rewound, for ever, supposing that each transaction would end if it ran
   alone. One that polls a key without a `commit` keeps its lock, so the key's writer never gets in.
6. A commit that was reported survives a crash or a power cut, and no commit is ever half saved. So
   with `--group`, nothing is printed while any commit is waiting to be saved.
7. Unless the limit is 0, each step that gains new or stronger locks gets one savepoint, before the
   first of them. A transaction never keeps more than the limit, and only a rewind drops one while
   there's room.
8. With a limit of n, a rewind overshoots the contested lock by at most 2/n of the most steps that
   the transaction has had.
9. A counting `for` loop that runs to its end has run its body once for each value from its first to
   its last, in order, not counting work that was rewound.
10. `show` and `compare` never say that there's no database in a folder that has either of its files.
11. A loop over keys visits exactly those that it would if the transactions had run one after
    another, in the order that they ended.
12. Nobody else can create, change or delete a key in the stretch that such a loop holds.
13. A run that finishes prints the same lines in the same order, exits with the same code and leaves
    the same data, whatever its `--group` is.
14. Apart from opening, creating and compacting the log, a run with `--group N` waits for the disk at
    most once for every N commits that write, and once more at its end.
15. A script does the same, and reports the same lines and columns, whichever line ends it has.
16. Twice the job takes about twice as long, whether it's a longer session, more stretches locked, a
    longer queue or a larger crowd. README.md names the exceptions.

## Other rules
- A deadlock is one circle, and the oldest is spared in the circle that's being broken. So a victim
  may have been the oldest of a second circle, which its rewind breaks too.
- A victim resumes when the oldest of its circle has ended. The locks that it keeps meanwhile cause
  more deadlocks, so in a crowd restarts can do better.
- There's no limit on the number of sessions.
- A transaction's age is set when it begins, and a rewind doesn't change it. Sessions that join
  together are older in the order of the script.
- Of two members that would lose the same number of steps, the younger is the victim.
- If a wait closes circles that have only the waiter in common, and it's the victim of any of them,
  then nobody else is rewound. Where circles share more than the waiter, a rewind may prove needless.
- Locks go to the oldest waiter first. A reader never passes an older writer that's waiting, even to
  avoid a deadlock, so a circle can pass through a queue. A member that holds no contested lock is
  never the victim.
- A victim keeps the locks that it had at its savepoint. If one of them closes another circle, it can
  be rewound further. That counts as another deadlock, but as only one restart in the steps saved,
  to which any steps since it resumed are added.
- `abort` and `commit` leave the variables as they are. What an aborted transaction printed is shown.
- Overflow or division by zero discards the open transaction and ends its session. The others go on.
- `/` rounds toward 0, and `%` has the sign of its left side.
- A minus sign isn't part of a number, so the lowest value is written `-9223372036854775807 - 1`.
- A variable has to be set somewhere above its first use, and is 0 until that line has run. A `for`
  loop works out its last value once.
- A loop over keys works out its lower bound, its upper bound and then its given indexes, so a fault
  in an index ends the session even if the bounds leave nothing to visit.
- A test of such a loop takes turns as a `read` does: one for the locks that it lacks, however many,
  and one for the step. After a wait, it takes another for any locks beyond.
- A body that sets its loop's variable is reported at the name that's set, with the line of the `for`.
- A script with a mistake runs nothing. Blocks nest 500 deep at most, and parentheses about 280.
- The end of a session isn't counted as a commit if it has neither locked nor printed anything since
  its last one. A loop over keys that found none has still locked its stretch.
- One `run` at a time can use a database, and a second exits with 3. `show` and `compare` can read
  beside it, and may then see a commit that hasn't been reported yet. They start again if the log is
  compacted as they read, and exit with 3 if that happens 100 times in a row. They see none of a
  group until it's written.
- A commit counts toward its group if it has a write or a delete, even one that changes nothing.
- `--group` is a 64-bit integer, like any other value. A larger one is a bad option.
- If a group can't be saved, the run stops there, and says whether the group may have been kept. It
  gives the session of the group's first commit, and the number of commits if there are several. The
  lines that were waiting for that group are never printed.
- A log that has lost its end looks like a crash, so the commits that were there are dropped, however
  many. Damage before its end, or to a compacted part, makes every command refuse the database.
- In a folder with just one of the log's two files, whatever it holds, `show` and `compare` exit with
  3, change nothing and name the missing one. They may also meet that while a first `run` is creating
  the files, or after it was cut off. A link that leads to nothing counts as a missing file.
- `run` replaces the log's idle file if it's missing, and refuses to go on without the other. It
  then leaves an empty file in that one's place, so `show` and `compare` call the database damaged.
