# Notes

## Open questions about the spec
- **Is a deadlock one circle, or every circle that a wait closes?** Here it's one circle. They are
  broken one at a time, shortest first, and the oldest is spared in the circle that's being broken.
  So a victim may have been the oldest of a second circle, which its rewind happens to break too.
- **When does a victim resume?** The spec doesn't say, and if it resumed at once, two transactions
  could rewind each other for ever. Here it resumes when the oldest of its circle has ended.
- **What would full restarts have cost?** They lead to other deadlocks, so there are two answers.
  `run` counts what restarting the same victims would have lost. `compare` really runs both ways.

## Rules that must always hold
1. A victim rewinds to its latest savepoint that frees the contested lock.
2. Its variables, writes and lock modes return exactly to what they were there.
3. The oldest transaction in a deadlock is never the victim. Of the others, the cheapest is.
4. Nobody sees or overwrites unfinished work: the data and the printed lines are those of running
   the transactions one after another, in the order that they ended.
5. No session waits, or is rewound, for ever.
6. A commit that was reported survives a crash or a power cut, and no commit is ever half saved.
7. A transaction never keeps more savepoints than the limit.
