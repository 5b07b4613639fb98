# Reviews

## 2027-01-08, at 92246b9
Two bugs, both of speed. I saw no wrong answer and no panic, and no reported commit was lost from
files that were left alone.

### Bugs
**1. One writer in a large crowd turns 2 s into nearly 3 minutes, with no deadlock.** Reports sweep
the accounts, tellers read a fee and then an account `exclusive`, and others just read the fee.

    echo 'session s { for i in 1 to 100 { write account[i] = 100 } }' | rewind run db -
    awk -v n=3000 'BEGIN {
      for (i = 0; i < n; i++) print "session r" i " { for n of account { read b = account[n] } }"
      for (i = 0; i < n; i++) print "session t" i " { read f = fee; for j in 1 to 100 {} n = " \
        i % 10 + 1 "; read b = account[n] exclusive; write account[n] = b - f }"
      print "session boss { for j in 1 to 110 {} write fee = 3 }"
      for (i = 0; i < n; i++) print "session q" i " { for j in 1 to 120 {} read f = fee }"
    }' | rewind run db - --quiet --group 500

It should take seconds. README.md sets no limit on sessions, the script follows its advice on
`exclusive`, and test/queues.sh expects seconds of 9,000 queued sessions. Without `boss`, who has 112
of the 1,284,112 steps, it takes 1.9 s. With `boss` it took **168 s**, and reported 0 deadlocks. It
took 5 s with n=1000, so the time grows with about the cube of the crowd.

**2. A session's time grows with the square of the number of `for` loops in its text.** Scripts have
no lists, so a job for a given list of accounts is generated with a line for each.

    echo 'session s { for i in 1 to 100000 { for d in 1 to 3 { write entry[i][d] = 1 } } }' |
      rewind run db -
    awk 'BEGIN {
      print "session purge {"
      for (i = 1; i <= 100000; i++)
        printf "for d of entry[%d] exclusive { delete entry[%d][d] } commit\n", i, i
      print "}"
    }' | rewind run db - --quiet --group 500

It should take about a second, as the same deletes and commits do with one outer loop (1.1 s), or
with a `while` on each of the 100,000 lines (1.0 s). It took **66 s**, where 25,000 lines took 3.5 s
and 50,000 took 14 s. Without the commits it took 51 s.

### For the owner to decide
These are named in README.md or NOTES.md, or could be meant, so I don't count them as bugs.
- **A copy that's cut short gives old balances with no warning.** After examples/setup.txt, and
  examples/fees.txt with `--group 500`, I cut commits.0 to 24,000 bytes. `show` gave every account 500
  and not 498, and said nothing. Cut to 4,096 bytes, it showed an empty database and exited with 0.
  Groups raise the cost: zeros over the log's last used 512-byte block dropped a group of 5,000
  reported commits. `run` warns that it's removing a partial record. Should `show` and `compare`
  warn too, and should a log that's shorter than a finished run left it be refused?
- **`run` can overstate what savepoints saved, fourfold in one try.** For 300 sessions that each update
  50 of 1,000 accounts, it said 42,615 steps saved, where `compare` measured 9,869. Its line does say
  what it supposes.
- **A loop that crosses other loops' stretches is slow even if it finds nothing.** While one session
  held 20,000 separate stretches of `slot`, 1,000 rounds of `for n of slot {} commit` took 36 s.
- **Opening a database syncs three times,** which is the open question in NOTES.md. 21,000 commits
  that write took 3,003, 45 and 4 syncs with groups of 7, 500 and 100,000. I see no harm in that.
- **A script that begins with a byte-order mark is refused,** with "expected `session`" at 1:1, where
  the user sees that very word.

### What I tried
- 35,000 drawn scripts of 2 to 20 sessions, with 250,000 deadlocks between them, nested loops over
  keys, aborts, failures, seeds and limits from 0 to 1,000. Their lines, each transaction's steps and
  the data matched a serial interpreter that I wrote, and were the same for two sizes of group.
- 120 kills of a run with groups of 1, 7 and 500, and `show` beside it. Every reported commit was
  kept, in whole groups. One group of 1.2 million commits, with 1,000-letter keys, was saved and read.
- Flipped bits and zeroed blocks all through the log, and each file removed or emptied, before and
  after a compaction. The folder removed, replaced or overwritten during a run, which stops it with 3.
  A second run, links, a full or closed output, and `show` piped through awk into `run`.
- Both ends of the 64-bit numbers, the edges of each option, and names that look like keywords.

## 2027-01-08, second review, at e244c54
The code is the same as above, so I looked elsewhere, and the two bugs above are still open. I found
three more, all of speed. I saw no wrong answer and no panic, and no disk fault lost a reported commit.

### Bugs
Each begins with no database.

**1. With savepoints on, one session's time grows with the square of the separate stretches that its
loops have locked.** This books a slot on each day that's free.

    echo 'session s { for d in 1 to 200000 {
      taken = 0
      for t in d * 10000 + 900 to d * 10000 + 1000 of booking { taken = 1 }
      if not taken { write booking[d * 10000 + 930] = 1 }
    } }' | rewind run db - --quiet

It should take seconds, as it does with `--savepoints 0` (1.6 s), or with the keys `booking[d][t]`
(3 s). There's no other session, no loop crosses another's stretch, and README.md only warns of limits
in the thousands. With the default limit it took **95 s**, where 50,000 days took 6 s and 100,000 took
24 s. With `--savepoints 1`, I stopped it unfinished after **450 s**.

**2. Short transactions are slowed by another session's stretches, even ones that they never touch.**

    echo 'session audit { for d in 1 to 50000 {
      for t in d * 10000 + 900 to d * 10000 + 1000 of booking {}
    } }
    session clerk { for d in 1 to 50000 { for t in 900 to 1000 of booking {} commit } }' |
      rewind run db - --quiet

It should take seconds, as it does if the clerk's loop is `of other` (6 s, nearly all of it bug 1).
Nobody waits or writes. README.md and the first review only name a loop that crosses other loops'
stretches, and the clerk's crosses none. It took **184 s** for 250,002 steps, and 42 s with 25,000
rounds each.

**3. A plain queue for one key takes time by the square of its length.** A day's payments are
generated with a session for each.

    awk 'BEGIN { for (i = 0; i < 100000; i++)
      print "session s" i " { read t = till exclusive; write till = t + 1 }"
    }' | rewind run db - --quiet --group 500

It should take seconds, as the same sessions do if each joins `after` twice its number (0.7 s).
README.md sets no limit on sessions, and this follows its advice on `exclusive`. It took **90 s** with
no deadlock, where 10,000 sessions took 1 s and 30,000 took 8 s. Unlike the first review's crowd, it
has no shared lock and no loop.

### For the owner to decide
- **`run` can report a large saving where savepoints made things worse.** README.md warns that
  restarts "may lose much less", but even the sign can be wrong. With this script, `run` said 268,311
  steps saved, and `compare` said that restarts did better by 113,074.

      awk 'BEGIN { for (i = 1; i <= 1000; i++) print "session s" i " { r = " i "; for j in 1 to 50 {",
        "r = r * 48271 % 2147483647; read b = account[r % 1000] exclusive;",
        "write account[r % 1000] = b + 1 } }" }'

- **`run` can understate what it drops from a damaged log.** After 40,000 commits, I zeroed commits.0
  from 256 KiB to past its end. NOTES.md allows losing those 34,572 commits, but `run` warned only that
  it was removing 18 bytes, and exited with 0.
- **A comment doesn't end at a lone carriage return.** A script with such line ends that begins with a
  comment, as the examples do, runs nothing and exits with 0. CR LF works.

### What I tried
- 730 runs of `run` and `show` with a fault injected by strace at each call in turn: failed reads,
  writes, syncs, truncations and opens, a full disk, and kills, through compactions. Each `run` left
  just the reported commits, or after a kill one more group, and the next run worked. File size limits
  stopped it with 3, and it said truly that the group wasn't saved.
- Zeros of 4 KiB to 6 MiB in the middle of a log, some with a read error too, which were all refused.
  All 16 pairs of the two files from four generations, and a compaction of an empty database.
- 100 races of four runs to create one database, SIGINT, SIGTERM and SIGHUP with a group open, closed
  standard streams, a database inside another, odd paths, and scripts from a pipe.
- Odd text and comment signs in strings, empty blocks, the largest `after`, and the lowest number
  divided by -1.
- Some 20 other large jobs, which took seconds or less: opposed and trailing sweeps of 100,000 keys,
  20,000 tellers against one long job, 200,000 sessions that join in turn, and keys that might collide.
