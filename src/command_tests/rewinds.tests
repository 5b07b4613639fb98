// Which member of a circle is rewound, how far, and what it then does again.
import server/scenarios { run_command }
import ../main { printed, with_tool }

test "a member that's only in a queue is never the victim" with scenarios {
  text = `
    session holder { read x = k; for i in 1 to 20 {} write j = 1 }
    session writer { for i in 1 to 5 {} write k = 2 }
    session reader { write j = 3; for i in 1 to 10 {} read x = k; print x }
    `
  with_tool(() => {
    expect run_command("run db -", input: text) == printed(`
      deadlock: holder waits for reader on j, reader queues behind writer on k, writer waits for holder on k
        holder is the oldest
        writer holds no contested lock
        reader rewinds to line 3, and loses 12 of 12 steps
      holder committed 1 write after 23 steps
      writer committed 1 write after 7 steps
      reader: 2
      reader committed 1 write after 14 steps
      56 steps, 1 deadlock: 3 committed, 0 aborted, 0 failed
      rewinds lost 12 steps where restarting the same victims would have lost 12: 0 steps saved
      `)
  })
}

test "a victim that lets a reader in keeps its shared lock, and loses its write" with scenarios {
  text = `
    session elder { write a = 1; for i in 1 to 20 {} read x = k; print "k is", x }
    session younger {
      read x = k
      for i in 1 to 4 {}
      write k = x + 5
      read y = a
      print x, y
    }
    `
  with_tool(() => {
    expect run_command("run db -", input: text) == printed(`
      deadlock: elder waits for younger on k, younger waits for elder on a
        elder is the oldest
        younger rewinds to line 5, and loses 1 of 7 steps
      elder: k is 0
      elder committed 1 write after 24 steps
      younger: 0 1
      younger committed 1 write after 9 steps
      34 steps, 1 deadlock: 2 committed, 0 aborted, 0 failed
      rewinds lost 1 step where restarting the same victims would have lost 7: 6 steps saved
      `)
  })
}

test "a victim's variables and writes come back through savepoints that were dropped"
    with scenarios {
  text = `
    session elder { write gate = 1; for i in 1 to 40 {} write k[5] = 50 }
    session younger {
      sum = 0
      for i in 1 to 8 {
        sum = sum + i
        write k[i] = sum; write last = i
        print sum
      }
      read g = gate
    }
    `
  with_tool(() => {
    expect run_command("run db - --savepoints 2", input: text) == printed(`
      deadlock: younger waits for elder on gate, elder waits for younger on k[5]
        elder is the oldest
        younger rewinds to line 6, and loses 34 of 42 steps
      elder committed 2 writes after 43 steps
      younger: 1
      younger: 3
      younger: 6
      younger: 10
      younger: 15
      younger: 21
      younger: 28
      younger: 36
      younger committed 9 writes after 43 steps
      120 steps, 1 deadlock: 2 committed, 0 aborted, 0 failed
      rewinds lost 34 steps where restarting the same victims would have lost 42: 8 steps saved
      `)
  })
}

test "a circle is found past a crowd that isn't in it" with scenarios {
  crowd = List.filled_by(40, at => "r{at + 1}")
  text = """
    session elder \{ write a = 1; for i in 1 to 30 \{} write k = 1 }
    {crowd.map(name => "session {name} \{ read x = k; for i in 1 to 60 \{} }").join("\n")}
    session late \{ for i in 1 to 3 \{} read x = k; read y = a; print x, y }
    """
  with_tool(() => {
    expect run_command("run db -", input: text) == printed("""
      deadlock: elder waits for late on k, late waits for elder on a
        elder is the oldest
        late rewinds to line 42, and loses 1 of 5 steps
      {crowd.map(name => "{name} committed 0 writes after 62 steps").join("\n")}
      elder committed 2 writes after 33 steps
      late: 1 1
      late committed 0 writes after 7 steps
      2,521 steps, 1 deadlock: 42 committed, 0 aborted, 0 failed
      rewinds lost 1 step where restarting the same victims would have lost 5: 4 steps saved
      """)
  })
}
