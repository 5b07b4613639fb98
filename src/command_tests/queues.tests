// The order in which waiting sessions get a lock.
import server/scenarios { run_command }
import ../main { printed, with_tool }

test "a queue is served oldest first, and not in the order that it was joined" with scenarios {
  text = `
    session first { write till = 1; for i in 1 to 20 {} }
    session slow { for i in 1 to 8 {} read t = till exclusive; write till = t * 10 + 2; print t }
    session middle { for i in 1 to 4 {} read t = till exclusive; write till = t * 10 + 3; print t }
    session quick { read t = till exclusive; write till = t * 10 + 4; print t }
    session last after 100 { read t = till; print t }
    `
  with_tool(() => {
    expect run_command("run db -", input: text) == printed(`
      first committed 1 write after 22 steps
      slow: 1
      slow committed 1 write after 12 steps
      middle: 12
      middle committed 1 write after 8 steps
      quick: 123
      quick committed 1 write after 3 steps
      last: 1234
      last committed 0 writes after 2 steps
      47 steps, 0 deadlocks: 5 committed, 0 aborted, 0 failed
      `)
  })
}

test "a writer gets in after the readers before it, and before those behind it" with scenarios {
  report = "for n of account \{ read b = account[n] }"
  teller = "read b = account[n] exclusive; write account[n] = b - f; print b, f"
  text = """
    session open \{ write fee = 1; for i in 1 to 8 \{ write account[i] = 100 } }
    session r1 after 1000 \{ {report} }
    session r2 after 1000 \{ {report} }
    session t1 after 1000 \{ read f = fee; for j in 1 to 4 \{} n = 1 % 2 + 1; {teller} }
    session t2 after 1000 \{ read f = fee; for j in 1 to 4 \{} n = 2 % 2 + 1; {teller} }
    session t3 after 1000 \{ read f = fee; for j in 1 to 4 \{} n = 3 % 2 + 1; {teller} }
    session boss after 1000 \{ for j in 1 to 5 \{} write fee = 3 }
    session q1 after 1000 \{ for j in 1 to 7 \{} read f = fee; print f }
    session q2 after 1000 \{ for j in 1 to 7 \{} read f = fee; print f }
    """
  with_tool(() => {
    expect run_command("run db -", input: text) == printed(`
      open committed 9 writes after 18 steps
      r1 committed 0 writes after 17 steps
      r2 committed 0 writes after 17 steps
      t2: 100 1
      t2 committed 1 write after 10 steps
      t1: 100 1
      t1 committed 1 write after 10 steps
      t3: 99 1
      t3 committed 1 write after 10 steps
      boss committed 1 write after 7 steps
      q1: 3
      q1 committed 0 writes after 10 steps
      q2: 3
      q2 committed 0 writes after 10 steps
      109 steps, 0 deadlocks: 9 committed, 0 aborted, 0 failed
      `)
  })
}
