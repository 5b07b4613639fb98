# Commits after each account, so that nobody waits long for it. Try it with --group 500.
session fees {
  for n of account exclusive {
    read balance = account[n]
    write account[n] = balance - 2
    commit
  }
}
