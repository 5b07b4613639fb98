# Two long procedures sweep the accounts from opposite ends, and overlap in the middle.
session interest {
  for i in 1 to 600 {
    read balance = account[i] exclusive
    write account[i] = balance + balance / 100
  }
}

session fees {
  taken = 0
  for n in 0 to 499 {
    read balance = account[1000 - n] exclusive
    write account[1000 - n] = balance - 2
    taken = taken + 2
  }
  write income = taken
  print "took", taken
}
