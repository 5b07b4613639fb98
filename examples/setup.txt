# Opens a thousand accounts.
session setup {
  for i in 1 to 1000 { write account[i] = 500 }
}
