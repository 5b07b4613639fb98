// Locks on keys. A transaction keeps its locks until it ends or is rewound.

// How strongly a key is locked.
pub table Mode | strength: Int {
  unlocked     | 0
  shared       | 1
  exclusive    | 2
}

// Whether two transactions can have these modes on one key at the same time.
pub table are_compatible(a: Mode, b: Mode) -> Bool {
  :unlocked | _         => true
  _         | :unlocked => true
  :shared   | :shared   => true
  _         | _         => false
}
