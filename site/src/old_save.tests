import ./samples { as_practice, moves }

test "an old save is practice if another try made the ledger's entry" {
  first = moves([1, 2, 3], estimate: 28)
  ledger = Ledger { entries: [Attempt.resumed(first).entry() else panic("the try is over")] }
  expect taken_up(first, ledger) == first
  for later in [moves([1]), moves([1, 2, 3], estimate: 25)] {
    expect taken_up(later, ledger) == as_practice(later) and taken_up(later, Ledger {}) == later
  }
}

test "an old save's small cut is free, but getting a later move back makes it practice" {
  expect taken_up(moves([1, 40]), Ledger {}) == moves([1])
  expect taken_up(moves([1, 40, 3]), Ledger {}) == as_practice(moves([1]))
  expect taken_up(moves([1, 2, 40], estimate: 28), Ledger {}) == as_practice(moves([1, 2]))
}
