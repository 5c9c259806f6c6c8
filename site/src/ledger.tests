fn entry(stone: StoneNumber, estimate: u8, faces: u16, truth: u16) -> Entry {
  Entry { stone, report: Report { estimate: Int(estimate), faces: Int(faces), truth: Int(truth) } }
}

test "errors in opposite directions cancel in the lean, but not in the size" {
  ledger = Ledger { entries: [entry(1, 30, 200, 211), entry(2, 10, 200, 210)] }
  summary = ledger.summary() else panic("the ledger has entries")
  expect summary.reading == Average { size: 100, lean: 0 }
  expect summary.sampling == Average { size: 11, lean: -11 }
  expect summary.lesson() == :eye
}

test "only the last ten stones are averaged" {
  var ledger = Ledger { entries: [entry(1, 100, 0, 0), entry(2, 30, 200, 200)] }
  for stone in 3..=11 { ledger.enter(entry(stone, 20, 200, 200)) }
  expect ledger.summary()?.reading.size == 10
}

test "a stone that was cleared away isn't entered again" {
  var ledger = Ledger {}
  for stone in 1..=2 {
    ledger.enter(entry(stone, 30, 200, 211))
    ledger.clear()
  }

  for stone in 1..=3 { ledger.enter(entry(stone, 21, 200, 211)) }
  expect ledger.entries == [entry(3, 21, 200, 211)]
}

expect Ledger {}.summary() is none
