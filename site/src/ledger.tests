import ./samples { stone_4_read }

fn entry(stone: StoneNumber, estimate: u8, faces: u16, truth: u16) -> Entry {
  Entry { stone, report: Report { estimate: Int(estimate), faces: Int(faces), truth: Int(truth) } }
}

test "errors in opposite directions cancel in the lean, but not in the size" {
  ledger = Ledger { entries: [entry(1, 30, 200, 211), entry(2, 10, 200, 210)] }
  summary = ledger.summary() else panic("the ledger has entries")
  expect summary.eye == Average { size: 100, lean: 0 }
  expect summary.sampling == Average { size: 11, lean: -11 }
  expect summary.lesson() == :eye
}

test "only the last ten stones are averaged" {
  var ledger = Ledger { entries: [entry(1, 100, 0, 0), entry(2, 30, 200, 200)] }
  for stone in 3..=11 { ledger.enter(entry(stone, 20, 200, 200)) }
  expect ledger.summary()?.eye.size == 10
}

test "the ledger averages slips and costs, and a stone without readings costs nothing" {
  // The slips are +9.7, -7.1 and +0.2, which average 6.1. The readings come to 29.9%.
  erratic = Entry { stone: 4, report: stone_4_read([28, 25, 41], estimate: 45) }
  summary = Ledger { entries: [entry(1, 19, 201, 201), erratic] }.summary()
    else panic("the ledger has entries")
  expect summary.eye == Average { size: 36, lean: -7 } and summary.cost == 76
  expect summary.lesson() == :allowance
}

test "only the last ten stones' faces are plotted" {
  var ledger = Ledger {}
  for stone in 1..=2 {
    ledger.enter(Entry { stone, report: stone_4_read([stone, 32, 41], estimate: 26) })
  }

  for stone in 3..=11 { ledger.enter(entry(stone, 20, 200, 200)) }
  expect ledger.recent_faces().map(face => face.percent) == [2, 32, 41]
}

test "a stone that was cleared away isn't entered again" {
  var ledger = Ledger {}
  for stone in 1..=2 {
    ledger.enter(entry(stone, 30, 200, 211))
    ledger.clear()
  }

  for stone in 1..=3 { ledger.enter(entry(stone, 21, 200, 211)) }
  expect ledger.entries == [entry(3, 21, 200, 211)]
}

expect Ledger {}.summary() is none
