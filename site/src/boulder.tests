test "a number always gives the same stone, and the next number gives another" {
  expect quarry(7).stone() == quarry(7).stone()
  expect quarry(7).stone().whole != quarry(8).stone().whole
}

fn fingerprint(stone: Stone) -> u32 {
  var hash: u32 = 0
  for cell in stone.cells { hash = hash *% 31 +% u32(Int(cell)) }
  hash
}

// Links, saves and ledgers all name a stone by its number, so a new version mustn't regrow it.
test "a stone of each habit has the very cells that it had when the page was first written" {
  (number, habit, expected) = each(
    (1, Habit.clouded, 893_907_889),
    (3, Habit.hearted, 1_862_493_201),
    (4, Habit.veined, 3_785_762_094),
    (8, Habit.skin_deep, 1_497_384_209),
    (99_999, Habit.pocketed, 528_783_884),
  )
  rough = quarry(number)
  expect rough.habit == habit and Int(fingerprint(rough.stone())) == expected
}

test "a boulder fits in the grid, is partly green, and shows no green outside" {
  expect_playable(quarry(each(1, 2, 3, 4, 5, 6, 99_999)).stone())
}

// These were found by growing all 99,999 stones.
test "so do the smallest, the largest, the dullest and the greenest" {
  expect_playable(quarry(each(51_810, 13_411, 16_831, 68_559)).stone())
}

test "so does a boulder with any other number" (number: StoneNumber) {
  set_time_limit(300s)
  expect_playable(quarry(number).stone())
}

fn expect_playable(stone: Stone) {
  expect 100_000 < stone.whole.cells < 180_000
  expect 20 < stone.whole.share() < 750
  for index, cell in stone.cells {
    if cell == :air { continue }
    (x, y, z) = grid.position(index)
    expect max(x.abs(), max(y.abs(), z.abs())) < grid.reach

    // The pictures stop at this radius, so a cell beyond it would be counted but never seen.
    expect F64(x * x + y * y + z * z) <= greatest_radius * greatest_radius
    if cell == :rock { continue }
    for step in [1, grid.side, grid.side * grid.side] {
      expect stone.cells[index - step] != :air and stone.cells[index + step] != :air
    }
  }
}
