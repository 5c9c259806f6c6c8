test "a number always gives the same stone, and the next number gives another" {
  expect quarry(7).stone() == quarry(7).stone()
  expect quarry(7).stone().whole != quarry(8).stone().whole
}

test "a boulder fits in the grid, is partly green, and shows no green outside" {
  number = each(1, 2, 3, 4, 5, 6, 99_999)
  stone = quarry(number).stone()
  expect 60_000 < stone.whole.cells < 180_000
  expect 20 < stone.whole.share() < 750
  for index, cell in stone.cells {
    if cell == :air { continue }
    (x, y, z) = grid.position(index)
    expect max(x.abs(), max(y.abs(), z.abs())) < grid.reach
    if cell == :rock { continue }
    for step in [1, grid.side, grid.side * grid.side] {
      expect stone.cells[index - step] != :air and stone.cells[index + step] != :air
    }
  }
}
