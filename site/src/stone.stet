// A stone as the rules see it, which is a cube of cells. Nothing can change one once it's made.
import ./grid { Plane }
import ./tally { Tally }

pub type Cell = air | rock | jade

pub type Stone { pub readonly cells: List<Cell>, pub readonly whole: Tally }
  // The truth is an exact count of the green cells among all the stone's cells.
  claim @whole.green == @cells.count(cell => cell == :jade)
  claim @whole.cells == @cells.count(cell => cell != :air)

pub fn Stone.new(take cells: List<Cell>) -> Stone {
  claim result.cells == cells

  var green = 0, solid = 0
  for cell in cells {
    if cell == :jade { green += 1 }
    if cell != :air { solid += 1 }
  }

  Stone { cells, whole: Tally { green, cells: solid } }
}

// Counts the cells that a cut along this plane lays bare.
pub fn Stone.face(self, plane: Plane) -> Tally {
  claim result.green == range_list(0, @cells.size).count(i => @cells[i] == :jade and plane.holds(i))
  claim result.cells == range_list(0, @cells.size).count(i => @cells[i] != :air and plane.holds(i))

  var green = 0, solid = 0
  for index in 0..@cells.size {
    if @cells[index] != :air and plane.holds(index) {
      solid += 1
      if @cells[index] == :jade { green += 1 }
    }
  }

  Tally { green, cells: solid }
}
