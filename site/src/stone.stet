// A stone as the rules see it, which is a cube of cells. Nothing can change one once it's made.
import ./grid { Direction, Plane, last_layer }
import ./tally { Tally }

pub type Cell = air | rock | jade

pub type Stone { pub readonly cells: List<Cell>, pub readonly whole: Tally }
  // The truth is an exact count of the green cells among all the stone's cells.
  claim @whole.green == @cells.count(cell => cell == :jade)
  claim @whole.cells == @cells.count(cell => cell != :air)

pub fn Stone.new(take cells: List<Cell>) -> Stone {
  claim result.cells == cells

  var green = 0, solid = 0
  for cell in cells {
    if cell == :jade { green += 1 }
    if cell != :air { solid += 1 }
  }

  Stone { cells, whole: Tally { green, cells: solid } }
}

// Counts the cells that a cut along this plane lays bare.
pub fn Stone.face(self, plane: Plane) -> Tally {
  claim result.green == range_list(0, @cells.size).count(i => @cells[i] == :jade and plane.holds(i))
  claim result.cells == range_list(0, @cells.size).count(i => @cells[i] != :air and plane.holds(i))

  var green = 0, solid = 0
  for index in 0..@cells.size {
    if @cells[index] != :air and plane.holds(index) {
      solid += 1
      if @cells[index] == :jade { green += 1 }
    }
  }

  Tally { green, cells: solid }
}

// Counts every face that could be cut in one direction, from layer -last_layer upward.
pub fn Stone.layers(self, normal: Direction) -> List<Tally> {
  claim result.size == 2 * last_layer + 1
  claim every layer in -last_layer..=last_layer {
    result[layer + last_layer] == @face(Plane { normal, layer })
  }

  // The faces in any direction make up the whole stone, so the way of counting them adds no error.
  claim result.sum(face => face.green) == @whole.green
  claim result.sum(face => face.cells) == @whole.cells

  var faces = List.filled(2 * last_layer + 1, Tally {})
  for index in 0..@cells.size {
    invariant every layer in -last_layer..=last_layer {
      faces[layer + last_layer].green
        == range_list(0, index).count(i => @cells[i] == :jade and Plane { normal, layer }.holds(i))
    }

    invariant every layer in -last_layer..=last_layer {
      faces[layer + last_layer].cells
        == range_list(0, index).count(i => @cells[i] != :air and Plane { normal, layer }.holds(i))
    }

    invariant faces.sum(face => face.green) == @cells[..index].count(cell => cell == :jade)
    invariant faces.sum(face => face.cells) == @cells[..index].count(cell => cell != :air)

    if @cells[index] == :air { continue }
    place = normal.layer_of(index) + last_layer
    faces[place] = faces[place].plus(Tally { green: Int(@cells[index] == :jade), cells: 1 })
  }

  faces
}
