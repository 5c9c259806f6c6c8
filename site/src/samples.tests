// Stones and cuts that are simple enough to count by hand.
import ./attempt { Progress }
import ./grid { Direction, Layer, Plane }
import ./reading { FaceSize, ReadFace, ReadFaces, Readings }
import ./report { Percent, Report }
import ./stone { Cell, Stone }
import ./tally { Share }

// A block of 21 by 11 by 5 cells about the center. It's green where x is 6 or more, which is 5 of
// its 21 layers.
pub fn green_ended_block() -> Stone { block(11, 5) }

// The same, but 21 by 31 by 11, so that its faces are large enough to saw.
pub fn large_block() -> Stone { block(31, 11) }

fn block(height: Int, depth: Int) -> Stone {
  Stone(List.filled_by(grid.cell_count, index => {
    (x, y, z) = grid.position(index)
    if x.abs() > 10 or y.abs() > height / 2 or z.abs() > depth / 2 { return Cell.air }
    if x >= 6 { Cell.jade } else { Cell.rock }
  }))
}

pub fn at_x(layer: Layer) -> Plane { Plane { normal: Direction { x: 1001, y: 0, z: 0 }, layer } }
pub fn at_y(layer: Layer) -> Plane { Plane { normal: Direction { x: 0, y: 1001, z: 0 }, layer } }
pub fn at_z(layer: Layer) -> Plane { Plane { normal: Direction { x: 0, y: 0, z: 1001 }, layer } }

// The cuts that the saw makes at -20, 3 and 25 in a stone that hasn't been turned.
pub fn loaf_cuts() -> [Plane; 3] {
  normal = Direction { x: 961, y: 0, z: 280 }
  [Plane { normal, layer: -20 }, Plane { normal, layer: 3 }, Plane { normal, layer: 25 }]
}

pub fn read_faces(percents: [Percent; 3], shares: [Share; 3], cells: [FaceSize; 3]) -> ReadFaces {
  faces = List.filled_by(3, place => ReadFace {
    percent: percents[place],
    share: shares[place],
    cells: cells[place],
  })

  [faces[0], faces[1], faces[2]]
}

// The report on stone 4, when it's sawn at -20, 3 and 25.
pub fn stone_4_read(percents: [Percent; 3], estimate: Percent) -> Report {
  readings = read_faces(percents, shares: [183, 321, 408], cells: [1958, 2865, 1626])
  Report { estimate, faces: 301, truth: 255, readings }
}

// Readings that have each been changed once. Those that aren't given are blank.
pub fn readings_of(percents: [Percent?]) -> Readings {
  var readings = reading.unread
  for place, percent in percents { readings[place] = readings[place].changed_to(percent) }
  readings
}

// A try at stone 4, which has no cells at 40.
pub fn moves(layers: [Layer], estimate: Percent? = none) -> Progress {
  Progress { number: 4, planes: layers.map(at_x), estimate }
}

pub fn as_practice(progress: Progress) -> Progress { Progress { ..progress, is_practice: true } }

pub fn with_readings(progress: Progress, percents: [Percent?]) -> Progress {
  Progress { ..progress, readings: readings_of(percents) }
}
