// The stone as it stands on the stage: whole, or in two halves that swing open like a book.
import extra/space { Mat3 }
import ./colors { Lighting }
import ./ray { Ray }
import ./scene { Opening, Scene, Turn, turn_about }
import ./sheet { Sheet }
import ./vector { Vector, vector }

// Moving the camera the other way is cheaper than moving the stone, so each piece has its own.
// `middle` is the point of the stone that's at the middle of the stage. A half is the part of the
// stone that's behind its `cut`.
pub type Piece {
  to_stone: Mat3<F64>,
  middle: Vector,
  scale: F64,
  pub readonly cut: Sheet?,
  pub readonly lighting: Lighting,
}

// How far each half swings, in radians.
const widest_swing = 1.25

pub fn pieces_of(scene: Scene) -> List<Piece> {
  origin = vector(0.0, 0.0, 0.0)
  opening = scene.opening else return [Piece(scene.turn, origin, 1.0, none)]
  [half(scene.turn, opening, 1.0), half(scene.turn, opening, -1.0)]
}

// `side` is 1 for the half that's behind the cut, and -1 for the other.
fn half(turn: Turn, opening: Opening, side: F64) -> Piece {
  (cut, amount) = (opening.face.cut, opening.amount)
  (_, up) = cut.axes()
  angle = widest_swing * amount
  swing = turn_about(up, -side * angle)

  // The halves draw apart as they swing, so that their far edges stay close but never cross. It's
  // the stone's center, and not the face's, that's this far out, so the larger half stays in view.
  apart = 38.0 * angle.sin()
  face_center = cut.center() * angle.cos() - cut.normal * (side * apart)
  middle = cut.center() - swing.inverse().rotate(face_center)
  own_cut = Sheet { normal: cut.normal * side, offset: cut.offset * side }
  Piece(turn.times(swing), middle, 1.0 + 0.1 * amount, own_cut)
}

fn Piece.new(turn: Turn, middle: Vector, scale: F64, cut: Sheet?) -> Piece {
  to_stone = Mat3.from_quat(turn.inverse())
  lamp = to_stone.apply(vector(-0.42, 0.68, 0.6))
  gleam = (lamp + to_stone.z).normalize_or_zero()
  Piece {
    to_stone,
    middle,
    scale,
    cut,
    lighting: Lighting { lamp, gleam, up: to_stone.y, eye: to_stone.z },
  }
}

// The line of sight into this piece, from a place on the stage.
pub fn Piece.ray(self, x: F64, y: F64) -> Ray? {
  origin = @middle + (@to_stone.x * x + @to_stone.y * y) * @scale
  ray = try Ray.toward_boulder(origin, -@to_stone.z)
  if @cut is some(cut) { ray.behind(cut) } else { ray }
}
