// The stone that's being played.
import router
import ./boulder { Boulder, StoneNumber }
import ./grid { Plane }
import ./polish
import ./round { Round }
import ./sheet { Face, Sheet }

pub var number: StoneNumber = number_in_address() else random_number()
pub var rough: Frozen<Boulder> = Frozen.of(boulder.quarry(@number))
var played = Round(@rough.stone())

pub live planes = @played.cuts.map(made => made.plane)

pub fn face_at(plane: Plane) -> Face {
  counted = @played.stone.face(plane)
  polish.face_of(@rough, Sheet.of(plane), if counted.cells == 0 { 0 } else { counted.share() })
}

pub fn cut(plane: Plane) { @played.saw(plane) }

fn number_in_address() -> StoneNumber? { StoneNumber.of(try (try router.query("stone")).to_int()) }

fn random_number() -> StoneNumber { 1 + Random.below(99_999) }
