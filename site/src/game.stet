// The stone that's being played.
import router
import ./boulder { Boulder, StoneNumber }
import ./grid { Plane }
import ./polish
import ./report { Percent }
import ./round { Round }
import ./sheet { Face, Sheet }
import ./tally { Tally }

pub var number: StoneNumber = number_in_address() else random_number()
pub var rough: Frozen<Boulder> = Frozen.of(boulder.quarry(@number))
var played = Round(@rough.stone())

pub live planes = @played.cuts.map(made => made.plane)
pub live outcome = @played.report()
pub live whole = @played.stone.whole

pub fn count_at(plane: Plane) -> Tally { @played.stone.face(plane) }

pub fn face_at(plane: Plane) -> Face {
  counted = count_at(plane)
  polish.face_of(@rough, Sheet.of(plane), if counted.cells == 0 { 0 } else { counted.share() })
}

pub fn cut(plane: Plane) { @played.saw(plane) }

pub fn commit(estimate: Percent) { _ = @played.commit(estimate) }

fn number_in_address() -> StoneNumber? { StoneNumber.of(try (try router.query("stone")).to_int()) }

fn random_number() -> StoneNumber { 1 + Random.below(99_999) }
