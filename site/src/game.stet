// The stone that's being played.
import router
import ./boulder { Boulder, StoneNumber }

pub var number: StoneNumber = number_in_address() else random_number()
pub var rough: Frozen<Boulder> = Frozen.of(boulder.quarry(@number))

fn number_in_address() -> StoneNumber? { StoneNumber.of(try (try router.query("stone")).to_int()) }

fn random_number() -> StoneNumber { 1 + Random.below(99_999) }
