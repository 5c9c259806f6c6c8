// The stone that's being played.
import json { Json }
import router
import storage
import ./boulder { Boulder, StoneNumber }
import ./grid { Direction, Plane }
import ./ledger { Entry }
import ./polish
import ./records
import ./report { Percent }
import ./round { Cut, Round }
import ./sheet { Face, Sheet }
import ./survey
import ./tally { Tally }

// What the player has done to a stone. Each tab keeps its own, so that a reload loses no cuts and
// gives none back.
data Progress { number: StoneNumber, planes: List<Plane> = [], estimate: Percent? = none }
Progress is Json

live progress = storage.slot<Progress?>("progress", none, area: :session)

pub var number: StoneNumber = number_in_address() else random_number()
pub var rough: Frozen<Boulder> = Frozen.of(boulder.quarry(@number))
var played = resumed(@number, @rough, @progress.value)

pub live planes = @played.cuts.map(made => made.plane)
pub live outcome = @played.report()
pub live whole = @played.stone.whole

pub fn count_at(plane: Plane) -> Tally { @played.stone.face(plane) }

pub fn cuts_along(normal: Direction) -> List<Cut> { survey.cuts_along(@played.stone, normal) }

pub fn sellers_cut() -> Cut? { survey.sellers_cut(@played.stone) }

pub fn face_at(plane: Plane) -> Face {
  counted = count_at(plane)
  polish.face_of(@rough, Sheet.of(plane), if counted.cells == 0 { 0 } else { counted.share() })
}

pub fn cut(plane: Plane) {
  @played.saw(plane)
  save()
}

pub fn commit(estimate: Percent) {
  if not @played.commit(estimate) { return }
  save()
  if @outcome is some(report) { records.enter(Entry { stone: @number, report }) }
}

pub fn take_another() {
  previous = @number
  while @number == previous { @number = random_number() }
  @rough = Frozen.of(boulder.quarry(@number))
  @played = Round(@rough.stone())
}

// The address always names the stone, so that it can be reloaded or sent to a friend.
task name_the_stone {
  restart on @number

  router.replace("?stone={@number}")
}

fn save() {
  @progress.set(Progress { number: @number, planes: @planes, estimate: @played.estimate })
}

// Saved moves go through the rules again, so those that were edited by hand can't break them.
fn resumed(wanted: StoneNumber, found: Boulder, saved: Progress?) -> Round {
  var round = Round(found.stone())
  moves = saved else return round
  if moves.number != wanted { return round }
  for plane in moves.planes {
    round.saw(plane) catch _ { break }
  }

  if moves.estimate is some(estimate) { _ = round.commit(estimate) }
  round
}

fn number_in_address() -> StoneNumber? { StoneNumber.of(try (try router.query("stone")).to_int()) }

fn random_number() -> StoneNumber { 1 + Random.below(99_999) }
