// The stone that's being played.
import router
import storage
import ./attempt { Attempt, Progress }
import ./boulder { StoneNumber }
import ./grid { Direction, Plane }
import ./polish
import ./records
import ./report { Percent }
import ./round { Cut }
import ./sheet { Face, Sheet }
import ./survey
import ./tally { Tally }

// Each tab keeps its own, so that a reload loses no cuts and gives none back.
live progress =
  storage.slot<Progress?>("progress", none, area: :session, on.outside_change: catch_up())

var current = Attempt.resumed(saved_for(number_in_address() else random_number()))

pub live number = @current.number
pub live rough = @current.rough
pub live planes = @current.round.planes()
pub live outcome = @current.round.report()
pub live whole = @current.round.stone.whole

pub fn count_at(plane: Plane) -> Tally { @current.round.stone.face(plane) }

pub fn cuts_along(normal: Direction) -> List<Cut> {
  survey.cuts_along(@current.round.stone, normal)
}

pub fn sellers_cut() -> Cut? { survey.sellers_cut(@current.round.stone) }

pub fn face_at(plane: Plane) -> Face {
  counted = count_at(plane)
  polish.face_of(@rough, Sheet.of(plane), if counted.cells == 0 { 0 } else { counted.share() })
}

pub fn cut(plane: Plane) {
  @current.saw(plane)
  save()
}

pub fn commit(estimate: Percent) {
  if not @current.commit(estimate) { return }
  save()
  if @current.entry() is some(entry) { records.enter(entry) }
}

pub fn take_another() {
  var next = @number
  while next == @number { next = random_number() }
  @current = Attempt(next)
}

// The address always names the stone, so that it can be reloaded or sent to a friend.
tested claim number_in_address() == some(@number)

task name_the_stone {
  restart on @number, number_in_address()

  router.replace("?stone={@number}")
}

// Back can restore this page as it was left, after a later one in the tab has gone on with its
// stone.
fn catch_up() {
  if @progress.value is some(saved) { @current.catch_up(saved) }
}

fn saved_for(wanted: StoneNumber) -> Progress {
  if @progress.value is some(saved) and saved.number == wanted { return saved }
  Progress { number: wanted }
}

fn save() { @progress.set(@current.progress()) }

fn number_in_address() -> StoneNumber? { StoneNumber.of(try (try router.query("stone")).to_int()) }

fn random_number() -> StoneNumber { 1 + Random.below(99_999) }
