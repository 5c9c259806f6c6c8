// The stone that's being played.
import router
import storage
import ./attempt { Attempt, Progress }
import ./bench
import ./boulder { StoneNumber }
import ./grid { Direction, Plane }
import ./link { Link }
import ./next_stone { next_stones }
import ./opened_link { OpenedLink, linked }
import ./polish
import ./practice
import ./records
import ./report { Percent }
import ./round { Cut }
import ./saves { Save }
import ./scene { Turn }
import ./sheet { Face, Sheet }
import ./survey
import ./tally { Tally }

var current = Attempt.resumed(latest(number_in_address() else random_number(none)))

pub live number = @current.number
pub live is_practice = @current.is_practice
pub live is_linked = @current.is_linked
pub live rough = @current.rough
pub live planes = @current.round.planes()
pub live readings = @current.round.readings
pub live combined_reading = @current.round.combined_reading()
pub live outcome = @current.round.report()
pub live whole = @current.round.stone.whole
pub live link_to_cuts = Link.of(@current)

// The link that was in the address, until the tab is done with it.
var opened_link: OpenedLink? = none
pub live link_notice = @opened_link?.notice(@current)

pub fn saved_turn() -> Turn? { saves.find(@number)?.turn }

pub fn count_at(plane: Plane) -> Tally { @current.round.stone.face(plane) }

pub fn cuts_along(normal: Direction) -> List<Cut> {
  survey.cuts_along(@current.round.stone, normal)
}

pub fn sellers_cut() -> Cut? { survey.sellers_cut(@current.round.stone) }

pub fn face_at(plane: Plane) -> Face {
  counted = count_at(plane)
  polish.face_of(@rough, Sheet.of(plane), if counted.cells == 0 { 0 } else { counted.share() })
}

// A tab may not have heard of another's move yet, so each move begins by catching up.
pub fn cut(plane: Plane, turn: Turn) {
  catch_up()
  @current.saw(plane)
  saves.keep(Save { progress: @current.progress(), turn })
}

pub fn read(plane: Plane, percent: Percent?) {
  catch_up()
  place = @planes.find(plane) else return
  var changed = copy @readings
  changed[place] = changed[place].changed_to(percent)
  @current.read(changed)
  saves.keep(Save { progress: @current.progress(), turn: saved_turn() })
}

pub fn commit(estimate: Percent) {
  shown = @current.progress()
  catch_up()

  // An estimate is never made on cuts or readings that this tab hasn't shown.
  if @current.progress() != shown or not @current.commit(estimate) { return }
  @opened_link = @opened_link?.after(shown, @current.progress())
  saves.keep(Save { progress: @current.progress(), turn: saved_turn() })

  // If the browser isn't keeping cuts, a reload may have given some back.
  if saves.unsaved != @number and @current.entry() is some(entry) { records.enter(entry) }
}

pub fn try_again() {
  if practice.again(latest(@number)) is some(uncut) { saves.keep(Save { progress: uncut }) }
  catch_up()
}

pub fn take_another() { router.push("?stone={random_number(@number)}") }

fn latest(wanted: StoneNumber) -> Progress {
  practice.judged(saves.find(wanted)?.progress else Progress { number: wanted }, records.kept)
}

// Puts a stone on the bench as it was left, in whichever tab.
fn open(wanted: StoneNumber) {
  saves.store_missed_moves(wanted)
  (shown, progress) = (@current.progress(), latest(wanted))
  if progress == shown { return }

  // Another tab's reading doesn't disturb the bench, or an estimate that's half typed.
  if progress.estimate is none and Progress { ..progress, readings: shown.readings } == shown {
    @current.read(progress.readings)
  } else {
    replace_try(progress)
  }
}

// Nothing else replaces the try, so the bench never shows one try with another's rind or cuts.
fn replace_try(progress: Progress) {
  @opened_link = @opened_link?.after(@current.progress(), progress)
  @current = Attempt.resumed(progress)
  bench.set_out()
}

fn catch_up() { open(@number) }

live other_tabs = storage.watch(saves.key_prefix, on.outside_change: catch_up())

// A tab that's still on an earlier version of the page shares only its ledger.
task follow_the_ledger {
  restart on records.kept

  catch_up()
}

// The address always names the stone, so that it can be reloaded or sent to a friend.
tested claim number_in_address() == some(@number)

task follow_the_address {
  restart on number_in_address()

  open(number_in_address() else @number)
  if router.query("cuts") is some(cuts) { @opened_link = follow_link(cuts) }

  router.replace("?stone={@number}")
}

fn follow_link(cuts: Str) -> OpenedLink {
  named = number_in_address() else return :unusable
  sent = Link.read(named, cuts) else return :unusable
  progress = linked(@current, sent)?.progress() else return :unusable

  // The present try's save also says how the stone lay, so it's left as it is.
  if progress != @current.progress() {
    saves.keep(Save { progress })
    catch_up()
  }

  :whole(sent)
}

fn number_in_address() -> StoneNumber? { StoneNumber.of(try (try router.query("stone")).to_int()) }

fn random_number(shown: StoneNumber?) -> StoneNumber {
  choices = next_stones(saves.played(), shown)
  choices[Random.below(choices.size)]
}
