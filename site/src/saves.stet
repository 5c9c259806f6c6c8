// Every stone's progress as it's kept in the browser, where every tab shares it.
import json { Json }
import storage
import ./attempt { Progress }
import ./boulder { StoneNumber }
import ./joining { merged }
import ./old_save { taken_up }
import ./records
import ./scene { Turn }

// `turn` is how the stone lay for its last cut, if that's known.
pub data Save { progress: Progress, turn: Turn? = none }
pub Save is Json { is_saved = true }

// Each stone has its own key, so that tabs on different stones never save over each other.
pub const key_prefix = "stone/"

// Earlier versions of the page kept one stone for each tab.
live old_save = storage.slot<Progress?>("progress", none, area: :session)

// What this page has seen of each stone, which it remembers even if the browser won't.
var held = old_save_taken_up()

// The stone of the last save, if the browser refused it.
pub var unsaved: StoneNumber? = none

pub fn find(number: StoneNumber) -> Save? {
  known = @held.get(number) else return stored(number)
  kept = stored(number) else return known
  progress = merged(kept.progress, known.progress)
  Save {
    progress,
    turn: if progress.planes == kept.progress.planes { kept.turn } else { known.turn },
  }
}

pub fn keep(save: Save) {
  number = save.progress.number
  @held[number] = save
  is_stored = stored(number) == save or Storage.set(:local, key_of(number), json.encode(save))
  @unsaved = if is_stored { none } else { number }
}

// Stores any move that only this tab has, since its save failed or another tab saved over it.
pub fn store_missed_moves(number: StoneNumber) {
  if find(number) is some(found) { keep(found) }
}

// Every stone that this browser has cut or estimated.
pub fn played() -> Set<StoneNumber> {
  cut = Storage.keys(:local)
    .filter_map(key => StoneNumber.of(try (try key.strip_prefix(key_prefix)).to_int()))
  Set.of(cut + @held.keys() + records.kept.estimated())
}

fn key_of(number: StoneNumber) -> Text { "{key_prefix}{number}" }

fn stored(number: StoneNumber) -> Save? {
  save = try json.try_decode<Save>(try Storage.get(:local, key_of(number)))
  if save.progress.number == number { save } else { none }
}

fn old_save_taken_up() -> Map<StoneNumber, Save> {
  var found = Map<StoneNumber, Save>()
  if @old_save.value is some(saved) and stored(saved.number) is none {
    found[saved.number] = Save { progress: taken_up(saved, records.kept) }
  }

  found
}

// The old save is stored as the page opens, even if it opens at another stone.
task store_old_save {
  for save in @held.values() { keep(save) }
}
