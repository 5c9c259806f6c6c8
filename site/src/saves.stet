// Every stone's progress as it's kept in the browser, where every tab shares it.
import json
import storage
import ./attempt { Progress }
import ./boulder { StoneNumber }
import ./records
import ./tries

// Each stone has its own key, so that tabs on different stones never save over each other.
pub const key_prefix = "stone/"

// Earlier versions of the page kept one stone for each tab.
live old_save = storage.slot<Progress?>("progress", none, area: :session)

// What this page has seen of each stone, which it remembers even if the browser won't.
var held = old_save_taken_up()

pub var has_failed = false

pub fn find(number: StoneNumber) -> Progress? {
  known = @held.get(number) else return stored(number)
  tries.merged(stored(number) else known, known)
}

pub fn keep(progress: Progress) {
  number = progress.number
  @held[number] = progress
  @has_failed =
    stored(number) != progress and not Storage.set(:local, key_of(number), json.encode(progress))
}

// Every stone that this browser has cut or estimated.
pub fn played() -> Set<StoneNumber> {
  cut = Storage.keys(:local).filter_map(key => StoneNumber.of(try (try key.strip_prefix(key_prefix)).to_int()))
  Set.of(cut + @held.keys() + records.kept.estimated())
}

fn key_of(number: StoneNumber) -> Text { "{key_prefix}{number}" }

fn stored(number: StoneNumber) -> Progress? {
  progress = try json.try_decode<Progress>(try Storage.get(:local, key_of(number)))
  if progress.number == number { progress } else { none }
}

fn old_save_taken_up() -> Map<StoneNumber, Progress> {
  var found = Map<StoneNumber, Progress>()
  if @old_save.value is some(saved) and stored(saved.number) is none {
    found[saved.number] = tries.taken_up(saved, records.kept)
  }

  found
}

// The old save is stored as the page opens, even if it opens at another stone.
task store_old_save {
  for progress in @held.values() { keep(progress) }
}
