// The rules that go beyond one try: which are practice, how tabs share one, and what comes next.
import ./attempt { Attempt, Progress }
import ./boulder { StoneNumber }
import ./grid { Plane }
import ./ledger { Ledger }
import ./link { Link }
import ./reading { Reading, Readings, unread }
import ./round { cuts_allowed }

// An unfinished try is practice if the ledger knows of an estimate, which must be an earlier try's.
pub fn judged(progress: Progress, ledger: Ledger) -> Progress {
  claim result == Progress { ..progress, is_practice: result.is_practice }
  claim if progress.estimate is none and ledger.has_estimated(progress.number) {
    result.is_practice
  } else {
    result == progress
  }

  is_repeat = progress.estimate is none and ledger.has_estimated(progress.number)
  Progress { ..progress, is_practice: progress.is_practice or is_repeat }
}

// Only a finished stone is made uncut again, and only as practice.
pub fn again(progress: Progress) -> Progress? {
  claim (result is none) == (progress.estimate is none)
  claim if result is some(next) {
    next.number == progress.number
      and next.planes.is_empty()
      and next.estimate is none
      and next.readings.all(reading => reading.percent is none)
      and next.is_practice
      and not next.is_linked
  }

  // A tab that still holds the finished try follows.
  claim if result is some(next) {
    merged(next, progress) == next and merged(progress, next) == next
  }

  if progress.estimate is none { return none }
  Progress {
    number: progress.number,
    retries: progress.retries + 1,
    is_practice: true,
    readings: unread,
    is_linked: false,
  }
}

pub type LinkRefusal = bad_link | unfinished_try

// Whether a try has made a link's three cuts, in any order and from either side.
pub fn has_cuts_of(attempt: Attempt, link: Link) -> Bool {
  claim if Link.of(attempt) == some(link) { result }

  // A try's three cuts all differ, so if each is in the link, the link has no other.
  claim if result {
    every place in 0..3 { has_cut(attempt.progress(), link.planes[place]) }
  }

  made = attempt.round.planes()
  made.size == cuts_allowed
    and made.all(plane => link.planes.has(plane) or link.planes.has(plane.flipped()))
}

// The try that a link opens, given the one that its stone has reached.
pub fn linked(present: Attempt, link: Link) -> Attempt {
  require link.number == present.number

  // No link takes anything from a try that's under way, or from one on its own three faces.
  spec is_under_way = present.round.estimate is none and not present.round.cuts.is_empty()
  spec is_on_its_faces = present.round.cuts.size == 3 and every cut in present.round.cuts {
    link.planes.has(cut.plane) or link.planes.has(cut.plane.flipped())
  }

  claim if succeeds and (is_under_way or is_on_its_faces) {
    result.progress() == present.progress()
  }

  // A try on its faces is always opened, and only one that's under way on others refuses it.
  claim if is_on_its_faces { succeeds }
  claim if fails LinkRefusal.unfinished_try { is_under_way }

  // Whichever try it opens has every one of its cuts, in its own stone.
  claim if succeeds {
    result.number == link.number
      and every plane in link.planes { has_cut(result.progress(), plane) }
  }

  // A new one has the rind on and no readings, and it's practice. A tab that still holds the
  // earlier try follows.
  claim if succeeds and not is_on_its_faces {
    result.round.planes() == link.planes
      and result.round.estimate is none
      and result.round.readings.all(reading => reading.percent is none)
      and result.is_practice
      and result.is_linked
      and result.retries > present.retries
  }

  // A link that was made from any try is used if it can be, and its faces are that try's.
  claim every sender: Attempt {
    if Link.of(sender) == some(link) and (is_on_its_faces or not is_under_way) {
      succeeds
        and result.round.stone.cells == sender.round.stone.cells
        and (is_on_its_faces or result.round.cuts == sender.round.cuts)
    }
  }

  claim every sender: Attempt {
    if Link.of(sender) == some(link) { never fails LinkRefusal.bad_link }
  }

  if has_cuts_of(present, link) { return present }
  attempt = Attempt.sawn(link.number, link.planes, present.retries + 1) catch _ {
    fail LinkRefusal.bad_link
  }

  if present.round.estimate is none and not present.round.cuts.is_empty() {
    fail LinkRefusal.unfinished_try
  }

  attempt
}

// Whether a tab is done with the link that it opened, once the try that it has `shown` gives way to
// `next`. Another link may have been opened at the same moment, so its try never ends this one's.
pub fn ends_link(shown: Progress, next: Progress) -> Bool {
  if next.number != shown.number { return true }
  if next.retries > shown.retries { return not next.is_linked }
  next.estimate is not none and next.planes == shown.planes
}

// An old page's save doesn't say if it's practice. It is, unless it made the ledger's entry.
pub fn taken_up(saved: Progress, ledger: Ledger) -> Progress {
  attempt = Attempt.resumed(saved)
  is_entered = attempt.entry() is some(entry) and ledger.entries.has(entry)
  is_repeat = ledger.has_estimated(saved.number) and not is_entered
  Progress { ..attempt.progress(), is_practice: attempt.is_practice or is_repeat }
}

spec fn has_cut(progress: Progress, plane: Plane) -> Bool {
  any cut in progress.planes { cut == plane or cut == plane.flipped() }
}

spec fn is_later_of(kept: Reading, one: Reading, other: Reading) -> Bool {
  (kept == one or kept == other) and kept.changes >= max(one.changes, other.changes)
}

// Joins what the browser has stored for a stone with what this tab holds. Each may have moves that
// the other lacks, if a save failed, or if two tabs saved at the same moment.
pub fn merged(stored: Progress, held: Progress) -> Progress {
  claim if held.retries > stored.retries { result == held }
  claim if held.retries < stored.retries { result == stored }

  // Within one try, nothing is given back.
  spec is_one_try = held.retries == stored.retries
  claim if is_one_try {
    result.number == stored.number and result.retries == stored.retries
  }

  spec has_fixed_faces = stored.estimate is none
    and held.estimate is not none
    and any reading in held.readings { reading.percent is not none }
  spec leading = if has_fixed_faces { held.planes } else { stored.planes }
  claim if is_one_try and leading.size <= 3 { result.planes.starts_with(leading) }
  claim if is_one_try {
    result.estimate == if stored.estimate is none { held.estimate } else { stored.estimate }
  }

  claim if is_one_try and (stored.is_practice or held.is_practice) { result.is_practice }
  claim if is_one_try { result.is_linked == (stored.is_linked or held.is_linked) }

  // A try that still counts has every face that was seen in either tab.
  claim if is_one_try and not result.is_practice {
    every plane in stored.planes + held.planes { has_cut(result, plane) }
  }

  // An estimate keeps the readings that it was made with.
  claim if is_one_try and result.estimate is not none {
    result.readings == if stored.estimate is none { held.readings } else { stored.readings }
  }

  // Until then, each face has whichever of its own two readings was changed more often.
  claim if is_one_try and result.estimate is none {
    every place in 0..result.planes.size {
      is_later_of(
        result.readings[place],
        reading_of(stored, result.planes[place]),
        reading_of(held, result.planes[place]),
      )
    }
  }

  if held.retries > stored.retries { return held }
  if held.retries < stored.retries { return stored }

  // Readings that an estimate has fixed stay with their faces, so those cuts come first.
  is_fixed = stored.estimate is none
    and held.estimate is not none
    and held.readings.any(reading => reading.percent is not none)
  planes = if is_fixed {
    joined(held.planes, stored.planes)
  } else {
    joined(stored.planes, held.planes)
  }

  kept = planes[..min(planes.size, cuts_allowed)]
  Progress {
    ..stored,
    planes: kept.list(),
    readings: merged_readings(stored, held, kept),
    estimate: stored.estimate else held.estimate,
    is_practice: stored.is_practice or held.is_practice or planes.size > cuts_allowed,
    is_linked: stored.is_linked or held.is_linked,
  }
}

fn joined(first: [Plane], second: [Plane]) -> List<Plane> {
  first + second.filter(plane => not first.has(plane) and not first.has(plane.flipped()))
}

// Two tabs may have their cuts in different orders, so a reading is found by its plane.
fn merged_readings(stored: Progress, held: Progress, planes: [Plane]) -> Readings {
  if stored.estimate is not none { return stored.readings }
  if held.estimate is not none { return held.readings }
  var readings = unread
  for place, plane in planes {
    (saved, unsaved) = (reading_of(stored, plane), reading_of(held, plane))
    readings[place] = if unsaved.changes > saved.changes { unsaved } else { saved }
  }

  readings
}

fn reading_of(progress: Progress, plane: Plane) -> Reading {
  place = progress.planes.find_where(cut => cut == plane or cut == plane.flipped())
  progress.readings.get(place else return Reading {}) else Reading {}
}

// The stones that may come after `shown`. They're the unplayed ones, for as long as there are any.
pub fn next_stones(played: Set<StoneNumber>, shown: StoneNumber?) -> List<StoneNumber> {
  spec has_unplayed = any number: StoneNumber { shown != number and not played.has(number) }
  claim every number: StoneNumber {
    result.has(number) == (shown != number and not (has_unplayed and played.has(number)))
  }

  var others = List<StoneNumber>()
  for number in 1..=99_999 {
    invariant every other: StoneNumber { others.has(other) == (other < number and shown != other) }

    if shown != number { others.push(number) }
  }

  unplayed = others.filter(number => not played.has(number))
  if unplayed.is_empty() { others } else { unplayed }
}
