// What a link does to the try at its stone, and when the tab that opened it is done with it.
import ./attempt { Attempt, Progress, has_cut }
import ./link { Link }
import ./round { cuts_allowed }

pub type LinkRefusal = bad_link | unfinished_try

// Whether a try has made a link's three cuts, in any order and from either side.
pub fn has_cuts_of(attempt: Attempt, link: Link) -> Bool {
  claim if Link.of(attempt) == some(link) { result }

  // A try's three cuts all differ, so if each is in the link, the link has no other.
  claim if result {
    every place in 0..3 { has_cut(attempt.progress(), link.planes[place]) }
  }

  made = attempt.round.planes()
  made.size == cuts_allowed and made.all(plane => link.planes.any(sent => sent.is_same_cut(plane)))
}

// The try that a link opens, given the one that its stone has reached.
pub fn linked(present: Attempt, link: Link) -> Attempt {
  require link.number == present.number

  // No link takes anything from a try that's under way, or from one on its own three faces.
  spec is_under_way = present.round.estimate is none and not present.round.cuts.is_empty()
  spec is_on_its_faces = present.round.cuts.size == 3 and every cut in present.round.cuts {
    link.planes.has(cut.plane) or link.planes.has(cut.plane.flipped())
  }

  claim if succeeds and (is_under_way or is_on_its_faces) {
    result.progress() == present.progress()
  }

  // A try on its faces is always opened, and only one that's under way on others refuses it.
  claim if is_on_its_faces { succeeds }
  claim if fails LinkRefusal.unfinished_try { is_under_way }

  // Whichever try it opens has every one of its cuts, in its own stone.
  claim if succeeds {
    result.number == link.number
      and every plane in link.planes { has_cut(result.progress(), plane) }
  }

  // A new one has the rind on and no readings, and it's practice. A tab that still holds the
  // earlier try follows.
  claim if succeeds and not is_on_its_faces {
    result.round.planes() == link.planes
      and result.round.estimate is none
      and result.round.readings.all(reading => reading.percent is none)
      and result.is_practice
      and result.is_linked
      and result.retries > present.retries
  }

  // A link that was made from any try is used if it can be, and its faces are that try's.
  claim every sender: Attempt {
    if Link.of(sender) == some(link) and (is_on_its_faces or not is_under_way) {
      succeeds
        and result.round.stone.cells == sender.round.stone.cells
        and (is_on_its_faces or result.round.cuts == sender.round.cuts)
    }
  }

  claim every sender: Attempt {
    if Link.of(sender) == some(link) { never fails LinkRefusal.bad_link }
  }

  if has_cuts_of(present, link) { return present }
  attempt = Attempt.sawn(link.number, link.planes, present.retries + 1) catch _ {
    fail LinkRefusal.bad_link
  }

  if present.round.estimate is none and not present.round.cuts.is_empty() {
    fail LinkRefusal.unfinished_try
  }

  attempt
}

// Whether a tab is done with the link that it opened, once the try that it has `shown` gives way to
// `next`. Another link may have been opened at the same moment, so its try never ends this one's.
pub fn ends_link(shown: Progress, next: Progress) -> Bool {
  if next.number != shown.number { return true }
  if next.retries > shown.retries { return not next.is_linked }
  next.estimate is not none and next.planes == shown.planes
}
