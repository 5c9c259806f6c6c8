// What a link does to the try at its stone, and what the tab that opened it then says.
import ./attempt { Attempt, Progress, has_cut }
import ./link { Link }
import ./round { cuts_allowed }

// The link that a tab has opened. It's unusable if it's damaged, or the saw refuses one of its
// cuts.
pub type OpenedLink = unusable | whole(Link)

// Both say that the link's cuts couldn't be used. The second adds that a try is in the way.
pub type Notice = unused | try_under_way

// This goes by the try that's shown, since another tab's link may yet take the place of this one's.
pub fn OpenedLink.notice(self, shown: Attempt) -> Notice? {
  :whole(link) = self else return :unused
  if has_cuts_of(shown, link) { return none }
  if shown.round.estimate is none { :try_under_way } else { :unused }
}

// What's left of the link once the try that was `shown` gives way to `next`. A tab is done with it
// at another stone, when the stone is tried again, and when it sees an estimate made. Another link
// may have been opened at the same moment, so that one's try never ends it.
pub fn OpenedLink.after(self, shown: Progress, next: Progress) -> OpenedLink? {
  if next.number != shown.number { return none }
  if next.retries > shown.retries {
    return if next.is_linked { self } else { none }
  }

  if next.estimate is not none and next.planes == shown.planes { none } else { self }
}

// The try that a tab shows for a link, given the one that its stone has reached. It's none if the
// saw refuses one of the link's cuts.
pub fn linked(present: Attempt, link: Link) -> Attempt? {
  require link.number == present.number

  // No link takes anything from a try that's under way, or from one on its own three faces.
  spec is_under_way = present.round.estimate is none and not present.round.cuts.is_empty()
  spec is_on_its_faces = present.round.cuts.size == 3 and every cut in present.round.cuts {
    link.planes.has(cut.plane) or link.planes.has(cut.plane.flipped())
  }

  claim if result is some(shown) and (is_under_way or is_on_its_faces) {
    shown.progress() == present.progress()
  }

  // A try on its faces is always opened, and only one that's under way on others refuses it.
  spec is_refused = is_under_way and not is_on_its_faces
  claim if is_on_its_faces { result is not none }
  claim if result is some(shown) {
    OpenedLink.whole(link).notice(shown)
      == if is_refused { some(Notice.try_under_way) } else { none }
  }

  // Whichever try it opens has every one of its cuts, in its own stone.
  claim if result is some(shown) and not is_refused {
    shown.number == link.number and every plane in link.planes { has_cut(shown.progress(), plane) }
  }

  // A new one has the rind on and no readings, and it's practice. A tab that still holds the
  // earlier try follows.
  claim if result is some(shown) and not is_on_its_faces and not is_under_way {
    shown.round.planes() == link.planes
      and shown.round.estimate is none
      and shown.round.readings.all(reading => reading.percent is none)
      and shown.is_practice
      and shown.is_linked
      and shown.retries > present.retries
  }

  // A link that was made from any try is used if it can be, and its faces are that try's.
  claim every sender: Attempt {
    if Link.of(sender) == some(link) and not is_refused {
      result is some(shown)
        and shown.round.stone.cells == sender.round.stone.cells
        and (is_on_its_faces or shown.round.cuts == sender.round.cuts)
    }
  }

  claim every sender: Attempt {
    if Link.of(sender) == some(link) { result is not none }
  }

  if has_cuts_of(present, link) { return present }

  // A link with a refused cut will never work, so nobody is told to finish a try for its sake.
  started = Attempt.started_by_link(link.number, link.planes, present.retries + 1) catch _ {
    return none
  }

  if present.round.estimate is none and not present.round.cuts.is_empty() { return present }
  started
}

// Whether a try has made a link's three cuts, in any order and from either side.
fn has_cuts_of(attempt: Attempt, link: Link) -> Bool {
  claim if Link.of(attempt) == some(link) { result }

  // A try's three cuts all differ, so if each is in the link, the link has no other.
  claim if result {
    every place in 0..3 { has_cut(attempt.progress(), link.planes[place]) }
  }

  made = attempt.round.planes()
  made.size == cuts_allowed and made.all(plane => link.planes.any(sent => sent.is_same_cut(plane)))
}
