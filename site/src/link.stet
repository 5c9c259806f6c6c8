// A link to a stone and three cuts in it. Each cut is written as its direction and its layer.
import crc
import ./attempt { Attempt }
import ./boulder { StoneNumber }
import ./grid { Component, Direction, Layer, Plane }

// The planes are the very ones that were counted, and not the turns that led to them, so nothing is
// rounded again at the other end.
pub data Link { number: StoneNumber, planes: [Plane; 3] }

pub fn Link.of(attempt: Attempt) -> Link? {
  // A link has the stone and its cuts in order, and no room for anything else.
  claim (result is none) == (attempt.round.cuts.size < 3)
  claim if result is some(link) {
    link.number == attempt.number
      and every place in 0..3 { link.planes[place] == attempt.round.cuts[place].plane }
  }

  [first, second, third] = attempt.round.planes() else return none
  Link { number: attempt.number, planes: [first, second, third] }
}

pub fn Link.query(self) -> Text { "?stone={@number}&cuts={@cuts_text()}" }

// Without the checksum, a link that had lost its last digit would open another face.
fn Link.cuts_text(self) -> Text {
  cuts = "{plane_text(@planes[0])}_{plane_text(@planes[1])}_{plane_text(@planes[2])}"
  checksum = crc.crc32(0, "{@number}_{cuts}")
  "{cuts}_{checksum}"
}

fn plane_text(plane: Plane) -> Text {
  "{plane.normal.x}.{plane.normal.y}.{plane.normal.z}.{plane.layer}"
}

// Reads what follows "cuts=", and returns none if it's damaged.
pub fn Link.read(number: StoneNumber, text: Str) -> Link? {
  claim if result is some(link) { link.number == number and link.cuts_text() == text }

  (first, some(after_first)) = text.cut('_') else return none
  (second, some(after_second)) = after_first.cut('_') else return none
  (third, _) = after_second.cut('_')
  link = Link { number, planes: [try plane_in(first), try plane_in(second), try plane_in(third)] }
  if link.cuts_text() == text { link } else { none }
}

fn plane_in(text: Str) -> Plane? {
  (x, some(after_x)) = text.cut('.') else return none
  (y, some(after_y)) = after_x.cut('.') else return none
  (z, some(layer)) = after_y.cut('.') else return none
  Plane {
    normal: Direction { x: try component_in(x), y: try component_in(y), z: try component_in(z) },
    layer: try Layer.of(try layer.to_int()),
  }
}

fn component_in(text: Str) -> Component? { Component.of(try text.to_int()) }

pub proof fn links_read_back(link: Link) {
  claim Link.read(link.number, link.cuts_text()) == some(link)
}

// Two tries with the same cuts have the same link, however they were read and estimated.
pub proof fn links_tell_only_the_cuts(one: Attempt, other: Attempt) {
  claim if one.number == other.number and one.round.planes() == other.round.planes() {
    Link.of(one) == Link.of(other)
  }
}
