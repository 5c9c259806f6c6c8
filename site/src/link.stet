// A link to a stone and three cuts in it. Each cut is written as its direction and its layer.
import crc
import ./attempt { Attempt }
import ./boulder { StoneNumber }
import ./grid { Component, Direction, Layer, Plane }

// The planes are the very ones that were counted, and not the turns that led to them, so nothing is
// rounded again at the other end.
pub data Link { number: StoneNumber, planes: [Plane; 3] }

pub fn Link.of(attempt: Attempt) -> Link? {
  // A link has the stone and its cuts in order, and no room for anything else.
  claim (result is none) == (attempt.round.cuts.size < 3)
  claim if result is some(link) {
    link.number == attempt.number
      and every place in 0..3 { link.planes[place] == attempt.round.cuts[place].plane }
  }

  [first, second, third] = attempt.round.planes() else return none
  Link { number: attempt.number, planes: [first, second, third] }
}

pub fn Link.query(self) -> Text { "?stone={@number}&cuts={@cuts_text()}" }

// Without the checksum, a link that had lost its last digit would open another face.
fn Link.cuts_text(self) -> Text {
  cuts = "{plane_text(@planes[0])}_{plane_text(@planes[1])}_{plane_text(@planes[2])}"
  checksum = crc.crc32(0, "{@number}_{cuts}")
  "{cuts}_{checksum}"
}

fn plane_text(plane: Plane) -> Text {
  "{plane.normal.x}.{plane.normal.y}.{plane.normal.z}.{plane.layer}"
}

// Reads what follows "cuts=", and returns none if it's damaged.
pub fn Link.read(number: StoneNumber, text: Str) -> Link? {
  claim if result is some(link) { link.number == number and link.cuts_text() == text }

  (first, second, third, _) = try four_parts(text, '_')
  link = Link { number, planes: [try plane_in(first), try plane_in(second), try plane_in(third)] }
  if link.cuts_text() == text { link } else { none }
}

fn plane_in(text: Str) -> Plane? {
  (x, y, z, layer) = try four_parts(text, '.')
  Plane {
    normal: Direction { x: try component_in(x), y: try component_in(y), z: try component_in(z) },
    layer: try Layer.of(try layer.to_int()),
  }
}

fn component_in(text: Str) -> Component? { Component.of(try text.to_int()) }

fn four_parts(text: Str, separator: u8) -> (Str, Str, Str, Str)? {
  (first, some(after_first)) = text.cut(separator) else return none
  (second, some(after_second)) = after_first.cut(separator) else return none
  (third, some(fourth)) = after_second.cut(separator) else return none
  (first, second, third, fourth)
}

pub proof fn links_read_back(link: Link) {
  claim Link.read(link.number, link.cuts_text()) == some(link)

  planes_read_back(link.planes[0])
  planes_read_back(link.planes[1])
  planes_read_back(link.planes[2])
  spec (first, second, third) =
    (plane_text(link.planes[0]), plane_text(link.planes[1]), plane_text(link.planes[2]))
  spec cuts = "{first}_{second}_{third}"
  spec checksum = crc.crc32(0, "{link.number}_{cuts}")
  parts_read_back(link.cuts_text(), '_', first, second, third, "{checksum}")
}

proof fn planes_read_back(plane: Plane) {
  claim plane_in(plane_text(plane)) == some(plane)
  claim not plane_text(plane).has('_')

  spec normal = plane.normal
  parts_read_back(plane_text(plane), '.', "{normal.x}", "{normal.y}", "{normal.z}", "{plane.layer}")
}

proof fn parts_read_back(text: Str, separator: u8, a: Str, b: Str, c: Str, d: Str) {
  require separator < 128
    and not a.bytes.has(separator)
    and not b.bytes.has(separator)
    and not c.bytes.has(separator)
  require text.bytes
    == a.bytes + [separator] + b.bytes + [separator] + c.bytes + [separator] + d.bytes
  claim four_parts(text, separator) == some((a, b, c, d))

  cut_join(a, separator, b.bytes + [separator] + c.bytes + [separator] + d.bytes)
  cut_join(b, separator, c.bytes + [separator] + d.bytes)
}

// Two tries with the same cuts have the same link, however they were read and estimated.
pub proof fn links_tell_only_the_cuts(one: Attempt, other: Attempt) {
  claim if one.number == other.number and one.round.planes() == other.round.planes() {
    Link.of(one) == Link.of(other)
  }
}
