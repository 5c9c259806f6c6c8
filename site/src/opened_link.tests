import ./grid { Direction, Layer, Plane }
import ./joining { merged }
import ./samples { as_practice, at_x, moves, with_readings }

fn link_to(layers: [Layer; 3]) -> Link {
  Link { number: 4, planes: [at_x(layers[0]), at_x(layers[1]), at_x(layers[2])] }
}

test "a link starts a later try, as practice and unread, at a stone that's uncut or finished" {
  before = each(
    moves([]),
    as_practice(moves([])),
    with_readings(moves([7, 8, 9], estimate: 28), [10, 20, 30]),
    as_practice(moves([1, 2, 9], estimate: 28)),
  )
  after = linked(Attempt.resumed(before), link_to([1, 2, 3])).progress()
  expect after == Progress { ..as_practice(moves([1, 2, 3])), retries: 1, is_linked: true }
  expect merged(before, after) == after and merged(after, before) == after
}

test "a link opens a try that has its cuts, in any order and from either side" {
  before = each(
    as_practice(with_readings(moves([1, 2, 3]), [22])),
    with_readings(moves([3, 1, 2], estimate: 28), [30, 10, 20]),
    Progress { number: 4, planes: [at_x(2).flipped(), at_x(3), at_x(1)] },
  )
  expect linked(Attempt.resumed(before), link_to([1, 2, 3])).progress() == before
}

test "a link doesn't replace any other unfinished try that has a cut" {
  before = each(
    moves([7]),
    moves([1, 2, 7]),
    as_practice(moves([7, 8, 9])),
    with_readings(moves([3, 1]), [30, 10]),
    Progress { number: 4, planes: [at_x(2).flipped()] },
  )
  expect linked(Attempt.resumed(before), link_to([1, 2, 3])) fails LinkRefusal.unfinished_try
}

test "a link isn't used if the saw would refuse any one of its cuts" {
  var link = link_to([1, 2, 3])
  place = each(0..3)
  other = link.planes[(place + 1) % 3]
  no_plane = Plane { normal: Direction { x: 0, y: 0, z: 0 }, layer: 0 }
  link.planes[place] = each(at_x(40), other, other.flipped(), no_plane)
  for before in [moves([]), moves([1, 2, 3])] {
    expect linked(Attempt.resumed(before), link) fails LinkRefusal.bad_link
  }
}
