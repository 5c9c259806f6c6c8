import ./grid { Direction, Layer, Plane }
import ./joining { merged }
import ./samples { as_practice, at_x, moves, with_readings }

fn link_to(layers: [Layer; 3]) -> Link {
  Link { number: 4, planes: [at_x(layers[0]), at_x(layers[1]), at_x(layers[2])] }
}

// The try that a tab shows once it has opened the link to the cuts at 1, 2 and 3, and what it says.
fn opened_at(before: Progress) -> (Progress, Notice?) {
  link = link_to([1, 2, 3])
  shown = linked(Attempt.resumed(before), link) else panic("the saw takes these cuts")
  (shown.progress(), OpenedLink.whole(link).notice(shown))
}

test "a link starts a later try, as practice and unread, at a stone that's uncut or finished" {
  before = each(
    moves([]),
    as_practice(moves([])),
    with_readings(moves([7, 8, 9], estimate: 28), [10, 20, 30]),
    as_practice(moves([1, 2, 9], estimate: 28)),
  )
  (after, notice) = opened_at(before)
  expect after == Progress { ..as_practice(moves([1, 2, 3])), retries: 1, is_linked: true }
  expect merged(before, after) == after and merged(after, before) == after and notice is none
}

test "a link opens a try that has its cuts, in any order and from either side" {
  before = each(
    as_practice(with_readings(moves([1, 2, 3]), [22])),
    with_readings(moves([3, 1, 2], estimate: 28), [30, 10, 20]),
    Progress { number: 4, planes: [at_x(2).flipped(), at_x(3), at_x(1)] },
  )
  expect opened_at(before) == (before, none)
}

test "a link doesn't replace any other unfinished try that has a cut" {
  before = each(
    moves([7]),
    moves([1, 2, 7]),
    as_practice(moves([7, 8, 9])),
    with_readings(moves([3, 1]), [30, 10]),
    Progress { number: 4, planes: [at_x(2).flipped()] },
  )
  expect opened_at(before) == (before, some(Notice.try_under_way))
}

test "a link isn't used if the saw would refuse any one of its cuts" {
  var link = link_to([1, 2, 3])
  place = each(0..3)
  other = link.planes[(place + 1) % 3]
  no_plane = Plane { normal: Direction { x: 0, y: 0, z: 0 }, layer: 0 }
  link.planes[place] = each(at_x(40), other, other.flipped(), no_plane)
  for before in [moves([]), moves([1, 2, 3])] {
    expect linked(Attempt.resumed(before), link) is none
  }
}

test "a tab is done with its link at another stone, a new try of its own, or an estimate it sees" {
  (opened, shown) = (OpenedLink.whole(link_to([1, 2, 3])), moves([7, 8, 9]))
  tried_again = Progress { ..as_practice(moves([])), retries: 1 }
  for next in [Progress { ..shown, number: 5 }, tried_again, moves([7, 8, 9], estimate: 28)] {
    expect opened.after(shown, next) is none
  }

  // Here the tab has only cut on, or has heard of a try that it never showed.
  expect opened.after(moves([7]), shown) == opened
  rival = moves([4, 5, 6], estimate: 28)
  for next in [rival, Progress { ..rival, retries: 1, is_linked: true }] {
    expect opened.after(shown, next) == opened
  }
}
