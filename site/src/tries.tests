import ./grid { Direction, Layer }
import ./ledger { Entry }
import ./report { Percent }
import ./samples { at_x, readings_of }

// Stone 4 has no cells at 40.
fn moves(layers: [Layer], estimate: Percent? = none) -> Progress {
  Progress { number: 4, planes: layers.map(at_x), estimate }
}

fn practice(progress: Progress) -> Progress { Progress { ..progress, is_practice: true } }

test "two stages of one try merge into the later, which still counts" {
  stages = [moves([]), moves([1]), moves([1, 2]), moves([1, 2, 3]), moves([1, 2, 3], estimate: 28)]
  (stored, held) = (each(0..5), each(0..5))
  expect merged(stages[stored], stages[held]) == stages[max(stored, held)]
}

test "cuts that were made apart are all spent, and more than three make the try practice" {
  expect merged(moves([1, 2]), moves([1, 3])) == moves([1, 2, 3])
  expect merged(moves([1]), Progress { number: 4, planes: [at_x(1).flipped()] }) == moves([1])
  expect merged(moves([1, 2]), moves([3, 4])) == practice(moves([1, 2, 3]))
}

fn read(progress: Progress, percents: [Percent?]) -> Progress {
  Progress { ..progress, readings: readings_of(percents) }
}

test "a change or an erasure replaces an earlier reading, whichever copy has it" {
  earlier = read(moves([1, 2]), [50, 32])
  var later = copy earlier
  later.readings[0] = later.readings[0].changed_to(each<Percent?>(18, none))
  expect merged(earlier, later) == later and merged(later, earlier) == later
}

test "tabs that change one reading at the same moment agree on the one that's stored" {
  expect merged(read(moves([1]), [18]), read(moves([1]), [50])) == read(moves([1]), [18])
}

test "a reading stays with its face when two tabs' cuts are joined" {
  expect merged(read(moves([1]), [10]), read(moves([2, 3]), [20, 30]))
    == read(moves([1, 2, 3]), [10, 20, 30])
  flipped = read(Progress { number: 4, planes: [at_x(1).flipped()] }, [10])
  expect merged(moves([1]), flipped) == read(moves([1]), [10])
}

test "no other tab's cut or reading changes those that an estimate was made with" {
  finished = read(moves([1, 2, 3], estimate: 26), [10, 20, 30])
  var busy = read(moves([3, 1]), [77, 88])
  busy.readings[0].changes = 9
  expect merged(finished, busy) == finished and merged(busy, finished) == finished
  expect merged(moves([4]), finished) == practice(finished)

  without = moves([1, 2, 3], estimate: 26)
  expect merged(without, busy) == without
    and merged(busy, without) == moves([3, 1, 2], estimate: 26)
}

fn link_to(layers: [Layer; 3]) -> Link {
  Link { number: 4, planes: [at_x(layers[0]), at_x(layers[1]), at_x(layers[2])] }
}

test "a link starts a later try, as practice and unread, at a stone that's uncut or finished" {
  before = each(
    moves([]),
    practice(moves([])),
    read(moves([7, 8, 9], estimate: 28), [10, 20, 30]),
    practice(moves([1, 2, 9], estimate: 28)),
  )
  after = linked(Attempt.resumed(before), link_to([1, 2, 3])).progress()
  expect after == Progress { ..practice(moves([1, 2, 3])), retries: 1, is_linked: true }
  expect merged(before, after) == after and merged(after, before) == after
}

test "a link opens a try that has its cuts, in any order and from either side" {
  before = each(
    practice(read(moves([1, 2, 3]), [22])),
    read(moves([3, 1, 2], estimate: 28), [30, 10, 20]),
    Progress { number: 4, planes: [at_x(2).flipped(), at_x(3), at_x(1)] },
  )
  expect linked(Attempt.resumed(before), link_to([1, 2, 3])).progress() == before
}

test "a link doesn't replace any other unfinished try that has a cut" {
  before = each(
    moves([7]),
    moves([1, 2, 7]),
    practice(moves([7, 8, 9])),
    read(moves([3, 1]), [30, 10]),
    Progress { number: 4, planes: [at_x(2).flipped()] },
  )
  expect linked(Attempt.resumed(before), link_to([1, 2, 3])) fails LinkRefusal.unfinished_try
}

test "a link isn't used if the saw would refuse any one of its cuts" {
  var link = link_to([1, 2, 3])
  place = each(0..3)
  other = link.planes[(place + 1) % 3]
  no_plane = Plane { normal: Direction { x: 0, y: 0, z: 0 }, layer: 0 }
  link.planes[place] = each(at_x(40), other, other.flipped(), no_plane)
  for before in [moves([]), moves([1, 2, 3])] {
    expect linked(Attempt.resumed(before), link) fails LinkRefusal.bad_link
  }
}

test "an old save is practice if another try made the ledger's entry" {
  first = moves([1, 2, 3], estimate: 28)
  ledger = Ledger { entries: [Attempt.resumed(first).entry() else panic("the try is over")] }
  expect taken_up(first, ledger) == first
  for later in [moves([1]), moves([1, 2, 3], estimate: 25)] {
    expect taken_up(later, ledger) == practice(later) and taken_up(later, Ledger {}) == later
  }
}

test "an old save's small cut is free, but getting a later move back makes it practice" {
  expect taken_up(moves([1, 40]), Ledger {}) == moves([1])
  expect taken_up(moves([1, 40, 3]), Ledger {}) == practice(moves([1]))
  expect taken_up(moves([1, 2, 40], estimate: 28), Ledger {}) == practice(moves([1, 2]))
}

test "the last unplayed stone comes next, and after that any other may" {
  var played = Set.of(next_stones(Set(), 77))
  expect played.size == 99_998 and next_stones(played, 4) == [77]
  played.add(77)
  expect next_stones(played, 4).size == 99_998 and not next_stones(played, 4).has(4)
}
