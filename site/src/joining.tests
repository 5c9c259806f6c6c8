import ./report { Percent }
import ./samples { as_practice, at_x, moves, with_readings }

test "two stages of one try merge into the later, which still counts" {
  stages = [moves([]), moves([1]), moves([1, 2]), moves([1, 2, 3]), moves([1, 2, 3], estimate: 28)]
  (stored, held) = (each(0..5), each(0..5))
  expect merged(stages[stored], stages[held]) == stages[max(stored, held)]
}

test "cuts that were made apart are all spent, and more than three make the try practice" {
  expect merged(moves([1, 2]), moves([1, 3])) == moves([1, 2, 3])
  expect merged(moves([1]), Progress { number: 4, planes: [at_x(1).flipped()] }) == moves([1])
  expect merged(moves([1, 2]), moves([3, 4])) == as_practice(moves([1, 2, 3]))
}

test "a change or an erasure replaces an earlier reading, whichever copy has it" {
  earlier = with_readings(moves([1, 2]), [50, 32])
  var later = copy earlier
  later.readings[0] = later.readings[0].changed_to(each<Percent?>(18, none))
  expect merged(earlier, later) == later and merged(later, earlier) == later
}

test "tabs that change one reading at the same moment agree on the one that's stored" {
  expect merged(with_readings(moves([1]), [18]), with_readings(moves([1]), [50]))
    == with_readings(moves([1]), [18])
}

test "a reading stays with its face when two tabs' cuts are joined" {
  expect merged(with_readings(moves([1]), [10]), with_readings(moves([2, 3]), [20, 30]))
    == with_readings(moves([1, 2, 3]), [10, 20, 30])
  flipped = with_readings(Progress { number: 4, planes: [at_x(1).flipped()] }, [10])
  expect merged(moves([1]), flipped) == with_readings(moves([1]), [10])
}

test "no other tab's cut or reading changes those that an estimate was made with" {
  finished = with_readings(moves([1, 2, 3], estimate: 26), [10, 20, 30])
  var busy = with_readings(moves([3, 1]), [77, 88])
  busy.readings[0].changes = 9
  expect merged(finished, busy) == finished and merged(busy, finished) == finished
  expect merged(moves([4]), finished) == as_practice(finished)

  without = moves([1, 2, 3], estimate: 26)
  expect merged(without, busy) == without
    and merged(busy, without) == moves([3, 1, 2], estimate: 26)
}
