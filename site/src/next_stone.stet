// Which stone the player is given next.
import ./boulder { StoneNumber }

// The stones that may come after `shown`. They're the unplayed ones, for as long as there are any.
pub fn next_stones(played: Set<StoneNumber>, shown: StoneNumber?) -> List<StoneNumber> {
  spec has_unplayed = any number: StoneNumber { shown != number and not played.has(number) }
  claim every number: StoneNumber {
    result.has(number) == (shown != number and not (has_unplayed and played.has(number)))
  }

  var others = List<StoneNumber>()
  for number in 1..=99_999 {
    invariant every other: StoneNumber { others.has(other) == (other < number and shown != other) }

    if shown != number { others.push(number) }
  }

  unplayed = others.filter(number => not played.has(number))
  if unplayed.is_empty() { others } else { unplayed }
}
