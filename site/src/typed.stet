// What the player may type in a box that takes a percentage.
import unicode
import ./report { Percent }

pub const mistake_words = "Give a whole number from 0 to 100."

// Reads "28" or "28%", in the digits of whichever keyboard.
pub fn percent_in(text: Str) -> Percent? {
  entry = unicode.trim(text)
  number = unicode.trim(entry.strip_suffix("%") else entry.strip_suffix("％") else entry)
  var plain = ""
  for char in number.chars {
    if unicode.digit_value(char) is some(digit) {
      plain.add("{digit}")
    } else {
      plain.push_char(char)
    }
  }

  Percent.of(try plain.to_int())
}

pub fn is_mistake(text: Str) -> Bool {
  percent_in(text) is none and not unicode.trim(text).is_empty()
}

test "a percentage is read with or without its sign" (percent: Percent) {
  expect percent_in(each("{percent}", "{percent}%", " {percent} % ")) == percent
}

test "anything else is a mistake" {
  expect is_mistake(
    each("12.5", "28.0", "1,5", "101", "101%", "-1", "2e1", "2 8", "%", "%28", "28%%", "lots")
  )
}

expect percent_in("２８％") == 28 and percent_in("٢٨") == 28
expect not is_mistake("") and not is_mistake("  ") and percent_in("") is none
