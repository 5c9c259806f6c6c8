import ./samples { loaf_cuts }

// Links that have been sent must go on working, so this text must never change.
test "a link is written, and read, as it first was" {
  link = Link { number: 4, planes: loaf_cuts() }
  cuts = "961.0.280.-20_961.0.280.3_961.0.280.25_268117746"
  expect link.query() == "?stone=4&cuts={cuts}" and Link.read(4, cuts) == link
}

test "a link that's cut short, added to, or changed in one place isn't read" (link: Link) {
  text = link.cuts_text()
  expect Link.read(link.number, text) == link
  expect Link.read(link.number % 99_999 + 1, text) is none
  for at in 0..text.size {
    (before, after) = (text[..at], text[at + 1..])
    expect Link.read(link.number, before) is none and Link.read(link.number, before + after) is none
    for other in "0123456789-+._".chars {
      expect Link.read(link.number, "{text}{other}") is none
      changed = "{before}{other}{after}"
      expect changed == text or Link.read(link.number, changed) is none
    }
  }
}

test "other text isn't read" (text: Text) {
  expect Link.read(
    4,
    each(text, "junk", "___", "1002.0.0.0_0.0.0.121_99999999999999999999.0.0.0_0"),
  ) is none
}
