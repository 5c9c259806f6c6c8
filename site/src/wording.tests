import ./reading { FaceSize }
import ./report { Percent }
import ./samples { read_faces, stone_4_read }
import ./tally { Share }

// Stone 4's faces are 18.3%, 32.1% and 40.8% green, and the whole is 25.5%.
test "the words for the eye follow the readings, whatever the estimate" (estimate: Percent) {
  expect eye_words(stone_4_read([18, 32, 41], estimate)) == "You read each within a point."
  expect eye_words(stone_4_read([22, 36, 40], estimate)) == "You saw more green than they had."
  expect eye_words(stone_4_read([14, 28, 41], estimate)) == "You saw less green than they had."
  expect eye_words(stone_4_read([28, 25, 41], estimate)) == "Your slips went both ways."
}

test "readings are only called exact if every one is" {
  cells: [FaceSize; 3] = [3000, 3000, 200]
  exact = Report {
    estimate: 9,
    faces: 200,
    truth: 200,
    readings: read_faces([20, 20, 20], [200, 200, 200], cells),
  }

  expect eye_words(exact) == "You read them exactly."
  expect eye_words(Report { ..exact, readings: read_faces([20, 20, 20], [200, 200, 189], cells) })
    == "Together, your readings match them."
}

test "the tip follows the eye, though the allowance takes the estimate the other way" {
  expect coaching(stone_4_read([29, 42, 55], estimate: 26), :veined)
    .starts_with("You misread cut 3 the most. Green draws the eye.")
  expect coaching(stone_4_read([8, 12, 30], estimate: 33), :veined)
    .starts_with("You misread cut 2 the most. Scattered green adds up.")
  expect coaching(stone_4_read([38, 18, 41], estimate: 26), :veined)
    .starts_with("You misread cut 1 the most. Read each face by itself")
  expect coaching(stone_4_read([22, 38, 45], estimate: 26), :veined)
    .starts_with("You misread cut 2 the most. A cut along a vein")
}

test "a helpful allowance is never called luck or misreading" (truth: Share, estimate: Percent) {
  report = Report { ..stone_4_read([18, 32, 41], estimate), truth }
  words = "{eye_words(report)} {miss_words(report)} {coaching(report, :veined)}"
  if report.cost() < 0 {
    for blame in ["luck", "hid each other", "misread", "You saw"] {
      expect not words.contains(blame)
    }
  }
}

expect not coaching(Report { ..stone_4_read([18, 32, 41], estimate: 28), truth: 280 }, :veined)
  .contains("luck")

expect miss_words(stone_4_read([13, 27, 37], estimate: 26))
  == "Eye and sampling partly hid each other."

expect [cost_words(5), cost_words(-40), cost_words(0)]
  == ["cost 0.5 points", "saved 4.0 points", "changed nothing"]
