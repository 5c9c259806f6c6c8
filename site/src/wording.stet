// What the report says in words.
import ./deposit { Habit }
import ./report { Lesson, Report }
import ./tally { size_text }

pub table headline(lesson: Lesson) -> Str {
  :nothing   => "A true eye, and fair cuts"
  :eye       => "Your eye needs the work"
  :sampling  => "Your sampling needs the work"
  :both      => "Eye and sampling both need work"
  :allowance => "Trust your readings"
}

pub fn sampling_words(report: Report) -> Str {
  if report.sampling_error() > 0 { return "Your faces were greener than the stone." }
  if report.sampling_error() < 0 { return "Your faces were duller than the stone." }
  "Your faces were just like the stone."
}

pub fn reading_words(report: Report) -> Str {
  if report.reading_error() > 0 { return "You saw more green than they had." }
  if report.reading_error() < 0 { return "You saw less green than they had." }
  "You read them exactly."
}

pub fn miss_words(report: Report) -> Str {
  if report.errors_cancel() { return "The two errors partly hid each other." }
  if report.miss() > 0 { return "You'd have paid too much." }
  if report.miss() < 0 { return "You'd have bid too little." }
  "You'd have paid just what it's worth."
}

pub fn lean_words(lean: Int) -> Text {
  if lean.abs() < 10 { return "It leans neither way." }
  "It leans {size_text(lean)} points {if lean > 0 { "high" } else { "low" }}."
}

// One thing to try next time, which follows from the lesson.
pub fn coaching(report: Report, habit: Habit) -> Str {
  match report.lesson() {
    :nothing => "Try the same cuts on a few more stones, to tell method from luck."
    :eye if report.reading_error() > 0 =>
      "Green draws the eye. Try judging the gray and the rind, and take that from 100."
    :eye => "Scattered green adds up. Imagine sweeping it all into one corner of the face."
    :sampling | :both => sampling_advice(habit)
    :allowance =>
      "Your readings were nearer than your bid. Leave them only if you know how your faces mislead."
  }
}

table sampling_advice(habit: Habit) -> Str {
  :veined    => "A cut along a vein finds all or nothing. Cut across the green bands on the rind."
  :clouded   => "Clouds thicken toward one side. Spread your cuts from one end to the other."
  :pocketed  => "A pocket is easy to hit twice, or to miss. Space your cuts evenly, as in a loaf."
  :hearted   => "Cuts through the middle flatter a green heart. Give the ends their turn."
  :skin_deep => "End cuts flatter a green skin, and middle cuts slight it. Take some of each."
}

expect lean_words(-25) == "It leans 2.5 points low."
expect coaching(Report { estimate: 30, faces: 200, truth: 200 }, :veined).contains("draws the eye")
expect coaching(Report { estimate: 10, faces: 200, truth: 200 }, :veined).contains("adds up")
expect sampling_words(Report { estimate: 20, faces: 200, truth: 200 }).contains("just like")
expect reading_words(Report { estimate: 20, faces: 200, truth: 300 }).contains("exactly")
expect miss_words(Report { estimate: 20, faces: 200, truth: 300 }).contains("too little")
expect miss_words(Report { estimate: 20, faces: 300, truth: 200 }).contains("hid each other")
