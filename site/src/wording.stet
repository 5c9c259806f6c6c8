// What the report says in words.
import ./deposit { Habit }
import ./reading { worst_read }
import ./report { Lesson, Report }
import ./tally { size_text }

// Who chose the cuts. In a try that a link started, the player chose none.
pub type Chooser = player | sender

pub table headline(lesson: Lesson, chooser: Chooser) -> Str {
  :nothing   | _       => "A true eye, and fair cuts"
  :eye       | _       => "Your eye needs the work"
  :sampling  | :player => "Your sampling needs the work"
  :sampling  | :sender => "The sender's sampling needs the work"
  :both      | :player => "Eye and sampling both need work"
  :both      | :sender => "Your eye and the sender's sampling need work"
  :allowance | _       => "Trust your readings"
}

pub fn sampling_words(report: Report) -> Str {
  if report.sampling_error() > 0 { return "Your faces were greener than the stone." }
  if report.sampling_error() < 0 { return "Your faces were duller than the stone." }
  "Your faces were just like the stone."
}

// Whether the slips went both ways, and mostly cancel in the eye.
fn is_erratic(report: Report) -> Bool {
  faces = report.readings else return false
  2 * report.eye().abs() < report.average_slip()
    and faces.any(face => face.slip() > 0)
    and faces.any(face => face.slip() < 0)
}

pub fn eye_words(report: Report) -> Str {
  if report.readings is some(faces) {
    worst = faces[worst_read(faces)].slip().abs()
    if worst == 0 { return "You read them exactly." }
    if worst <= 10 { return "You read each within a point." }
    if is_erratic(report) { return "Your slips went both ways." }
    if report.eye() == 0 { return "Together, your readings match them." }
  }

  if report.eye() > 0 { return "You saw more green than they had." }
  if report.eye() < 0 { return "You saw less green than they had." }
  "You read them exactly."
}

pub fn cost_words(cost: Int) -> Text {
  if cost == 0 { return "changed nothing" }
  "{if cost > 0 { "cost" } else { "saved" }} {size_text(cost)} points"
}

pub fn miss_words(report: Report) -> Str {
  if report.errors_cancel() {
    if report.readings is none { return "The two errors partly hid each other." }
    return "Eye and sampling partly hid each other."
  }

  if report.miss() > 0 { return "You'd have paid too much." }
  if report.miss() < 0 { return "You'd have bid too little." }
  "You'd have paid just what it's worth."
}

pub fn lean_words(lean: Int) -> Text {
  if lean.abs() < 10 { return "leans neither way" }
  "leans {size_text(lean)} points {if lean > 0 { "high" } else { "low" }}"
}

pub fn coaching(report: Report, habit: Habit) -> Text {
  if report.lesson() is :eye | :both and report.readings is some(faces) {
    return "You misread cut {worst_read(faces) + 1} the most. {tip(report, habit)}"
  }

  tip(report, habit)
}

// One thing to try next time, which follows from the lesson.
fn tip(report: Report, habit: Habit) -> Str {
  match report.lesson() {
    :nothing if report.cost() < 0 =>
      "Try the same cuts on a few more stones, to see if they stay this fair."
    :nothing => "Try the same cuts on a few more stones, to tell method from luck."
    :eye if is_erratic(report) =>
      "Read each face by itself, a quarter at a time, and forget the last one."
    :eye if report.eye() > 0 =>
      "Green draws the eye. Try judging the gray and the rind, and take that from 100."
    :eye => "Scattered green adds up. Imagine sweeping it all into one corner of the face."
    :sampling | :both => sampling_advice(habit, report.sampling_error() < 0)
    :allowance =>
      "Your readings beat your estimate. Leave them only if you can say how your faces mislead."
  }
}

table sampling_advice(habit: Habit, were_faces_dull: Bool) -> Str {
  :veined    | _     => "A cut along a vein finds all or nothing. Cut across the green bands on the rind."
  :clouded   | _     => "Clouds thicken toward one side. Spread your cuts from one end to the other."
  :pocketed  | _     => "A pocket is easy to hit twice, or to miss. Space your cuts evenly, as in a loaf."
  :hearted   | true  => "These faces had too little of the green heart. Move a cut nearer the middle."
  :hearted   | false => "Cuts through the middle flatter a green heart. Give the ends their turn."
  :skin_deep | _     => "End cuts flatter a green skin, and middle cuts slight it. Take some of each."
}

// A green heart's jade is in the middle, so a tip that sends the saw one way has to suit the error.
pub proof fn tips_point_the_right_way(report: Report, habit: Habit) {
  spec said = tip(report, habit)
  spec is_about_a_heart = habit == :hearted and report.lesson() is :sampling | :both
  claim (said == "Cuts through the middle flatter a green heart. Give the ends their turn.")
    == (is_about_a_heart and report.faces > report.truth)
  claim (said == "These faces had too little of the green heart. Move a cut nearer the middle.")
    == (is_about_a_heart and report.faces < report.truth)
}

expect lean_words(-25) == "leans 2.5 points low"
expect coaching(Report { estimate: 30, faces: 200, truth: 200 }, :veined).contains("draws the eye")
expect coaching(Report { estimate: 10, faces: 200, truth: 200 }, :veined).contains("adds up")
expect sampling_words(Report { estimate: 20, faces: 200, truth: 200 }).contains("just like")
expect eye_words(Report { estimate: 20, faces: 200, truth: 300 }).contains("exactly")
expect miss_words(Report { estimate: 20, faces: 200, truth: 300 }).contains("too little")
expect miss_words(Report { estimate: 20, faces: 300, truth: 200 }).contains("hid each other")
