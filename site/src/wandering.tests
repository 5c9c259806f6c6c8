// A player wanders among tabs and stones, and the pages are compared with a plain model.
import random
import test_tabs { BrowserTab, css }
import ./link { Link }
import ./playing { boxed, estimate, ledger_cells, open_still, read_face, refusal, saw_at }
import ./samples { at_x }

with test_tabs

data Played {
  cuts: Int = 0,
  estimate: Int? = none,
  is_practice: Bool = false,
  is_linked: Bool = false,
  readings: List<Text> = [],
}

data Seat { tab: BrowserTab, stone: Int }

fn seat_at(stone: Int) -> Seat { Seat { tab: open_still("/?stone={stone}"), stone } }

fn expect_shown(seat: Seat, played: Played) {
  tab = seat.tab
  expect tab.is_visible("Stone no. {seat.stone}")
  expect tab.count(css(".face canvas")) == played.cuts
  expect tab.is_visible("Practice") == played.is_practice
  if played.estimate is some(percent) {
    expect tab.texts(css(".bars .amount")).last() == "{percent}.0%" and boxed(tab).is_empty()
    for place, text in played.readings {
      expect tab.has_text(css(".cut-{place + 1}"), "You read {text}") == (text != "")
    }
  } else {
    expect boxed(tab) == played.readings
    expect tab.is_visible(
      if played.cuts == 3 { "Dissolve the rind" } else { "Cut {played.cuts + 1} of 3" }
    )
  }
}

fn write(seat: Seat, edit played: Played, place: Int, take text: Text) {
  read_face(seat.tab, place + 1, text)
  played.readings[place] = text
}

// The player never makes this link's cuts herself, so only a try that it started has them.
fn open_link(seat: Seat, edit played: Played) {
  sent = Link { number: seat.stone, planes: [at_x(-15), at_x(0), at_x(15)] }
  seat.tab.visit("/{sent.query()}")
  is_refused = not played.is_linked and played.estimate is none and played.cuts > 0
  expect seat.tab.is_visible(refusal) == is_refused
  if not played.is_linked and not is_refused {
    played = Played { cuts: 3, is_practice: true, is_linked: true, readings: ["", "", ""] }
  }
}

test "no route gives a move back, and the ledger has just the first estimates" {
  set_time_limit(600s)
  (seed, has_links) = each((1, false), (2, false), (3, false), (2, true))
  var rng = random.new(seed)
  var seats = [seat_at(4), seat_at(4)]
  var stones = Map<Int, Played>(), entries = List<(Text, Text)>()
  for step in 0..20 {
    edit seat = seats[rng.below(2)]
    match rng.below(5) {
      0 => seat.tab.reload()
      1 => {
        seat.stone = 4 + rng.below(2)
        seat.tab.visit("/?stone={seat.stone}")
      }
      2 => {
        seat.tab.close()
        seat = seat_at(4 + rng.below(2))
      }
      else => {}
    }

    edit played = stones.get_or_insert(seat.stone, Played {})
    is_link_due = step % 5 == 4 or (step % 2 == 1 and played.estimate is not none)
    if has_links and is_link_due { open_link(seat, edit played) }
    expect_shown(seat, played)
    if played.cuts > 0 and played.estimate is none {
      write(
        seat,
        edit played,
        rng.below(played.cuts),
        if rng.below(3) == 0 { "" } else { "{50 + step}" },
      )
    }

    if played.cuts < 3 {
      saw_at(seat.tab, step - 10)
      played.cuts += 1
      played.readings.push("")
    } else if played.estimate is none {
      // With one or two readings the estimate is refused, until the rest are made like the first.
      if played.readings.count(text => text == "") is 1 | 2 {
        estimate(seat.tab, "99")
        expect_shown(seat, played)
        for place in 1..3 { write(seat, edit played, place, played.readings[0]) }
      }

      estimate(seat.tab, "{step}")
      played.estimate = step
      if not played.is_practice { entries.insert(0, ("No. {seat.stone}", "{step}%")) }
    } else {
      seat.tab.click("Try this stone again")
      played = Played { is_practice: true }
    }

    for other in seats { expect_shown(other, stones.get(other.stone) else Played {}) }
  }

  cells = ledger_cells(seats[0].tab)
  expect not entries.is_empty()
  expect List.filled_by(cells.size / 8, row => (cells[8 * row], cells[8 * row + 2])) == entries
}
