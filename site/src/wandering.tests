// A player wanders among tabs and stones, and the pages are compared with a plain model.
import random
import test_tabs { BrowserTab, css }
import ./playing { boxed, estimate, ledger_cells, open_still, read_face, saw_at }

with test_tabs

data Played {
  cuts: Int = 0,
  estimate: Int? = none,
  is_practice: Bool = false,
  readings: List<Text> = [],
}

data Seat { tab: BrowserTab, stone: Int }

fn seat_at(stone: Int) -> Seat { Seat { tab: open_still("/?stone={stone}"), stone } }

fn expect_shown(seat: Seat, played: Played) {
  tab = seat.tab
  expect tab.is_visible("Stone no. {seat.stone}")
  expect tab.count(css(".face canvas")) == played.cuts
  expect tab.is_visible("Practice") == played.is_practice
  if played.estimate is some(percent) {
    expect tab.texts(css(".bars .amount")).last() == "{percent}.0%" and boxed(tab).is_empty()
    for place, text in played.readings {
      expect tab.has_text(css(".cut-{place + 1}"), "You read {text}") == (text != "")
    }
  } else {
    expect boxed(tab) == played.readings
    expect tab.is_visible(
      if played.cuts == 3 { "Dissolve the rind" } else { "Cut {played.cuts + 1} of 3" }
    )
  }
}

fn write(seat: Seat, edit played: Played, place: Int, take text: Text) {
  read_face(seat.tab, place + 1, text)
  played.readings[place] = text
}

test "no route gives a move back, and the ledger has just the first estimates" {
  set_time_limit(600s)
  var rng = random.new(each(1, 2, 3))
  var seats = [seat_at(4), seat_at(4)]
  var stones = Map<Int, Played>(), entries = List<(Text, Text)>()
  for step in 0..20 {
    edit seat = seats[rng.below(2)]
    match rng.below(5) {
      0 => seat.tab.reload()
      1 => {
        seat.stone = 4 + rng.below(2)
        seat.tab.visit("/?stone={seat.stone}")
      }
      2 => {
        seat.tab.close()
        seat = seat_at(4 + rng.below(2))
      }
      else => {}
    }

    edit played = stones.get_or_insert(seat.stone, Played {})
    expect_shown(seat, played)
    if played.cuts > 0 and played.estimate is none {
      write(
        seat,
        edit played,
        rng.below(played.cuts),
        if rng.below(3) == 0 { "" } else { "{50 + step}" },
      )
    }

    if played.cuts < 3 {
      saw_at(seat.tab, step - 10)
      played.cuts += 1
      played.readings.push("")
    } else if played.estimate is none {
      // With one or two readings the estimate is refused, until the rest are made like the first.
      if played.readings.count(text => text == "") is 1 | 2 {
        estimate(seat.tab, "99")
        expect_shown(seat, played)
        for place in 1..3 { write(seat, edit played, place, played.readings[0]) }
      }

      estimate(seat.tab, "{step}")
      played.estimate = step
      if not played.is_practice { entries.insert(0, ("No. {seat.stone}", "{step}%")) }
    } else {
      seat.tab.click("Try this stone again")
      played = Played { is_practice: true }
    }

    for other in seats { expect_shown(other, stones.get(other.stone) else Played {}) }
  }

  cells = ledger_cells(seats[0].tab)
  expect not entries.is_empty()
  expect List.filled_by(cells.size / 8, row => (cells[8 * row], cells[8 * row + 2])) == entries
}
