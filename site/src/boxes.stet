// The boxes on the cards, which take the player's readings.
import ./bench
import ./game
import ./reading { Reading, is_all_or_none }
import ./round { cuts_allowed }
import ./typed { is_mistake, mistake_words, percent_in }

// What was typed in this tab, and the reading that it made. Only the reading is saved.
data Draft { text: Text, reading: Reading, sitting: Int }

var drafts = Map<Int, Draft>()

// A box shows what was typed in it, until another tab or another try replaces that reading.
live texts = List.filled_by(cuts_allowed, place => {
  saved = game.readings[place]
  if @drafts.get(place) is some(draft)
      and draft.reading == saved
      and draft.sitting == bench.sitting {
    return draft.text
  }

  "{saved.percent else return ""}"
})

// The first box that keeps the rind on.
pub live to_mend: Int? = @texts.find_where(text => is_mistake(text))
  else if is_all_or_none(game.readings) {
    none
  } else {
    game.readings.find_where(reading => reading.percent is none)
  }

pub fn focus(place: Int) { Window.focus("reading-{place}") }

fn type_in(place: Int, text: Str) {
  // Catching up with another tab may set out another try, which this text doesn't belong to.
  sitting = bench.sitting
  game.read(game.planes[place], percent_in(text))
  @drafts[place] = Draft { text, reading: game.readings[place], sitting }
}

pub view ReadingBox(place: Int) {
  live text = @texts[place]

  <label class="box">
    <span>"Your reading"</span>
    <input
      id="reading-{place}"
      aria-label="Your reading of cut {place + 1}"
      inputmode="numeric"
      autocomplete="off"
      aria-invalid={is_mistake(@text)}
      aria-describedby="reading-mistake-{place}"
      value={@text}
      on.input={type_in(place, value)}
    />
    "% jade"
  </label>
  <p id="reading-mistake-{place}" class="mistake" role="alert">
    if is_mistake(@text) { {mistake_words} }
  </p>
}
