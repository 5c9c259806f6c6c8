// The form for the player's estimate.
import ./boxes
import ./game
import ./reading { is_all_or_none }
import ./slider { Slider }
import ./tally { percent_text }
import ./typed { is_mistake, mistake_words, percent_in }

pub view EstimatePanel() {
  // It starts empty, since any number here would pull the estimate toward it.
  var text = ""
  live estimate = percent_in(@text)

  fn submit() {
    if boxes.to_mend is some(place) { return boxes.focus(place) }
    game.commit(@estimate else return)
  }

  <p class="step">"Your estimate"</p>
  <h2 tabindex="-1" autofocus>"How green is the whole stone?"</h2>
  <p>
    if game.combined_reading is none {
      "Judge the three faces together. A large face counts for more than a small one, "
      "and the rind counts as stone."
    } else {
      "Bid above or below your readings if you think that these faces aren't like the whole."
    }
  </p>
  <p class="combined" class.mistake={not is_all_or_none(game.readings)} role="status">
    if game.combined_reading is some(share) {
      "Your readings come to " <strong>{percent_text(share)}</strong> "."
    } else if is_all_or_none(game.readings) {
      "To test your eye, first read each face on its card."
    } else {
      "Read all three faces, or none."
    }
  </p>
  <form class="estimate" on.submit={submit()}>
    <label class="figure">
      <input
        aria-label="Percent green"
        inputmode="numeric"
        autocomplete="off"
        placeholder="?"
        aria-invalid={is_mistake(@text)}
        aria-describedby="estimate-mistake"
        value={edit @text}
      />
      <span>"% jade"</span>
    </label>
    <p id="estimate-mistake" class="mistake" role="alert">
      if is_mistake(@text) { {mistake_words} }
    </p>
    <Slider
      aria-label="Slide to your estimate"
      min="0"
      max="100"
      value={@estimate else 0}
      on.slide={@text = "{value}"}
    />
    <small>"Slide, or type a whole number from 0 to 100."</small>
    <button class="primary" disabled={@estimate is none}>"Dissolve the rind"</button>
  </form>
}
