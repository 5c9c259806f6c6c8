// The form for the player's estimate.
import ./game
import ./typed { is_mistake, mistake_words, percent_in }

pub view EstimatePanel() {
  // It starts empty, since any number here would pull the estimate toward it.
  var text = ""
  live estimate = percent_in(@text)

  <p class="step">"Your estimate"</p>
  <h2 tabindex="-1" autofocus>"How green is the whole stone?"</h2>
  <p>
    "Judge the three faces together. A large face counts for more than a small one, "
    "and the rind counts as stone."
  </p>
  <form class="estimate" on.submit={game.commit(@estimate else return)}>
    <label class="figure">
      <input
        aria-label="Percent green"
        inputmode="numeric"
        autocomplete="off"
        placeholder="?"
        aria-invalid={is_mistake(@text)}
        aria-describedby="estimate-mistake"
        value={edit @text}
      />
      <span>"% jade"</span>
    </label>
    <p id="estimate-mistake" class="mistake" role="alert">if is_mistake(@text) { {mistake_words} }</p>
    <input
      type="range"
      aria-label="Slide to your estimate"
      min="0"
      max="100"
      value={@estimate else 0}
      on.input={@text = "{value}"}
    />
    <small>"Slide, or type a whole number from 0 to 100."</small>
    <button class="primary" disabled={@estimate is none}>"Dissolve the rind"</button>
  </form>
}
