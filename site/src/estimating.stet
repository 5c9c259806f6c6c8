// The form for the player's estimate.
import ./game
import ./report { Percent }

pub view EstimatePanel() {
  // It starts empty, since any number here would pull the estimate toward it.
  var estimate: Percent? = none

  <p class="step">"Your estimate"</p>
  <h2 tabindex="-1" autofocus>"How green is the whole stone?"</h2>
  <p>
    "Judge the three faces together. A large face counts for more than a small one, "
    "and the rind counts as stone."
  </p>
  <form class="estimate" on.submit={game.commit(@estimate else return)}>
    <label class="figure">
      <input
        aria-label="Percent green"
        inputmode="numeric"
        autocomplete="off"
        placeholder="?"
        value={edit @estimate}
      />
      <span>"% jade"</span>
    </label>
    <input
      type="range"
      aria-label="Slide to your estimate"
      min="0"
      max="100"
      value={@estimate else 0}
      on.input={@estimate = Percent.of(value)}
    />
    <small>"Slide, or type a whole number from 0 to 100."</small>
    <button class="primary" disabled={@estimate is none}>"Dissolve the rind"</button>
  </form>
}
