// The controls for lining up a cut and making it.
import icons { Icon }
import ./bench
import ./game
import ./round { Refusal, cuts_allowed }

table explanation(refusal: Refusal) -> Str {
  :misses_stone => "The saw would barely touch the stone there. Slide it nearer to the middle."
  :already_cut  => "You've already cut there. Turn the stone, or slide the saw."
  :no_cuts_left => "All three cuts have been made."
}

pub view SawPanel() {
  <p class="step">"Cut {game.planes.size + 1} of {cuts_allowed}"</p>
  <h2>"How much of this stone is jade?"</h2>
  <p>
    "You get three cuts to find out. Drag the stone to turn it, and slide the saw. "
    "Green specks on the rind mean jade just beneath, and say little about the rest."
  </p>
  <label>
    "Slide the saw"
    <input
      type="range"
      min="-32"
      max="32"
      value={bench.saw_position}
      on.input={bench.slide_saw(value)}
    />
  </label>
  <div class="row turns">
    <button on.click={bench.quarter_turn()}><Icon name={icons.rotate_3d}/>"Quarter turn"</button>
    <button on.click={bench.tip_over()}><Icon name={icons.rotate_cw}/>"Tip it over"</button>
  </div>
  <p class="refusal" role="alert">
    if bench.refusal is some(refusal) { {explanation(refusal)} }
  </p>
  <button class="primary" on.click={bench.make_cut()}>"Saw here"</button>
}
