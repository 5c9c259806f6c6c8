// The controls for lining up a cut and making it.
import icons { Icon }
import ./bench
import ./round { Refusal, cuts_allowed }
import ./slider { Slider }

table explanation(refusal: Refusal) -> Str {
  :face_too_small => "The saw would barely touch the stone there. Slide it nearer to the middle."
  :already_cut    => "You've already cut there. Turn the stone, or slide the saw."
  :not_a_plane    => "The saw can't be set that way. Turn the stone, and try again."
  :no_cuts_left   => "All three cuts have been made."
}

table heading(cuts_made: Int) -> Str {
  0    => "How much of this stone is jade?"
  1    => "Is that face typical?"
  else => "One cut left"
}

table advice(cuts_made: Int) -> Str {
  0    => "You get three cuts to find out. Drag the stone to turn it, and slide the saw. Green specks on the rind mean that jade lies just beneath, but say little about the rest."
  1    => "One face can flatter a stone, or slander it. You aren't hunting for the best green. You want faces that are like the whole."
  else => "Think about which part of the stone you've seen least of."
}

pub view SawPanel() {
  live cuts_made = bench.finished_planes.size
  live is_open = bench.open_plane is not none

  fn press(click: PointerEvent) {
    // The second half of a double click on "Line up the next cut" would otherwise spend a cut.
    if click.click_count > 1 { return }
    if @is_open { bench.open_at(none) } else { bench.make_cut() }
  }

  <p class="step">"Cut {@cuts_made + 1} of {cuts_allowed}"</p>
  <h2>{heading(@cuts_made)}</h2>
  <p class="advice">{advice(@cuts_made)}</p>
  <p class="refusal" role="alert">
    if bench.refusal is some(refusal) { {explanation(refusal)} }
  </p>
  <label>
    "Slide the saw"
    <Slider
      min="-32"
      max="32"
      disabled={bench.is_sawing}
      value={bench.saw_position}
      on.slide={bench.slide_saw(value)}
    />
  </label>
  <div class="row turns">
    <button disabled={bench.is_sawing} on.click={bench.quarter_turn()}>
      <Icon name={icons.rotate_3d}/>"Quarter turn"
    </button>
    <button disabled={bench.is_sawing} on.click={bench.tip_over()}>
      <Icon name={icons.rotate_cw}/>"Tip it over"
    </button>
  </div>

  // This stays one button, so that it keeps the focus from cut to cut.
  <button class="primary" aria-disabled={bench.is_sawing} on.click={press(event)}>
    if bench.is_sawing { "Sawing…" } else if @is_open { "Line up the next cut" } else { "Saw here" }
  </button>
}
