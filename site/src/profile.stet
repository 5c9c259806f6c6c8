// A chart of every slice that's parallel to a cut, which the player can slide through.
import ./grid { Layer }
import ./round { Cut }
import ./slider { Slider }
import ./tally { Share, percent_text }

// The chart has a unit of height for each tenth of a percent up to `top`, and one of width for each
// layer.
pub view Profile(
  cuts: List<Cut>,
  sawn: Layer,
  viewed: Layer,
  truth: Share,
  top: Share,
  label: Str,
  on.slide: Layer,
) {
  live first = cuts.first()?.plane.layer else sawn
  live last = cuts.last()?.plane.layer else sawn
  live viewed_share = cuts.first_where(cut => cut.plane.layer == viewed)?.face.share() else 0

  <div class="profile">
    <span class="top">"{top / 10}%"</span>
    <svg
      viewBox="{@first} 0 {@last - @first + 1} {top}"
      preserveAspectRatio="none"
      aria-hidden="true"
    >
      <rect class="viewed" x={viewed} y="0" width="1" height={top}/>
      for cut in cuts key cut.plane.layer {
        <rect
          class="slice"
          class.sawn={cut.plane.layer == sawn}
          x={cut.plane.layer}
          y={top - cut.face.share()}
          width="1"
          height={cut.face.share()}
        />
      }
      <line class="truth" x1={@first} x2={@last + 1} y1={top - truth} y2={top - truth}/>
    </svg>
    <Slider
      aria-label={label}
      aria-valuetext="{percent_text(@viewed_share)} green"
      min={@first}
      max={@last}
      value={viewed}
      on.slide={on.slide(value)}
    />
  </div>
}
