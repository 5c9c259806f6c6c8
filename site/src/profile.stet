// A chart of every slice that's parallel to a cut, which the player can slide through.
import ./grid { Layer }
import ./round { Cut }
import ./tally { Share, percent_text }

// The chart is 1,000 units high, one for each tenth of a percent, and a layer is one unit wide.
pub view Profile(
  cuts: List<Cut>,
  sawn: Layer,
  viewed: Layer,
  truth: Share,
  label: Str,
  on.slide: Layer,
) {
  live first = cuts.first()?.plane.layer else sawn
  live last = cuts.last()?.plane.layer else sawn
  live viewed_share = cuts.first_where(cut => cut.plane.layer == viewed)?.face.share() else 0

  <div class="profile">
    <svg
      viewBox="{@first} 0 {@last - @first + 1} 1000"
      preserveAspectRatio="none"
      aria-hidden="true"
    >
      <rect class="viewed" x={viewed} y="0" width="1" height="1000"/>
      for cut in cuts key cut.plane.layer {
        <rect
          class="slice"
          class.sawn={cut.plane.layer == sawn}
          x={cut.plane.layer}
          y={1000 - cut.face.share()}
          width="1"
          height={cut.face.share()}
        />
      }
      <line class="truth" x1={@first} x2={@last + 1} y1={1000 - truth} y2={1000 - truth}/>
    </svg>
    <input
      type="range"
      aria-label={label}
      aria-valuetext="{percent_text(@viewed_share)} green"
      min={@first}
      max={@last}
      value={viewed}
      on.input={on.slide(value)}
    />
  </div>
}
