// The three faces, side by side and to the same scale.
import browser
import ./bench
import ./canvas { show_pixels }
import ./game
import ./grid { Plane }
import ./polish
import ./round { cuts_allowed }
import ./tally { Tally, percent_text }

const picture_width = 420

pub view Faces() {
  <ol class="faces" aria-label="The faces">
    for place in 0..cuts_allowed {
      <li class="face cut-{place + 1}">
        if bench.finished_planes.get(place) is some(plane) {
          <FacePicture plane={plane} label="The face of cut {place + 1}"/>
          <div class="face-notes">
            <h3>"Cut {place + 1}"</h3>
            if game.outcome is not none { <Count face={game.count_at(plane)}/> }
            <OpenButton plane={plane} number={place + 1}/>
          </div>
        } else {
          <div class="uncut"></div>
          <div class="face-notes"><h3>"Cut {place + 1}"</h3><p>"Not sawn yet"</p></div>
        }
      </li>
    }
  </ol>
}

view Count(face: Tally) {
  <p class="count">
    <strong>{percent_text(face.share())}</strong>
    " {face.green.with_commas()} of {face.cells.with_commas()} cells"
  </p>
}

view OpenButton(plane: Plane, number: Int) {
  live is_open = bench.open_plane == plane

  <button
    class="small"
    aria-label="Look closer at cut {number}"
    aria-pressed={@is_open}
    disabled={bench.is_sawing}
    on.click={bench.open_at(if @is_open { none } else { plane })}
  >
    "Look closer"
  </button>
}

pub view FacePicture(plane: Plane, label: Str) {
  fn paint(element: HTMLCanvasElement) {
    pixels = polish.paint_face(game.rough, game.face_at(plane), picture_width)
    show_pixels(element, pixels, picture_width)
  }

  <canvas
    key={(game.number, plane)}
    role="img"
    aria-label={label}
    on.mount={paint(element)}
  ></canvas>
}
