// The three faces, side by side and to the same scale.
import browser
import ./bench
import ./boxes { ReadingBox }
import ./canvas { show_pixels }
import ./game
import ./grid { Plane }
import ./polish { picture_width }
import ./profile { Profile }
import ./report { Report }
import ./round { Cut, cuts_allowed }
import ./survey
import ./tally { Share, percent_text, signed_text }

pub view Faces() {
  live charts: List<List<Cut>> = if game.outcome is none {
    []
  } else {
    game.planes.map(plane => game.cuts_along(plane.normal))
  }

  live top = survey.shared_top(@charts, game.whole.share())

  <ol class="faces" aria-label="The faces">
    for place in 0..cuts_allowed {
      <li class="face cut-{place + 1}">
        if bench.viewed_planes.get(place) is some(plane) {
          <FacePicture plane={plane} label="The face of cut {place + 1}"/>
          if game.outcome is some(report) and @charts.get(place) is some(cuts) {
            <Hindsight place={place} viewed={plane} report={report} cuts={cuts} top={@top}/>
          } else {
            <div class="face-notes">
              <h3>"Cut {place + 1}"</h3>
              <ReadingBox place={place}/>
              <OpenButton plane={plane} number={place + 1}/>
            </div>
          }
        } else {
          <div class="uncut"></div>
          <div class="face-notes"><h3>"Cut {place + 1}"</h3><p>"Not sawn yet"</p></div>
        }
      </li>
    }
  </ol>
  if game.outcome is not none {
    <p class="legend">
      "Each chart shows how green every slice parallel to your cut is, and its dashed line is the "
      "whole stone. Drag across a chart to see the cuts that you didn't make."
    </p>
  }
}

// A face's count, beside those of the slices that the player might have cut instead.
view Hindsight(place: Int, viewed: Plane, report: Report, cuts: List<Cut>, top: Share) {
  live sawn = game.planes.get(place) else viewed
  live face = game.count_at(viewed)

  <div class="face-notes">
    <h3>
      if viewed == @sawn { "Cut {place + 1}" } else { "Beside cut {place + 1}" }
    </h3>
    <p class="count">
      <strong>
        if @face.cells > 0 { {percent_text(@face.share())} }
      </strong>
      " {@face.green.with_commas()} of {@face.cells.with_commas()} cells"
    </p>
    if report.readings is some(faces) {
      // This keeps its room while it's empty, so that the chart doesn't move under the pointer.
      <p class="slip">
        if viewed == @sawn {
          "You read {faces[place].percent}%, "
          <span>"a slip of " <strong>{signed_text(faces[place].slip())}</strong></span>
        }
      </p>
    }
    if viewed == @sawn {
      <OpenButton plane={viewed} number={place + 1}/>
    } else {
      <button class="small" on.click={bench.view_layer(place, @sawn.layer)}>
        "Back to cut {place + 1}"
      </button>
    }
  </div>
  <Profile
    cuts={cuts}
    sawn={@sawn.layer}
    viewed={viewed.layer}
    truth={report.truth}
    top={top}
    label="Slices parallel to cut {place + 1}"
    on.slide={bench.view_layer(place, value)}
  />
}

view OpenButton(plane: Plane, number: Int) {
  live is_open = bench.open_plane == plane

  <button
    class="small"
    aria-label="Look closer at cut {number}"
    aria-pressed={@is_open}
    disabled={bench.is_sawing}
    on.click={
      bench.open_at(if @is_open { none } else { plane })
      Window.scroll_into_view("stage")
    }
  >
    "Look closer"
  </button>
}

pub view FacePicture(plane: Plane, label: Str) {
  fn paint(element: HTMLCanvasElement) {
    pixels = polish.paint_face(game.rough, game.face_at(plane))
    show_pixels(element, pixels, picture_width)
  }

  fn keep_painted(element: HTMLCanvasElement) {
    paint(element)

    // When the browser's graphics restart, it hands the canvas back blank.
    element.on_contextrestored(_ => paint(element))
  }

  <canvas
    key={(game.number, plane)}
    role="img"
    aria-label={label}
    on.mount={keep_painted(element)}
  ></canvas>
}
