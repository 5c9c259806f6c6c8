// The notes that lie over the corners of the bench.
import ./bench
import ./faces { FacePicture }
import ./game
import ./tally { percent_text }

pub view Captions() {
  if bench.is_bare {
    <p class="caption">
      <strong>"A {game.rough.habit.label} stone"</strong>
      " Drag it to look round the jade."
    </p>
    <SellersSlice/>
  } else if game.planes.is_empty() {
    <p class="caption">"Drag the stone to turn it."</p>
  }
}

view SellersSlice() {
  live found = game.sellers_cut()

  if @found is some(cut) {
    <figure class="sellers" class.aside={bench.open_plane is not none}>
      <FacePicture plane={cut.plane} label="The slice that a seller would show"/>
      <figcaption>
        "A seller would show you this slice, which is "
        <strong>"{percent_text(cut.face.share())} green"</strong>
        "."
      </figcaption>
    </figure>
  }
}
