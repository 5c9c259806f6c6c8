// How the stone and the saw sit on the bench, and how they move.
import math { pi }
import extra/space { Quat }
import ./game
import ./grid { Layer, Plane }
import ./motion { glide }
import ./noise { blend }
import ./round { Refusal, cuts_allowed }
import ./saw { Saw }
import ./scene { Opening, Scene, Turn, turn_about }
import ./sheet { Sheet }
import ./vector { vector }

// The next cut always goes by `turn`, even while the picture is still catching up with it.
var turn = resumed_turn()
var lag: Turn = Quat.identity()
pub var saw_position = resumed_position()

// Why the last cut wasn't made, until the player lines up another.
pub var refusal: Refusal? = none

// How far the blade has come down, from 0 to 1, while it's cutting.
var plunge: F64? = none
pub live is_sawing = @plunge is not none

// The cut that the player wants to see open, and how far the stone has followed.
pub var open_plane: Plane? = none
var opening: Opening? = none

var dissolved = 0.0
pub live is_bare = @dissolved == 1.0

// A cut's face is kept back until the blade is through.
pub live finished_planes = game.planes[..game.planes.size - Int(@is_sawing)].list()

// After the estimate, the player may slide each cut to another layer, to see what's there.
var slid_layers = Map<Int, Layer>()

pub live viewed_planes = List.filled_by(@finished_planes.size, place => {
  plane = @finished_planes[place]
  Plane { ..plane, layer: @slid_layers.get(place) else plane.layer }
})

pub live shown = Scene {
  turn: if @opening is some(open) { open.turn_from(@turn) } else { @lag.times(@turn) },
  kerfs: @viewed_planes.map(plane => Sheet.of(plane)),
  saw: if @opening is none and @finished_planes.size < cuts_allowed {
    Saw { position: @saw_position, plunge: @plunge }
  } else {
    none
  },
  opening: @opening,
  dissolved: @dissolved,
}

// Until there's an estimate, the rind stays on, and only the faces that were paid for are shown.
tested claim if game.outcome is none { @dissolved == 0.0 and @viewed_planes == @finished_planes }

tested claim if game.outcome is none and @opening is some(open) {
  @finished_planes.any(plane => Sheet.of(plane) == open.face.cut)
}

pub fn roll(across: F64, down: F64) { line_up(scene.rolled(@turn, across, down), @saw_position) }

pub fn slide_saw(position: saw.Position) { line_up(@turn, position) }

// Each of these sets the next cut square to the last.
pub fn quarter_turn() { swivel(turn_about(vector(0.0, 1.0, 0.0), pi / 2.0)) }
pub fn tip_over() { swivel(turn_about(saw.forward, -pi / 2.0)) }

action swivel(by: Turn) {
  restart if running

  line_up(by.times(@turn), @saw_position)
  behind = @lag.times(by.inverse())
  @lag = behind
  await glide(450ms, part => @lag = behind.slerp(Quat.identity(), part))
}

// The stone is clamped while it's sawn. At other times, touching it closes it.
fn line_up(new_turn: Turn, position: saw.Position) {
  if @is_sawing { return }
  (@turn, @saw_position, @refusal, @open_plane) = (new_turn, position, none, none)
}

pub fn make_cut() {
  if @is_sawing { return }
  (aimed, position) = (@turn, @saw_position)
  plane = saw.plane(aimed, position)
  game.cut(plane, aimed) catch why {
    @refusal = why
    return
  }

  // Catching up with another tab may have moved the stone.
  line_up(aimed, position)
  lower_blade(plane)
}

action lower_blade(plane: Plane) {
  restart if running

  @plunge = 0.0
  await glide(1400ms, part => @plunge = part)
  (@plunge, @open_plane) = (none, plane)
}

// How many times a stone has been set out. Whatever is keyed by this starts over each time.
pub var sitting = 0

// Clears away all that was on the bench, for the try that the game has just opened.
pub fn set_out() {
  lower_blade.stop()
  swivel.stop()
  (@plunge, @opening, @dissolved, @lag) = (none, none, 0.0, Quat.identity())
  @slid_layers = Map()
  @sitting += 1
  line_up(resumed_turn(), resumed_position())
}

fn resumed_turn() -> Turn {
  saw.turn_for(game.planes.last() else return Quat.identity(), game.saved_turn())
}

// Only a save that was edited can have a cut beyond the saw's reach.
fn resumed_position() -> saw.Position { saw.Position.of(game.planes.last()?.layer else 0) else 0 }

pub fn next_stone() {
  game.take_another()
  Window.scroll_into_view("stage")
}

pub fn try_again() {
  game.try_again()
  Window.scroll_into_view("stage")
}

pub fn view_layer(place: Int, layer: Layer) {
  if game.outcome is none { return }
  @slid_layers[place] = layer
  @open_plane = none
}

pub fn open_at(plane: Plane?) {
  if not @is_sawing { @open_plane = plane }
}

// Closes whichever cut is open, and then opens the one that's wanted.
task swing {
  restart on @open_plane, @sitting

  if @opening is some(open) {
    await glide(400ms, part => @opening = Opening { ..open, amount: blend(open.amount, 0.0, part) })
    @opening = none
  }

  face = game.face_at(@open_plane else return)
  await glide(900ms, amount => @opening = Opening { face, amount })
}

// The rind stays on until there's an estimate. The stone turns as it goes, to show the jade's
// depth.
task dissolve {
  run while game.outcome is not none
  restart on @sitting

  @open_plane = none
  await next_draw()
  Window.scroll_into_view("stage")
  await until @opening is none
  await glide(3200ms, part => {
    @turn = scene.rolled(@turn, 0.6 * (part - @dissolved), 0.35 * (part - @dissolved))
    @dissolved = part
  })
}
