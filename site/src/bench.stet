// How the stone and the saw sit on the bench.
import math { pi }
import extra/space { Quat }
import ./game
import ./round { Refusal, cuts_allowed }
import ./saw
import ./scene { Scene, Turn, turn_about }
import ./sheet { Sheet }
import ./vector { vector }

var turn: Turn = Quat.identity()
pub var saw_position: saw.Position = 0

// Why the last cut wasn't made, until the player lines up another.
pub var refusal: Refusal? = none

pub live shown = Scene {
  turn: @turn,
  kerfs: game.planes.map(plane => Sheet.of(plane)),
  aim: if game.planes.size < cuts_allowed { @saw_position } else { none },
}

pub fn roll(across: F64, down: F64) { line_up(scene.rolled(@turn, across, down), @saw_position) }

pub fn slide_saw(position: saw.Position) { line_up(@turn, position) }

// Each of these sets the next cut square to the last.
pub fn quarter_turn() {
  line_up(turn_about(vector(0.0, 1.0, 0.0), pi / 2.0).times(@turn), @saw_position)
}

pub fn tip_over() {
  line_up(turn_about(saw.forward, -pi / 2.0).times(@turn), @saw_position)
}

fn line_up(new_turn: Turn, position: saw.Position) {
  (@turn, @saw_position, @refusal) = (new_turn, position, none)
}

pub fn make_cut() {
  game.cut(saw.plane(@turn, @saw_position)) catch why { @refusal = why }
}
