// How the stone sits on the bench.
import extra/space { Quat }
import ./scene { Scene, Turn }

var turn: Turn = Quat.identity()

pub live shown = Scene { turn: @turn }

pub fn roll(across: F64, down: F64) { @turn = scene.rolled(@turn, across, down) }
