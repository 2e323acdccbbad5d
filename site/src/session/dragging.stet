// The bank of fog that a pointer is holding. Its mark isn't made until it's let go.
import ../rules/game { Game }
import ./play

data HeldFog {
  pointer: Int,
  row: Int,
  grabbed_y: F64,
  depth: Int? = none,  // This is none until it has moved, so that a click marks nothing.
}

var held_fog: HeldFog? = none

// The game as it's drawn, which includes any fog that's being held.
pub live pictured = play.current.map(game => with_held_fog(game))

pub fn grab(pointer: Int, row: Int, y: F64) { @held_fog = HeldFog { pointer, row, grabbed_y: y } }

// The pointer's place and a storey's height are both in the window's pixels.
pub fn move(pointer: Int, y: F64, storey: F64) {
  game = play.current else return
  if edit @held_fog is some(held) and held.pointer == pointer {
    rise = ((held.grabbed_y - y) / storey).round()
    if rise == 0.0 and held.depth is none { return }
    marked = game.city().at(:fog(held.row))
    held.depth = (F64(marked) + rise).to_int_clamped(0, game.size() - 1)
  }
}

pub fn release(pointer: Int) {
  held = @held_fog else return
  if held.pointer != pointer { return }
  @held_fog = none
  if held.depth is some(depth) { play.make_marks([(:fog(held.row), :firm(depth))]) }
}

pub fn cancel() { @held_fog = none }

fn with_held_fog(take game: Game) -> Game {
  if @held_fog is some(held) and held.depth is some(depth) {
    game.mark(:fog(held.row), :firm(depth))
  }

  game
}
