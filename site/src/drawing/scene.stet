// All that a picture needs to know for one frame.
import ../rules/cursor { Cursor }
import ../rules/game { Game }
import ../rules/grid { Chart }

const easing_per_second = 11.0
const dawn_seconds = 2.5

pub data Scene {
  game: Game,
  cursor: Cursor,
  storeys: Chart<F64>,  // How high each roof and bank is drawn, on its way to its mark.
  dawn: F64,            // This goes from 0 to 1 once the puzzle is solved.
  drift: F64 = 0.0,     // How many seconds the fog has drifted for.
}

// The scene once everything has come to rest.
pub fn Scene.new(game: Game, cursor: Cursor) -> Scene {
  city = game.city()
  storeys = Chart.filled_by(game.size(), spot => F64(city.at(spot)))
  Scene { game, cursor, storeys, dawn: if game.is_won() { 1.0 } else { 0.0 } }
}

// Holds this scene back to where it would be, this long after an earlier one.
pub fn Scene.ease_from(edit self, earlier: Scene, seconds: F64) {
  if earlier.game.size() != @game.size() { return }
  remaining = (-easing_per_second * seconds).exp()
  @storeys = Chart.filled_by(@game.size(), spot => {
    gap = (earlier.storeys.at(spot) - @storeys.at(spot)) * remaining
    @storeys.at(spot) + (if gap.abs() < 0.01 { 0.0 } else { gap })
  })

  @dawn = min(@dawn, earlier.dawn + seconds / dawn_seconds)
}
