// Keeps a canvas up to date with the game.
import browser
import ../drawing/layout { Area }
import ../drawing/paint { Pen }
import ../drawing/scene { Scene }
import ../session/dragging
import ../session/selection
import ../session/trials

// The fog drifts so slowly that this is smooth enough, and a frame with no change isn't drawn.
const drift_steps_per_second = 20.0

pub fn game_scene() -> Scene? { Scene(try dragging.pictured, selection.cursor) }

// A trial takes the place of the marks, but it wins nothing, so it can't bring the dawn.
pub fn street_scene() -> Scene? {
  marked = try game_scene()
  trial = trials.shown else return marked
  Scene { ..Scene(trial.game, selection.cursor), dawn: marked.dawn }
}

// Draws each frame, in the coordinates of `frame`, for as long as the canvas is on the page.
pub fn animate(
  canvas: HTMLCanvasElement,
  frame: Area,
  scene_now: fn() -> Scene?,
  draw: fn(Pen, Scene),
) {
  pen = canvas.get_context("2d") else return
  var shown: Scene? = none
  var last_time = 0.0
  loop {
    now = (await Window.next_frame()) / 1000.0
    var next = scene_now() else continue
    if not Window.matches_media("(prefers-reduced-motion: reduce)") {
      next.drift = (now * drift_steps_per_second).floor() / drift_steps_per_second
      if shown is some(earlier) { next.ease_from(earlier, now - last_time) }
    }

    if fit_to_screen(canvas, frame) or shown != next {
      pen.reset_transform()
      pen.scale(F64(canvas.width) / frame.width, F64(canvas.height) / frame.height)
      pen.clear_rect(0, 0, frame.width, frame.height)
      draw(pen, next)
    }

    shown = next
    last_time = now
  }
}

// Gives the canvas a pixel for each of the screen's. Returns true if that changed it, and so wiped
// it.
fn fit_to_screen(canvas: HTMLCanvasElement, frame: Area) -> Bool {
  exact_width = F64(canvas.client_width) * window.device_pixel_ratio
  width = exact_width.round().to_int_clamped(1, 4096)
  height = (F64(width) * frame.height / frame.width).round().to_int_clamped(1, 4096)
  if canvas.width == width and canvas.height == height { return false }
  canvas.width = width
  canvas.height = height
  true
}
