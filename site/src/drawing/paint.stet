// The colors and the shapes that both pictures use.
import browser
import math { tau }
import ./layout { Area }

pub type Pen = CanvasRenderingContext2D

pub const ink = "#0b1026"
pub const paper = "#f3f5ff"
pub const muted = "#a3add6"
pub const curb = "#6572b3"
pub const pencil = "#b9c6ff"
pub const lamp = "#ffd479"
pub const right = "#6fe0ae"
pub const wrong = "#ff6b7a"

// Each height has its own color, so that a building can be recognized from any side.
const wall_colors: List<Text> = ["#2f9c9c", "#3f7fd0", "#6a66d9", "#9c5cc9", "#c95a9b", "#dd7d5c"]

pub fn mist(opacity: F64) -> Text { "rgb(208 218 243 / {opacity})" }

// A number from 0 to 1 that looks random, but is the same in every frame.
pub fn scatter(seed: Int) -> F64 {
  wave = (F64(seed) * 12.9898 + 1.0).sin() * 43758.5453
  wave - wave.floor()
}

pub fn fill(pen: Pen, area: Area, color: Str, radius: F64 = 0.0) {
  pen.fill_style = color
  if radius == 0.0 {
    return pen.fill_rect(area.x, area.y, area.width, area.height)
  }

  pen.begin_path()
  pen.round_rect(area.x, area.y, area.width, area.height, radius)
  pen.fill()
}

pub fn outline(pen: Pen, area: Area, color: Str, radius: F64, width: F64) {
  pen.stroke_style = color
  pen.line_width = width
  pen.begin_path()
  pen.round_rect(area.x, area.y, area.width, area.height, radius)
  pen.stroke()
}

pub fn disc(pen: Pen, x: F64, y: F64, radius: F64, color: Str) {
  pen.fill_style = color
  pen.begin_path()
  pen.arc(x, y, radius, 0, tau)
  pen.fill()
}

// Writes text that's centered on a point.
pub fn write(pen: Pen, text: Str, x: F64, y: F64, size: F64, color: Str) {
  pen.font = "600 {size}px 'Avenir Next', 'Segoe UI', Helvetica, Arial, sans-serif"
  pen.text_align = :center
  pen.fill_style = color
  pen.fill_text(text, x, y + size * 0.35)
}

// Draws a building of this height. While it's rising or sinking, `walls` may be taller or shorter.
pub fn building(pen: Pen, walls: Area, height: Int, storey: F64, seed: Int) {
  if walls.height < 1.0 { return }
  fill(pen, walls, wall_colors.get(height - 1) else muted)
  side = walls.column(4, 5)
  fill(pen, side, "rgb(11 16 38 / 0.3)")
  fill(pen, Area { ..walls, height: min(3.0, storey * 0.12) }, "rgb(255 255 255 / 0.45)")
  for floor in 0..(walls.height / storey + 0.1).to_int_clamped(0, wall_colors.size) {
    y = walls.bottom() - F64(floor + 1) * storey
    front = Area {
      x: walls.x + 2.0,
      y: y + storey * 0.1,
      width: side.x - walls.x - 4.0,
      height: storey * 0.9,
    }

    windows(pen, front, seed * 97 + floor * 7)
  }
}

fn windows(pen: Pen, floor: Area, seed: Int) {
  for at in 0..3 {
    bay = floor.column(at, 3)
    pane = Area { ..bay.standing(bay.width * 0.52, bay.height * 0.5), y: bay.y + bay.height * 0.25 }
    fill(pen, pane, if scatter(seed + at) < 0.55 { "#ffe6ad" } else { "rgb(11 16 38 / 0.4)" })
  }
}

// An oval that fades from one color in its middle to another at its edge.
pub fn glow(pen: Pen, x: F64, y: F64, radius_x: F64, radius_y: F64, inner: Str, outer: Str) {
  pen.save()
  pen.translate(x, y)
  pen.scale(radius_x, radius_y)
  gradient = pen.create_radial_gradient(0, 0, 0, 0, 0, 1)
  gradient.add_color_stop(0, inner)
  gradient.add_color_stop(1, outer)
  pen.fill_style = gradient
  pen.fill_rect(-1, -1, 2, 2)
  pen.restore()
}
