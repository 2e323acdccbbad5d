// The sky and the fog.
import browser
import math { tau }
import ./layout { Area }
import ./paint { Pen, glow, mist, scatter }

fn wash(pen: Pen, area: Area, top: Str, bottom: Str) {
  gradient = pen.create_linear_gradient(0, area.y, 0, area.bottom())
  gradient.add_color_stop(0, top)
  gradient.add_color_stop(1, bottom)
  pen.fill_style = gradient
  pen.fill_rect(area.x, area.y, area.width, area.height)
}

pub fn sky(pen: Pen, area: Area, dawn: F64) {
  wash(pen, area, "#161e47", "#2c3569")
  if dawn > 0.0 {
    wash(pen, area, "rgb(66 74 142 / {dawn})", "rgb(255 184 140 / {dawn})")
  }

  hills(pen, area)
}

// These are hills, and not a distant skyline, so that nobody counts them.
fn hills(pen: Pen, area: Area) {
  pen.fill_style = "rgb(15 20 54 / 0.22)"
  for ridge in [0.24, 0.14] {
    phase = area.y + 40.0 * ridge
    trace_wave(pen, area, area.bottom() - area.height * ridge, area.height * 0.05, 80.0, phase)
    pen.fill()
  }
}

// At dawn, the stars and the moon fade, and the sun comes up where the moon was.
pub fn heavens(pen: Pen, area: Area, dawn: F64, drift: F64) {
  for star in 0..36 {
    x = area.x + 2.0 + (area.width - 4.0) * scatter(star)
    y = area.y + area.height * 0.5 * scatter(star + 100)
    twinkle = 0.45 + 0.25 * (drift + F64(star)).sin()
    paint.disc(pen, x, y, 0.9, mist(twinkle * (1.0 - dawn)))
  }

  (moon_x, moon_y) = (area.right() - 48.0, area.y + 28.0)
  glow(pen, moon_x, moon_y, 26.0, 26.0, mist(0.45 * (1.0 - dawn)), mist(0.0))
  paint.disc(pen, moon_x, moon_y, 9.0, mist(1.0 - dawn))
  sun_y = moon_y + area.height * 0.6 * (1.0 - dawn) * (1.0 - dawn)
  glow(pen, moon_x, sun_y, 48.0, 48.0, "rgb(255 200 120 / {dawn})", "rgb(255 200 120 / 0)")
  paint.disc(pen, moon_x, sun_y, 15.0, "rgb(255 243 205 / {dawn})")
}

// A bank of fog that's `depth` storeys deep. It laps a little over the roofs that it hides.
pub fn fog_bank(pen: Pen, air: Area, depth: F64, storey: F64, drift: F64) {
  if depth <= 0.0 { return }
  swell = storey * min(depth, 1.0)
  body = air.standing(air.width, depth * storey)
  shade = pen.create_linear_gradient(0, body.y - swell * 0.55, 0, air.bottom())
  shade.add_color_stop(0, mist(0.0))
  shade.add_color_stop(swell * 0.5 / (body.height + swell * 0.55), mist(0.42))
  shade.add_color_stop(1, "rgb(122 136 200 / 0.36)")
  pen.fill_style = shade
  for layer in 0..3 {
    phase = drift * (0.55 - 0.4 * F64(layer)) + 2.0 * F64(layer)
    trace_wave(pen, air, body.y - swell * (0.16 + 0.1 * F64(layer)), swell * 0.09, 29.0, phase)
    pen.fill()
  }

  pen.save()
  pen.clip()
  wisps(pen, body, drift, 7)
  pen.restore()
}

fn trace_wave(pen: Pen, air: Area, surface: F64, amplitude: F64, length: F64, phase: F64) {
  steps = (air.width / 5.0).to_int_clamped(1, 200)
  pen.begin_path()
  pen.move_to(air.x, air.bottom())
  for step in 0..=steps {
    x = air.x + air.width * F64(step) / F64(steps)
    ripple = (x / length + phase).sin() + 0.6 * (2.6 * x / length - phase * 1.3).sin()
    pen.line_to(x, surface + amplitude * ripple)
  }

  pen.line_to(air.right(), air.bottom())
}

// Loose wisps at every height stand for fog whose depth isn't marked yet.
pub fn wisps(pen: Pen, air: Area, drift: F64, seed: Int) {
  count = (air.width / 55.0).to_int_clamped(3, 9)
  for wisp in 0..count {
    own = seed * 53 + wisp * 3
    journey = (F64(wisp) + scatter(own)) / F64(count) + drift * (0.008 + 0.014 * scatter(own + 1))
    along = journey - journey.floor()
    reach = min(air.width * 0.5, 130.0)
    x = air.x + reach * 0.7 + along * (air.width - reach * 1.4)
    y = air.y + air.height * (0.35 + 0.52 * scatter(own + 2))
    glow(pen, x, y, reach, air.height * 0.15, mist(0.22 * (along * tau / 2.0).sin()), mist(0.0))
  }
}
