// Draws the board, on which each boulevard is a small skyline.
import browser
import ../rules/grid { Spot, Street }
import ../rules/outlook { End, look }
import ./layout { Area, above_road, spot_area }
import ./paint { Pen }
import ./scene { Scene }
import ./weather

pub fn draw(pen: Pen, scene: Scene) {
  size = scene.game.size()
  for row in 0..size { draw_backdrop(pen, scene, row) }
  light_street(pen, scene)
  for row in 0..size { draw_boulevard(pen, scene, row) }
  paint.write(pen, "Fog", layout.gauges.middle_x(), layout.gauges.y - 14.0, 17.0, paint.muted)
  for street in grid.streets(size) {
    draw_name(pen, scene, street)
    for end in End.all { draw_count(pen, scene, street, end) }
  }

  if scene.dawn == 0.0 {
    paint.outline(pen, spot_area(scene.cursor.spot, size).inset(1.0), paint.paper, 10.0, 3.0)
  }

  for spot in grid.spots(size) { draw_mark(pen, scene, spot) }
}

// The tint is faint against the morning sky, so at dawn the street gets an edge too.
fn light_street(pen: Pen, scene: Scene) {
  area = layout.street_area(scene.cursor.street(), scene.game.size())
  paint.fill(pen, area, "rgb(140 165 255 / 0.2)", radius: 14.0)
  paint.outline(pen, area, paint.mist(scene.dawn), 14.0, 2.0)
}

fn draw_backdrop(pen: Pen, scene: Scene, row: Int) {
  strip = layout.city.row(row, scene.game.size())
  air = above_road(strip)
  paint.fill(pen, strip, paint.ink)
  weather.sky(pen, air, scene.dawn)
  for column in 1..scene.game.size() {
    edge = Area { ..air.column(column, scene.game.size()), width: 1.5 }
    paint.fill(pen, edge, paint.mist(0.13 * (1.0 - scene.dawn)))
  }

  for dash in 0..24 {
    line = strip.column(dash, 24).standing(10.0, 1.5)
    paint.fill(pen, Area { ..line, y: air.bottom() + 5.0 }, "#4a5488")
  }
}

fn draw_boulevard(pen: Pen, scene: Scene, row: Int) {
  size = scene.game.size()
  storey = layout.storey_height(size)
  for column in 0..size {
    spot = Spot.roof(row, column)
    walls = walls_of(scene, spot)
    paint.fill(pen, walls.standing(walls.width + 10.0, 3.0), paint.curb)
    paint.building(
      pen,
      walls,
      scene.game.marks.at(spot).value() else 0,
      storey,
      row * size + column,
    )
  }

  gauge = gauge_area(row, size)
  paint.fill(pen, gauge, "#1d2550", radius: 4.0)
  for depth in 1..size {
    tick = Area { ..gauge, y: gauge.bottom() - F64(depth) * storey, width: 7.0, height: 1.5 }
    paint.fill(pen, tick, paint.curb)
  }

  street_air = above_road(layout.city.row(row, size))
  if scene.game.marks.at(:fog(row)) is not :firm(_) {
    weather.wisps(pen, street_air, scene.drift, row)
  }

  for air in [street_air, gauge] {
    weather.fog_bank(pen, air, scene.storeys.at(:fog(row)), storey, scene.drift + 9.0 * F64(row))
  }
}

fn gauge_area(row: Int, size: Int) -> Area {
  air = above_road(spot_area(:fog(row), size))
  air.standing(air.width - 12.0, air.height - 8.0)
}

fn walls_of(scene: Scene, spot: Spot) -> Area {
  size = scene.game.size()
  lot = above_road(spot_area(spot, size))
  lot.standing(lot.width * 0.44, scene.storeys.at(spot) * layout.storey_height(size))
}

fn draw_mark(pen: Pen, scene: Scene, spot: Spot) {
  area = above_road(spot_area(spot, scene.game.size()))
  match (scene.game.marks.at(spot), spot) {
    (:blank, :roof(_, _)) => {}
    (:blank, :fog(_)) => paint.write(pen, "?", area.middle_x(), area.middle_y(), 26.0, paint.muted)
    (:pencil(values), _) => draw_pencil(pen, scene, spot, values)
    (:firm(height), :roof(_, _)) => draw_height(pen, scene, spot, height)
    (:firm(depth), :fog(_)) =>
      draw_plate(pen, area.middle_x(), area.middle_y(), depth, paint.ink, paint.paper)
  }
}

// A given height is a lit sign, and the player's own is a dark one.
fn draw_height(pen: Pen, scene: Scene, spot: Spot, height: Int) {
  walls = walls_of(scene, spot)
  (x, y) = (walls.middle_x(), walls.y - 18.0)
  is_repeated = scene.game.is_repeated(spot)
  if scene.game.has_sign(spot) {
    paint.glow(pen, x, y, 46.0, 36.0, "rgb(255 212 121 / 0.45)", "rgb(255 212 121 / 0)")
    for leg_x in [x - 11.0, x + 9.0] {
      paint.fill(pen, Area { x: leg_x, y, width: 2.0, height: 18.0 }, paint.lamp)
    }

    draw_plate(pen, x, y, height, paint.lamp, if is_repeated { "#c4122f" } else { paint.ink })
  } else if is_repeated {
    draw_plate(pen, x, y, height, paint.wrong, paint.ink)
  } else {
    draw_plate(pen, x, y, height, paint.ink, paint.paper)
  }
}

fn draw_plate(pen: Pen, x: F64, y: F64, number: Int, background: Str, color: Str) {
  paint.fill(
    pen,
    Area { x: x - 18.0, y: y - 14.0, width: 36.0, height: 28.0 },
    background,
    radius: 6.0,
  )
  paint.write(pen, "{number}", x, y, 25.0, color)
}

// A height that's used elsewhere is struck out, but kept, in case that other mark is wrong.
fn draw_pencil(pen: Pen, scene: Scene, spot: Spot, values: [Int]) {
  area = above_road(spot_area(spot, scene.game.size()))
  lines = values.chunks(if spot is :fog(_) or values.size == 4 { 2 } else { 3 }).list()
  for down, line in lines {
    y = area.middle_y() + 3.0 + 24.0 * (F64(down) - F64(lines.size - 1) / 2.0)
    for across, value in line {
      x = area.middle_x() + 25.0 * (F64(across) - F64(line.size - 1) / 2.0)
      paint.disc(pen, x, y, 12.0, "#1d2550")
      is_used = scene.game.is_used(spot, value)
      paint.write(pen, "{value}", x, y, 18.0, if is_used { paint.curb } else { paint.pencil })
      if is_used {
        paint.fill(pen, Area { x: x - 9.0, y: y - 1.0, width: 18.0, height: 2.0 }, paint.wrong)
      }
    }
  }
}

fn draw_name(pen: Pen, scene: Scene, street: Street) {
  area = layout.count_area(street, :start, scene.game.size())
  y = area.middle_y() + (if street is :boulevard(_) { 32.0 } else { -31.0 })
  color = if street == scene.cursor.street() { paint.paper } else { paint.muted }
  paint.write(pen, street.short_title(), area.middle_x(), y, 15.0, color)
}

fn draw_count(pen: Pen, scene: Scene, street: Street, end: End) {
  area = layout.count_area(street, end, scene.game.size())
  (x, y) = (area.middle_x(), area.middle_y())
  outlook = look(scene.game, street, end)
  badge = Area { x: x - 19.0, y: y - 19.0, width: 38.0, height: 38.0 }

  // A missed count is square, so that it doesn't differ by its color alone.
  match outlook.verdict {
    :open => paint.fill(pen, badge, "#434f9a", radius: 19.0)
    :met => paint.fill(pen, badge, paint.right, radius: 19.0)
    :missed => paint.fill(pen, badge, paint.wrong, radius: 4.0)
  }

  paint.write(
    pen,
    "{outlook.wanted}",
    x,
    y,
    24.0,
    if outlook.verdict == :open { paint.paper } else { paint.ink },
  )
}
