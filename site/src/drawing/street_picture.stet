// Draws the selected street as the player has marked it, and what's seen from each of its ends.
import browser
import ../rules/grid { Spot, Street }
import ../rules/outlook { End, Outlook, look, side_name }
import ./layout { Area }
import ./paint { Pen }
import ./scene { Scene }
import ./street_layout { side, storey_height }
import ./weather

pub fn draw(pen: Pen, scene: Scene) {
  street = scene.cursor.street()
  draw_sky(pen, scene)
  for at in 0..scene.game.size() { draw_lot(pen, scene, street, at) }
  draw_fog(pen, scene, street)
  for end in End.all {
    outlook = look(scene.game, street, end)
    draw_beams(pen, scene, street, end, outlook)
    draw_window(pen, scene, street, end, outlook)
  }
}

fn draw_sky(pen: Pen, scene: Scene) {
  size = scene.game.size()
  weather.sky(pen, side, scene.dawn)
  weather.heavens(pen, side, scene.dawn, scene.drift)
  for height in 1..=size {
    y = side.bottom() - F64(height) * storey_height(size)
    paint.fill(pen, Area { ..side, y, height: 1.0 }, paint.mist(0.1))
  }
}

fn walls_of(scene: Scene, street: Street, at: Int) -> Area {
  street_layout.walls(at, scene.game.size(), scene.storeys.at(street.roof(at)))
}

fn draw_lot(pen: Pen, scene: Scene, street: Street, at: Int) {
  walls = walls_of(scene, street, at)
  spot = street.roof(at)
  height = scene.game.marks.at(spot).value()
  if spot == scene.cursor.spot {
    label = Area { x: walls.middle_x() - 16.0, y: side.bottom() + 4.0, width: 32.0, height: 24.0 }
    paint.outline(pen, label, paint.muted, 6.0, 1.5)
  }

  paint.fill(pen, walls.standing(walls.width + 8.0, 3.0), paint.curb)
  paint.building(pen, walls, height else 0, storey_height(scene.game.size()), at)
  draw_pencil(pen, scene, spot, walls)
  color = if scene.game.has_sign(spot) { paint.lamp } else { paint.paper }
  paint.write(
    pen,
    height.map(it => "{it}") else "?",
    walls.middle_x(),
    side.bottom() + 16.0,
    19.0,
    color,
  )
  draw_caption(pen, street.cross_street(at).short_title(), walls)
}

// Each height that's penciled in is a faint building.
fn draw_pencil(pen: Pen, scene: Scene, spot: Spot, lot: Area) {
  :pencil(heights) = scene.game.marks.at(spot) else return
  for height in heights.filter(it => not scene.game.is_used(spot, it)) {
    walls = lot.standing(lot.width, F64(height) * storey_height(scene.game.size()))
    paint.fill(pen, walls, paint.mist(0.06))
    paint.fill(pen, Area { ..walls, height: 2.0 }, paint.pencil)
  }
}

fn draw_caption(pen: Pen, text: Str, under: Area) {
  paint.write(pen, text, under.middle_x(), side.bottom() + 37.0, 12.5, paint.muted)
}

fn draw_fog(pen: Pen, scene: Scene, street: Street) {
  size = scene.game.size()
  for (row, air) in street_layout.banks(street, size) {
    if scene.game.marks.at(:fog(row)) is not :firm(_) {
      weather.wisps(pen, air.standing(air.width, 150.0), scene.drift, row)
    }

    weather.fog_bank(pen, air, scene.storeys.at(:fog(row)), storey_height(size), scene.drift)
  }
}

// A beam runs from one end of the street to each roof that counts from there.
fn draw_beams(pen: Pen, scene: Scene, street: Street, end: End, outlook: Outlook) {
  storey = storey_height(scene.game.size())
  for at in outlook.seen {
    walls = walls_of(scene, street, at)
    (from, to) = if end == :start {
      (side.x - 6.0, walls.x)
    } else {
      (walls.right(), side.right() + 6.0)
    }

    beam = Area { x: from, y: walls.y + storey * 0.3 - 4.0, width: to - from, height: 8.0 }
    paint.fill(pen, beam, "rgb(255 212 121 / 0.16)")
    paint.fill(pen, Area { ..beam, y: beam.y + 3.0, height: 2.0 }, paint.lamp)
    x = if end == :start { to } else { from }
    paint.disc(pen, x, beam.middle_y(), 4.5, paint.lamp)
  }
}

// Seen head on, each roof that counts shows above the one before it.
fn draw_window(pen: Pen, scene: Scene, street: Street, end: End, outlook: Outlook) {
  pane = street_layout.window(end)
  storey = storey_height(scene.game.size())
  weather.sky(pen, pane, scene.dawn)
  for rank, at in reverse outlook.seen {
    walls = pane.standing(62.0 - 7.0 * F64(rank), walls_of(scene, street, at).height)
    paint.building(pen, walls, scene.game.marks.at(street.roof(at)).value() else 0, storey, at)
  }

  nearest = outlook.seen.first() else (if end == :start { 0 } else { scene.game.size() - 1 })
  weather.fog_bank(pen, pane, scene.storeys.at(street.fog(nearest)), storey, scene.drift)
  color = match outlook.verdict {
    :open => paint.paper
    :met => paint.right
    :missed => paint.wrong
  }

  paint.write(
    pen,
    "{outlook.seen.size} of {outlook.wanted}",
    pane.middle_x(),
    side.bottom() + 16.0,
    19.0,
    color,
  )
  draw_caption(pen, "from {side_name(street, end)}", pane)
}
