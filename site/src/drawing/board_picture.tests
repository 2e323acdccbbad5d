// A player solves from what's drawn, so these read the whole board back, in each size of city. Each
// thing is looked for under the button that stands for it.
import test_tabs
import ../player { open_marked }
import ../reader { Line, Picture }
import ../rules/game { Game, Mark }
import ../rules/levels { Level, PuzzleId }

with test_tabs

fn open_board(level: Level, mark_at: fn(Spot) -> Mark) -> (Picture, Game) {
  (tab, game) = open_marked(PuzzleId { level, number: 1 }, mark_at)
  (Picture.of_board(tab), game)
}

// How far a lot's ground is below its middle, and how high a storey is.
table measures(level: Level) -> (F64, F64) {
  :haze          => (56.25, 22.38)
  :mist or :murk => (42.6, 12.44)
  :soup          => (33.5, 7.33)
}

test "each count is drawn at its own end of its own street, and each street has its name" {
  set_time_limit(240s)
  (board, game) = open_board(each(Level.haze, Level.mist, Level.soup), _ => :blank)
  clues = game.puzzle.clues
  for line in 0..game.size() {
    (boulevard, avenue) = (Street.boulevard(line).title(), Street.avenue(line).title())
    for (button, count) in [
      ("{boulevard} from the west", clues.boulevards[line].from_start),
      ("{boulevard} from the east", clues.boulevards[line].from_end),
      ("{avenue} from the north", clues.avenues[line].from_start),
      ("{avenue} from the south", clues.avenues[line].from_end),
    ] {
      (x, y) = board.under(button)
      expect board.digits(Line { x, y, size: 24.0, width: 22.0 }) == ["{count}"]
    }

    (west, north) =
      (board.under("{boulevard} from the west"), board.under("{avenue} from the north"))
    expect board.letters(Line { x: west.0, y: west.1 + 32.0, size: 15.0, width: 74.0 })
      == [boulevard.first_bytes(1)]
    expect board.digits(Line { x: north.0, y: north.1 - 31.0, size: 15.0, width: 36.0 })
      == ["{line + 1}"]
  }
}

// These marks aren't the answer's, and some of them repeat a sign.
test "each sign and firm height is drawn on a building that tall, and a repeat is red" {
  set_time_limit(240s)
  level = each(Level.haze, Level.mist, Level.soup)
  (ground, storey) = measures(level)
  (board, game) = open_board(level, spot => match spot {
    :roof(row, column) => :firm((column - row).floor_mod(level.size) + 1)
    :fog(_) => :firm(0)
  })

  for spot in grid.spots(level.size).filter(it => it is :roof(_, _)) {
    height = game.city().at(spot)
    (x, y) = board.under(spot.title())
    roof = y + ground - F64(height) * storey
    expect board.digits(Line { x, y: roof - 18.0, size: 25.0, width: 22.0 }) == ["{height}"]
    expect board.color(x + 14.0, roof - 18.0)
      == match (game.has_sign(spot), game.is_repeated(spot)) {
        (true, _) => "lamp"
        (false, true) => "wrong"
        (false, false) => "night"
      }

    has_red_digit =
      List.filled_by(16, at => board.color(x - 8.0 + F64(at), roof - 18.0)).has("crimson")
    expect has_red_digit == (game.has_sign(spot) and game.is_repeated(spot))

    // A sign's glow tints its walls.
    if game.has_sign(spot) { continue }
    wall = x - 116.0 / F64(level.size) + 1.0
    expect board.color(wall, roof + 0.5 * storey) == "wall {height}"
    expect not board.color(wall, roof - 0.5 * storey).starts_with("wall")
  }
}

test "the tallest building's plate stays inside its own row" {
  set_time_limit(240s)
  level = each(Level.haze, Level.mist, Level.soup)

  // These all repeat, so their plates are red, and can be told from the road above.
  (board, game) = open_board(level, _ => :firm(level.size))
  for spot in grid.spots(level.size).filter(it => it is :roof(_, _) and not game.has_sign(it)) {
    (x, y) = board.under(spot.title())
    top = y - 273.0 / F64(level.size)
    expect board.color(x + 12.0, top + 1.0) != "wrong"
      and board.color(x + 12.0, top + 6.0) == "wrong"
  }
}

test "each firm depth is drawn on its gauge, with fog that deep along its boulevard" {
  set_time_limit(240s)
  level = each(Level.haze, Level.mist, Level.soup)
  (ground, storey) = measures(level)
  (board, _) = open_board(level, spot => if spot is :fog(row) { :firm(row) } else { :blank })
  for depth in 0..level.size {
    (x, y) = board.under(Spot.fog(depth).title())
    expect board.digits(Line { x, y: y - 6.0, size: 25.0, width: 22.0 }) == ["{depth}"]

    // The fog covers a roof that's just as high, but not the next one up.
    surface = y + ground - F64(depth) * storey
    for air in [604.0, x + 23.0] {
      expect depth == 0 or board.color(air, surface + 0.1 * storey) == "fog"
      expect board.color(air, surface - 0.9 * storey) == "night"
    }
  }
}

test "a gauge that's unmarked shows a question mark" {
  set_time_limit(240s)
  (board, game) = open_board(each(Level.haze, Level.soup), _ => :blank)
  for row in 0..game.size() {
    (x, y) = board.under(Spot.fog(row).title())
    expect board.digits(Line { x, y: y - 6.0, size: 26.0, width: 22.0 }) == ["?"]
  }
}

// How many of a lot's pencil marks go on each line. A gauge has two on each.
table line_length(count: Int) -> Int {
  4    => 2
  else => 3
}

test "each pencil mark is drawn, and struck out just where its height is used" {
  set_time_limit(240s)
  level = each(Level.haze, Level.mist, Level.soup)

  // Each row has one more than the last, on its gauge and on one lot.
  (board, game) = open_board(level, spot => match spot {
    :roof(row, column) if column != (row + 1) % level.size => :blank
    else => :pencil(spot.values(level.size)[level.size - 1 - spot.row()..])
  })

  for spot in grid.spots(level.size) {
    :pencil(values) = game.marks.at(spot) else continue
    middle = board.under(spot.title())
    lines = values.chunks(if spot is :fog(_) { 2 } else { line_length(values.size) }).list()
    for down, line in lines {
      for across, value in line {
        x = middle.0 + 12.5 * F64(2 * across + 1 - line.size)
        y = middle.1 - 3.0 + 12.0 * F64(2 * down + 1 - lines.size)
        is_struck = board.color(x - 8.0, y) == "wrong"
        expect is_struck == game.is_used(spot, value)
        expect board.digits(Line { x, y, size: 18.0, width: 16.0, is_struck }) == ["{value}"]
      }
    }
  }
}
