// Finds the simplest next step from a player's marks. Only the search for mistakes sees the answer.
import ./game { Game, Mark }
import ./grid { Chart, Spot, Street }
import ./solver { Knowledge }
import ./survey { Options }
import ./wording { listed }
import ./outlook

pub data Hint {
  street: Street,
  words: Text,
  orders: List<List<Int>> = [],  // These are listed after the words, if the reasoning needs them.
  marks: List<(Spot, Mark)>,
} where not marks.is_empty()

// Returns none once the puzzle is solved.
pub fn next_hint(game: Game) -> Hint? {
  if mistake(game) is some(hint) { return hint }
  known = Chart.filled_by(game.size(), spot => options_at(game, spot))
  if last_option(game, known) is some(hint) { return hint }
  if last_place(game, known) is some(hint) { return hint }
  studies = grid.streets(game.size()).filter_map(street => study(game, known, street))
  studies.min_by(hint => hint.orders.size)
}

fn mistake(game: Game) -> Hint? {
  spot = try grid.spots(game.size()).first_where(spot => {
    mark = game.marks.at(spot)
    mark != :blank and not mark.has(game.puzzle.answer.at(spot))
  })

  words = match game.marks.at(spot) {
    :firm(value) => "Look again: {subject(spot)} isn't {value}."
    else => "Your pencil marks for {subject(spot)} leave out the right number."
  }

  Hint { street: :boulevard(spot.row()), words, marks: [(spot, :blank)] }
}

// What a spot's own marks allow, less the heights that its row and column have already used.
fn options_at(game: Game, spot: Spot) -> Options {
  mark = game.marks.at(spot)
  if mark is :firm(value) { return [value] }
  options = spot.values(game.size()).filter(value => mark == :blank or mark.has(value))
  options.filter(value => not game.is_used(spot, value))
}

fn last_option(game: Game, known: Knowledge) -> Hint? {
  spot = try game.open_spots().first_where(spot => known.at(spot).size == 1)
  value = known.at(spot)[0]
  reason = if game.marks.at(spot) == :blank {
    "Its row and column have every other height"
  } else {
    "Your marks rule out everything else"
  }

  Hint {
    street: :boulevard(spot.row()),
    words: "Only {value} is left for {subject(spot)}. {reason}.",
    marks: [(spot, :firm(value))],
  }
}

fn last_place(game: Game, known: Knowledge) -> Hint? {
  for street in grid.streets(game.size()) {
    roofs = List.filled_by(game.size(), at => street.roof(at))
    for height in 1..=game.size() {
      [spot] = roofs.filter(roof => known.at(roof).has(height)) else continue
      if game.marks.at(spot) is :firm(_) { continue }
      words = "{street.title()} needs a {height}, and your marks leave only {spot.title()} for it."
      return Hint { street, words, marks: [(spot, :firm(height))] }
    }
  }

  none
}

// What a street's counts add to what's known, if anything.
fn study(game: Game, known: Knowledge, street: Street) -> Hint? {
  before = solver.survey_of(known, game.puzzle.clues, street)
  orders = before.orders()
  after = before.narrowed(orders)
  var marks = List<(Spot, Mark)>(), depths = List<Text>()
  for spot in game.open_spots() {
    options = solver.options_in(after, street, spot) else continue
    if options == known.at(spot) { continue }
    marks.push((spot, if options is [value] { :firm(value) } else { :pencil(options) }))
    if spot is :fog(row) {
      place = if street is :avenue(_) { " on {street.crossing(row).short_title()}" } else { "" }
      depths.push(listed(options, "or") + place)
    }
  }

  if marks.is_empty() { return none }
  if game.marks.roofs_on(street).all(mark => mark is :firm(_)) {
    return Hint { street, words: explain_fog(street, depths), marks }
  }

  Hint { street, words: explain_orders(street, orders.size, depths), orders, marks }
}

fn explain_fog(street: Street, depths: [Text]) -> Text {
  "With your marks, the counts on {street.title()} need a fog depth of {depths.join("; ")}."
}

fn explain_orders(street: Street, order_count: Int, depths: [Text]) -> Text {
  how_many = if order_count == 1 { "one order" } else { "{order_count} orders" }
  orders = "{how_many}, from the {outlook.side_name(street, :start)}:"
  if depths.is_empty() {
    return "With your marks, the counts on {street.title()} leave {orders}"
  }

  "{explain_fog(street, depths)} They leave {orders}"
}

fn subject(spot: Spot) -> Text {
  if spot is :fog(row) { "the fog on {Street.boulevard(row).short_title()}" } else { spot.title() }
}
