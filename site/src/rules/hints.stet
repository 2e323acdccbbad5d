// Finds the simplest next step from a player's marks. Only the search for mistakes sees the answer.
import ./game { Crossing, Game, Mark, right_marks_allow_the_answer }
import ./grid { Spot, Street }
import ./rules { holds_each_height_once }
import ./solver { Knowledge, admits }
import ./wording { listed }
import ./outlook

pub data Hint {
  street: Street,
  words: Text,
  orders: List<List<Int>> = [],  // These are listed after the words, if the reasoning needs them.
  marks: List<(Spot, Mark)>,
  restored: Crossing? = none,
} where marks.is_empty() == (restored is not none)

// A hint erases or restores only what's wrong, and never rules out the answer by its marks or by
// its orders.
spec fn Hint.is_true(self, game: Game) -> Bool {
  answer = game.puzzle.answer
  @street.is_in(game.size())
    and (@orders.is_empty() or @orders.has(answer.roofs_on(@street)))
    and (@restored is none
      or (game.is_right_order_crossed(@street)
        and @restored == Crossing { street: @street, order: answer.roofs_on(@street) }))
    and every (spot, mark) in @marks {
      spot.is_in(game.size())
        and if mark == :blank { game.is_wrong(spot) } else { mark.has(answer.at(spot)) }
    }
}

// Returns none once the puzzle is solved.
pub fn next_hint(game: Game) -> Hint? {
  claim if result is some(hint) { hint.is_true(game) }

  // It restores an order just when the answer's is crossed out, unless a mark is wrong too.
  claim (result is some(hint) and hint.restored is not none)
    == (game.has_no_mistake()
      and not game.is_won()
      and any street: Street { game.is_right_order_crossed(street) })

  if mistake(game) is some(hint) { return hint }
  if wrong_crossing(game) is some(hint) { return hint }
  deduction(game)
}

fn deduction(game: Game) -> Hint? {
  proved require game.has_no_mistake()
  claim if result is some(hint) { hint.is_true(game) and hint.restored is none }

  // Every step below starts from options that include the answer.
  prove every spot: Spot {
    if spot.is_in(game.size()) { game.allows(spot, game.puzzle.answer.at(spot)) }
  } by {
    // No mark is wrong, so none has ruled this spot's answer out.
    right_marks_allow_the_answer(game, spot)
  }

  known = game.options()
  if last_option(game, known) is some(hint) { return hint }
  if last_place(game, known) is some(hint) { return hint }
  studies = grid.streets(game.size()).filter_map(street => study(game, known, street))
  studies.min_by(hint => hint.orders.size)
}

fn mistake(game: Game) -> Hint? {
  claim if result is some(hint) { hint.is_true(game) and hint.restored is none }
  claim (result is none) == game.has_no_mistake()

  spot = try grid.spots(game.size()).first_where(spot => {
    mark = game.marks.at(spot)
    mark != :blank and not mark.has(game.puzzle.answer.at(spot))
  })

  words = match game.marks.at(spot) {
    :firm(value) => "Look again: {subject(spot)} isn't {value}."
    else => "Your pencil marks for {subject(spot)} leave out the right number."
  }

  Hint { street: :boulevard(spot.row()), words, marks: [(spot, :blank)] }
}

fn wrong_crossing(game: Game) -> Hint? {
  claim if result is some(hint) { hint.is_true(game) and hint.restored is not none }
  claim (result is none)
    == (game.is_won() or every street: Street { not game.is_right_order_crossed(street) })

  if game.is_won() { return none }
  for street in grid.streets(game.size()) {
    right = Crossing { street, order: game.puzzle.answer.roofs_on(street) }
    if game.crossings.has(right) {
      words = "Look again: {street.title()}'s right order is crossed out."
      return Hint { street, words, marks: [], restored: right }
    }
  }

  none
}

fn last_option(game: Game, known: Knowledge) -> Hint? {
  proved require admits(known, game.puzzle.answer)
  claim if result is some(hint) { hint.is_true(game) and hint.restored is none }

  spot = try game.open_spots().first_where(spot => known.at(spot).size == 1)
  value = known.at(spot)[0]
  reason = if game.marks.at(spot) == :blank {
    "Its row and column have every other height"
  } else {
    "Your marks rule out everything else"
  }

  Hint {
    street: :boulevard(spot.row()),
    words: "Only {value} is left for {subject(spot)}. {reason}.",
    marks: [(spot, :firm(value))],
  }
}

fn last_place(game: Game, known: Knowledge) -> Hint? {
  proved require admits(known, game.puzzle.answer)
  claim if result is some(hint) { hint.is_true(game) and hint.restored is none }

  for street in grid.streets(game.size()) {
    roofs = List.filled_by(game.size(), at => street.roof(at))
    for height in 1..=game.size() {
      [spot] = roofs.filter(roof => known.at(roof).has(height)) else continue
      if game.marks.at(spot) is :firm(_) { continue }

      // The answer has this height somewhere on the street, and that can only be here.
      proof holds_each_height_once(game.puzzle.answer, game.puzzle.clues, street)
      prove any roof in roofs { game.puzzle.answer.at(roof) == height }
      words = "{street.title()} needs a {height}, and your marks leave only {spot.title()} for it."
      return Hint { street, words, marks: [(spot, :firm(height))] }
    }
  }

  none
}

spec fn is_in_range(known: Knowledge) -> Bool {
  every spot: Spot {
    if spot.is_in(known.size()) {
      every value in known.at(spot) { spot.can_hold(value, known.size()) }
    }
  }
}

// What a street's counts add to what's known, if anything.
fn study(game: Game, known: Knowledge, street: Street) -> Hint? {
  proved require admits(known, game.puzzle.answer) and street.is_in(game.size())
  proved require is_in_range(known)
  claim if result is some(hint) { hint.is_true(game) and hint.restored is none }

  before = solver.survey_of(known, game.puzzle.clues, street)
  orders = before.orders()
  after = before.narrowed(orders)
  var marks = List<(Spot, Mark)>(), depths = List<Text>()
  for spot in game.open_spots() {
    invariant every (marked, mark) in marks {
      marked.is_in(game.size()) and mark.has(game.puzzle.answer.at(marked))
    }

    options = solver.options_in(after, street, spot) else continue
    if options == known.at(spot) { continue }

    // What's left includes the answer, and was among the options before, so it makes a mark.
    prove options.has(game.puzzle.answer.at(spot))
    prove every value in options { known.at(spot).has(value) }
    marks.push((spot, Mark.of(options, spot, game.size())))
    if spot is :fog(row) {
      place = if street is :avenue(_) { " on {street.cross_street(row).short_title()}" } else { "" }
      depths.push(listed(options, "or") + place)
    }
  }

  if marks.is_empty() { return none }
  if game.marks.roofs_on(street).all(mark => mark is :firm(_)) {
    return Hint { street, words: explain_fog(street, depths), marks }
  }

  Hint { street, words: explain_orders(street, orders.size, depths), orders, marks }
}

fn explain_fog(street: Street, depths: [Text]) -> Text {
  "With your marks, the counts on {street.title()} need a fog depth of {depths.join("; ")}."
}

fn explain_orders(street: Street, order_count: Int, depths: [Text]) -> Text {
  how_many = if order_count == 1 { "one order" } else { "{order_count} orders" }
  orders = "{how_many}, from the {outlook.side_name(street, :start)}:"
  if depths.is_empty() {
    return "With your marks, the counts on {street.title()} leave {orders}"
  }

  "{explain_fog(street, depths)} They leave {orders}"
}

fn subject(spot: Spot) -> Text {
  if spot is :fog(row) { "the fog on {Street.boulevard(row).short_title()}" } else { spot.title() }
}
