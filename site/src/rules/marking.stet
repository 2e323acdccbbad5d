// "Mark these", which copies what a street's uncrossed orders say on to the board.
import ./game { Crossing, Game, Mark, right_marks_allow_the_answer }
import ./grid { Spot, Street }
import ./worksheet { Worksheet, depths_for, fits, fits_at_depth, fits_under }

// The orders that are listed and aren't crossed out.
fn uncrossed(game: Game, street: Street) -> List<List<Int>> {
  require street.is_in(game.size())
  claim every order: List<Int> {
    result.has(order)
      == (Worksheet(game, street).listed.has(order)
        and not game.crossings.has(Crossing { street, order }))
  }

  Worksheet(game, street).listed.filter(order => not game.crossings.has(Crossing { street, order }))
}

// Whether one of these orders, under some fog that fits, gives a spot of the street this value.
spec fn can_give(game: Game, street: Street, orders: [List<Int>], spot: Spot, value: Int) -> Bool {
  street.place_of(spot) is some(at) and any order in orders {
    if spot is :roof(_, _) {
      order[at] == value
    } else {
      fits_at_depth(game, street, order, at, value)
    }
  }
}

// A spot of the street gets just the values that it can be given, and is firm if there's only one.
spec fn is_due(game: Game, street: Street, orders: [List<Int>], spot: Spot, mark: Mark) -> Bool {
  own = game.marks.at(spot)
  gets_all = every value: Int {
    if spot.can_hold(value, game.size()) { can_give(game, street, orders, spot, value) }
  }

  if street.place_of(spot) is none or (own == :blank and gets_all) { return mark == own }
  mark is not :pencil([_]) and every value: Int {
    mark.has(value) == can_give(game, street, orders, spot, value)
  }
}

pub fn with_orders_marked(game: Game, street: Street) -> Game {
  require street.is_in(game.size())
  claim identical(result.puzzle, game.puzzle) and identical(result.crossings, game.crossings)
  claim if uncrossed(game, street).is_empty() {
    identical(result, game)
  } else {
    every spot in grid.spots(game.size()) {
      is_due(game, street, uncrossed(game, street), spot, result.marks.at(spot))
    }
  }

  // It never rules out the answer, unless the player already has.
  claim if game.has_no_mistake() and not game.is_right_order_crossed(street) {
    result.has_no_mistake()
  }

  orders = uncrossed(game, street)
  if orders.is_empty() { return game }
  var marked = copy game
  spots = grid.spots(game.size())
  for at, spot in spots {
    invariant identical(marked.puzzle, game.puzzle) and identical(marked.crossings, game.crossings)
    invariant every done in spots[..at] {
      is_due(game, street, orders, done, marked.marks.at(done))
    }

    marked.mark(spot, mark_for(game, street, orders, spot))
  }

  // Right marks allow the answer's own order and fog, so that order is among these.
  prove every spot in spots {
    if game.has_no_mistake() and not game.is_right_order_crossed(street) {
      not marked.is_wrong(spot)
    }
  } by {
    the_answer_fits(game, street)
    prove orders.has(game.puzzle.answer.roofs_on(street))
    prove street.place_of(spot) is none
      or can_give(game, street, orders, spot, game.puzzle.answer.at(spot))
  }

  marked
}

proof fn the_answer_fits(game: Game, street: Street) {
  require street.is_in(game.size()) and game.has_no_mistake()
  claim fits_under(
    game,
    street,
    game.puzzle.answer.roofs_on(street),
    game.puzzle.answer.fogs_on(street),
  )

  // The answer gives both counts, so it only remains that the marks allow it.
  answer = game.puzzle.answer
  prove every spot: Spot {
    if spot.is_in(game.size()) { game.allows(spot, answer.at(spot)) }
  } by {
    // No mark is wrong, so none has ruled this spot's answer out.
    right_marks_allow_the_answer(game, spot)
  }
}

fn mark_for(game: Game, street: Street, orders: [List<Int>], spot: Spot) -> Mark {
  proved require street.is_in(game.size()) and spot.is_in(game.size()) and not orders.is_empty()
  proved require every order in orders { fits(game, street, order) }
  claim is_due(game, street, orders, spot, result)
  claim result.suits(spot, game.size())
  claim if game.has_sign(spot) { result == game.marks.at(spot) }

  own = game.marks.at(spot)
  at = street.place_of(spot) else return own
  given = values_given(game, street, orders, spot, at)
  if own == :blank and spot.values(game.size()).all(value => given.has(value)) { return :blank }
  Mark.of(given, spot, game.size())
}

fn values_given(game: Game, street: Street, orders: [List<Int>], spot: Spot, at: Int) -> List<Int> {
  proved require street.is_in(game.size())
    and spot.is_in(game.size())
    and street.place_of(spot) == at
  proved require not orders.is_empty() and every order in orders { fits(game, street, order) }
  claim every value: Int {
    result.has(value) == can_give(game, street, orders, spot, value)
  }

  claim not result.is_empty() and every value in result { game.allows(spot, value) }

  if spot is :roof(_, _) { return orders.map(order => order[at]) }
  prove every fogs: List<Int> {
    if fits_under(game, street, orders[0], fogs) { can_give(game, street, orders, spot, fogs[at]) }
  }

  orders.flat_map(order => depths_for(game, street, order, at))
}
