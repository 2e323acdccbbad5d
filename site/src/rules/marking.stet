// "Mark these", which copies what a street's uncrossed orders say on to the board.
import ./game { Crossing, Game, Mark }
import ./grid { Spot, Street }
import ./hints { has_no_mistake, is_right_order_crossed }
import ./worksheet { Worksheet, depths_for }

// The orders that are listed and aren't crossed out.
fn uncrossed(game: Game, street: Street) -> List<List<Int>> {
  require street.is_in(game.size())
  claim every order: List<Int> {
    result.has(order)
      == (Worksheet(game, street).listed.has(order)
        and not game.crossings.has(Crossing { street, order }))
  }

  Worksheet(game, street).listed.filter(order => not game.crossings.has(Crossing { street, order }))
}

spec fn can_give(game: Game, street: Street, spot: Spot, value: Int) -> Bool {
  street.place_of(spot) is some(at) and any order in uncrossed(game, street) {
    if spot is :fog(_) {
      depths_for(game, street, order, at).has(value)
    } else {
      order[at] == value
    }
  }
}

// A spot of the street gets just the values that it can be given, and is firm if there's only one.
spec fn is_due(game: Game, street: Street, spot: Spot, mark: Mark) -> Bool {
  own = game.marks.at(spot)
  gets_all = every value in spot.values(game.size()) { can_give(game, street, spot, value) }
  if street.place_of(spot) is none or (own == :blank and gets_all) { return mark == own }
  mark is not :pencil([_])
    and every value: Int { mark.has(value) == can_give(game, street, spot, value) }
}

pub fn with_orders_marked(game: Game, street: Street) -> Game {
  require street.is_in(game.size())
  claim identical(result.puzzle, game.puzzle) and identical(result.crossings, game.crossings)
  claim if uncrossed(game, street).is_empty() {
    identical(result, game)
  } else {
    every spot in grid.spots(game.size()) { is_due(game, street, spot, result.marks.at(spot)) }
  }

  // It never rules out the answer, unless the player already has.
  claim if has_no_mistake(game) and not is_right_order_crossed(game, street) {
    has_no_mistake(result)
  }

  orders = uncrossed(game, street)
  if orders.is_empty() { return game }
  var marked = copy game
  for spot in grid.spots(game.size()) { marked.mark(spot, mark_for(game, street, orders, spot)) }
  marked
}

fn mark_for(game: Game, street: Street, orders: [List<Int>], spot: Spot) -> Mark {
  own = game.marks.at(spot)
  at = street.place_of(spot) else return own
  given = match spot {
    :roof(_, _) => orders.map(order => order[at])
    :fog(_) => orders.flat_map(order => depths_for(game, street, order, at))
  }

  values = spot.values(game.size()).filter(value => given.has(value))
  if own == :blank and values == spot.values(game.size()) { return :blank }
  if values is [value] { :firm(value) } else { :pencil(values) }
}
