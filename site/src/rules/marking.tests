import random
import ./levels { Level, PuzzleId }
import ./plain { stands_on, values_at }
import ./samples { partly_played }

// What README.md asks of each spot, given what's left of the notes under each uncrossed order.
fn plain_mark(game: Game, street: Street, outcomes: [plain.Notes], spot: Spot) -> Mark {
  is_own_fog = spot is :fog(row) and (street is :avenue(_) or street == :boulevard(row))
  if outcomes.is_empty() or not (is_own_fog or stands_on(spot, street)) {
    return game.marks.at(spot)
  }

  values = Set.of(outcomes.flat_map(notes => values_at(notes, spot))).keys().sorted()
  if values.size == 1 { return :firm(values[0]) }
  if values.size == game.size() and game.marks.at(spot) == :blank {
    :blank
  } else {
    :pencil(values)
  }
}

test "under any marks and crossings, it marks what the plain deduction leaves" {
  set_time_limit(120s)
  level = each(Level.haze, Level.mist, Level.murk, Level.soup)
  blank = Game(PuzzleId { level, number: 5 }.puzzle())
  var rng = random.new(level.size), changes = 0
  for _ in 0..12 {
    var game = partly_played(blank, edit rng)
    for street in grid.streets(level.size) {
      orders = plain.study(plain.notes_of(game), game.puzzle.clues, street, 12)?.orders else []
      var outcomes = List<plain.Notes>()
      for order in orders {
        if rng.chance(0.3) {
          game.set_crossed(Crossing { street, order }, true)
        } else {
          outcomes.push(plain.supposing(game, street, order))
        }
      }

      marked = with_orders_marked(game, street)
      if marked != game { changes += 1 }
      expect marked.saved_marks()
        == grid.spots(level.size).map(spot => plain_mark(game, street, outcomes, spot))
    }
  }

  expect changes > 20
}
