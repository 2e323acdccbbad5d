import ./levels { Level, PuzzleId }
import ./samples { first_game }

// Takes hints until there are none, and expects each to be true, new and short enough to follow.
fn follow_hints(take game: Game, patience: Int) {
  while next_hint(game) is some(hint) {
    expect hint.orders.size <= patience
    expect hint.orders.is_empty() or hint.orders.has(game.puzzle.answer.roofs_on(hint.street))
    for (spot, mark) in hint.marks {
      expect mark == :blank or mark.has(game.puzzle.answer.at(spot))
      expect mark != game.marks.at(spot)
      game.mark(spot, mark)
    }
  }

  expect game.is_won()
}

test "hints alone solve a puzzle of any level" {
  set_time_limit(120s)
  level = each(Level.haze, Level.mist, Level.murk, Level.soup)
  follow_hints(Game(PuzzleId { level, number: each(1..=6) }.puzzle()), level.patience)
}

test "hints lead to the answer from any marks" (moves: List<(u8, u8, Bool)>) {
  var game = first_game()
  for (place, number, is_pencil) in moves {
    (spot, value) = (grid.spots(4)[place % 20], Int(number % 5))
    game.mark(spot, if is_pencil { game.marks.at(spot).with_pencil(value) } else { :firm(value) })
  }

  follow_hints(game, Level.haze.patience)
}

test "a mistake comes before any deduction" {
  var game = first_game()
  game.mark(:fog(2), :pencil([0, 1]))
  expect next_hint(game)?.words
    == "Your pencil marks for the fog on Cedar leave out the right number."
}

test "a height that's the last one left is found without the counts" {
  var game = first_game()
  game.mark(:roof(0, 0), :firm(1))
  expect next_hint(game)?.words
    == "Only 4 is left for Birch & 1st. Its row and column have every other height."
}

test "so is the last place for a height" {
  var game = first_game()
  game.mark(:roof(0, 2), :firm(2))
  expect next_hint(game)?.words
    == "Dogwood Boulevard needs a 2, and your marks leave only Dogwood & 4th for it."
}

test "once a street's heights are all marked, its hint is only about the fog" {
  var game = first_game()
  for spot in grid.spots(4) { game.mark(spot, :firm(game.puzzle.answer.at(spot))) }
  game.mark(:fog(2), :blank)
  hint = next_hint(game) else panic("the fog on Cedar is still to find")
  expect hint.words == "With your marks, the counts on Cedar Boulevard need a fog depth of 3."
  expect hint.orders.is_empty() and hint.marks == [(:fog(2), :firm(3))]
}
