import ./levels { PuzzleId }
import ./samples { first_answer, first_game }

test "the game is won only once the fog is marked too, even where there's none" {
  var game = first_game()
  for spot in grid.spots(4) {
    if spot != :fog(1) { game.mark(spot, :firm(first_answer().at(spot))) }
  }

  expect not game.is_won() and game.open_spots() == [:fog(1)]
  game.mark(:fog(1), each(Mark.pencil([0]), Mark.firm(1)))
  expect not game.is_won()
  game.mark(:fog(1), :firm(0))
  expect game.is_won()
}

test "a sign can't be changed, and a mark has to be in range" {
  var game = first_game()
  game.mark(:roof(1, 1), :blank)
  game.mark(:roof(0, 0), each(Mark.firm(0), Mark.firm(5), Mark.pencil([1, 5])))
  game.mark(:fog(0), :firm(4))
  expect game == first_game()
}

test "a pencil mark comes and goes" {
  expect Mark.blank.with_pencil(3).with_pencil(1) == :pencil([1, 3])
  expect Mark.pencil([1, 3]).with_pencil(3) == :pencil([1])
  expect Mark.pencil([1]).with_pencil(1) == :blank
  expect Mark.firm(2).with_pencil(4) == :pencil([4])
}

test "in the largest city, a number in pencil toggles just itself, whatever else is penciled" {
  set_time_limit(120s)
  var game = Game(PuzzleId { level: :soup, number: 1 }.puzzle())
  for (spot, lowest) in [(Spot.roof(5, 5), 1), (Spot.fog(5), 0)] {
    for bits in 0..64 {
      penciled = List.filled_by(6, at => lowest + at).filter(it => (bits >> (it - lowest)) % 2 == 1)
      for key in 0..=9 {
        game.mark(spot, if bits == 0 { :blank } else { :pencil(penciled) })
        game.mark(spot, game.marks.at(spot).with_pencil(key))
        for value in 0..=9 {
          is_toggled = value == key and lowest <= key < lowest + 6
          expect game.marks.at(spot).has(value) == (penciled.has(value) != is_toggled)
        }
      }
    }
  }
}

test "a height is repeated along a row or a column, but fog and pencil marks never are" {
  var game = first_game()
  game.mark(:roof(1, 3), :firm(2))
  game.mark(:roof(0, 0), :firm(3))
  game.mark(:roof(2, 2), :firm(2))
  game.mark(:roof(2, 1), :pencil([2]))
  game.mark(:fog(2), :firm(2))
  expect grid.spots(4).filter(spot => game.is_repeated(spot))
    == [:roof(0, 0), :roof(1, 1), :roof(1, 3), :roof(3, 0)]
}

test "a game resumes from its marks and crossings" {
  var game = first_game()
  game.mark(:roof(2, 1), :pencil([1, 3]))
  game.mark(:fog(3), :firm(0))
  game.set_crossed(Crossing { street: :avenue(2), order: [1, 3, 2, 4] }, true)
  expect Game.resume(game.puzzle, game.saved_marks(), game.saved_crossings()) == game
}

test "marks that were saved by hand can't break a game" (saved: [Mark; 20]) {
  game = Game.resume(first_game().puzzle, saved[..each(19, 20)], [])
  expect grid.spots(4).all(spot => game.marks.at(spot).suits(spot, 4))
  expect game.marks.at(:roof(3, 0)) == :firm(3)
}

// A repeated one could never be rubbed out by its number's key.
test "saved pencil marks that repeat, or are out of order, are left out" {
  var saved = first_game().saved_marks()
  saved[0] = each(Mark.pencil([1, 1]), Mark.pencil([3, 1]))
  expect Game.resume(first_game().puzzle, saved, []) == first_game()
}
