import random
import ./levels { Level, PuzzleId }
import ./plain { notes_of, values_at }
import ./samples { first_game, partly_played }

fn on_blank_board(level: Level, number: levels.Number, row: Int) -> (Int, Int) {
  sheet = Worksheet(Game(PuzzleId { level, number }.puzzle()), :boulevard(row))
  (sheet.count, sheet.listed.size)
}

test "the orders are always counted, and listed when there are 12 or fewer" {
  set_time_limit(120s)
  expect on_blank_board(:haze, 1, 2) == (14, 0)
  expect on_blank_board(:haze, 6, 2) == (12, 12)
  expect on_blank_board(:murk, 6, 0) == (13, 0)
  expect on_blank_board(:soup, 2, 3) == (224, 0)
}

test "a firm height is allowed though its cross street repeats it, but not if its own does" {
  var game = first_game()
  game.mark(:roof(0, 1), :firm(2))
  expect Worksheet(game, :boulevard(0)).listed == [[1, 2, 4, 3], [4, 2, 1, 3], [4, 2, 3, 1]]
  expect Worksheet(game, :avenue(1)).count == 0
}

test "under any marks, a street has the orders and depths that the plain deduction finds" {
  set_time_limit(120s)
  level = each(Level.haze, Level.mist, Level.murk, Level.soup)
  blank = Game(PuzzleId { level, number: 4 }.puzzle())
  var rng = random.new(level.size)
  for _ in 0..12 {
    game = partly_played(blank, edit rng)
    for street in grid.streets(level.size) {
      orders = plain.whole_study(notes_of(game), game.puzzle.clues, street).orders
      sheet = Worksheet(game, street)
      expect sheet.count == orders.size
      expect if orders.size > 12 { sheet.listed.is_empty() } else { sheet.listed == orders }
      for order in sheet.listed {
        left = plain.supposing(game, street, order)
        for at in 0..level.size {
          expect depths_for(game, street, order, at) == values_at(left, street.fog(at))
        }
      }
    }
  }
}

test "an avenue's trial has the least fog on Alder, then on Birch, and so on" {
  expect trial_of(first_game(), :avenue(3), [1, 3, 2, 4])?.fogs == [0, 3, 0, 0]
  var game = first_game()
  game.mark(:fog(1), :pencil([1, 2]))
  expect trial_of(game, :avenue(3), [1, 3, 2, 4])?.fogs == [1, 1, 0, 0]
  expect trial_of(game, :avenue(3), [4, 3, 2, 1]) is none
}
