// A player takes red to mean that they've gone wrong, and no red to mean that they haven't.
import ./game { Game, winning_is_keeping_the_rules }
import ./grid { Spot, Street, are_in_line }
import ./outlook { End, look }
import ./rules { differ_in_line, fits_spot, fits_street, has_no_repeats, solves }

spec fn shows_red(game: Game) -> Bool {
  has_repeat = any spot: Spot { spot.is_in(game.size()) and game.is_repeated(spot) }
  has_repeat or any street: Street {
    street.is_in(game.size())
      and (look(game, street, :start).verdict == :missed
        or look(game, street, :finish).verdict == :missed)
  }
}

pub proof fn right_marks_are_never_red(game: Game) {
  require every spot: Spot {
    if spot.is_in(game.size()) and game.marks.at(spot) is :firm(value) {
      value == game.puzzle.answer.at(spot)
    }
  }

  claim not shows_red(game)

  // A street is judged only once it's fully marked, and then it's the answer's own street.
  (city, answer) = (game.city(), game.puzzle.answer)
  prove every street: Street {
    every end: End {
      if street.is_in(game.size()) { look(game, street, end).verdict != :missed }
    }
  } by {
    prove fits_street(answer, game.puzzle.clues, street)
    if look(game, street, end).verdict != :open {
      prove city.roofs_on(street) == answer.roofs_on(street)
      prove city.fogs_on(street) == answer.fogs_on(street)
    }
  }

  // The answer repeats no height, so neither does any part of it.
  prove every spot: Spot {
    if spot.is_in(game.size()) { not game.is_repeated(spot) }
  } by {
    prove every other: Spot {
      if other.is_in(game.size()) and other != spot and are_in_line(spot, other) {
        answer.at(other) != answer.at(spot)
      }
    } by {
      differ_in_line(answer, game.puzzle.clues, spot, other)
    }
  }
}

// Nobody is left with a full board, no win, and nothing to say why.
pub proof fn a_full_board_is_won_or_red(game: Game) {
  require game.open_spots().is_empty()
  claim game.is_won() or shows_red(game)

  // With nothing in red, the marks keep every rule, and only the answer does that.
  if not shows_red(game) {
    (city, clues) = (game.city(), game.puzzle.clues)
    prove every spot: Spot {
      if spot.is_in(game.size()) {
        game.marks.at(spot) == :firm(city.at(spot)) and fits_spot(city, clues, spot)
      }
    }

    prove every street: Street {
      if street.is_in(game.size()) { fits_street(city, clues, street) }
    } by {
      prove every at in 0..game.size() { not game.is_repeated(street.roof(at)) }
      prove has_no_repeats(city.roofs_on(street))
      prove look(game, street, :start).verdict == :met
        and look(game, street, :finish).verdict == :met
    }

    prove solves(city, clues)
    winning_is_keeping_the_rules(game, city)
  }
}
