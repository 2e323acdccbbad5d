// The orders that a street could stand in, taking the player's marks at their word.
import ./arranging { is_in_order, is_no_later }
import ./fog_search { least_fog }
import ./game { Game }
import ./grid { Street }
import ./outlook { End, look }
import ./rules { has_no_repeats, shows }
import ./solver
import ./survey { Survey }

pub const most_listed = 12

// Whether the marks allow a street these heights and this fog, and together they give both counts.
pub spec fn fits_under(game: Game, street: Street, heights: [Int], fogs: [Int]) -> Bool {
  street.is_in(game.size())
    and heights.size == game.size()
    and has_no_repeats(heights)
    and shows(heights, fogs, game.puzzle.clues.counts(street))
    and every at in 0..game.size() {
      game.allows(street.roof(at), heights[at])
        and game.allows(street.fog(at), fogs[at])
        and (street is :avenue(_) or fogs[at] == fogs[0])
    }
}

pub spec fn fits(game: Game, street: Street, heights: [Int]) -> Bool {
  any fogs: List<Int> { fits_under(game, street, heights, fogs) }
}

pub spec fn fits_at_depth(game: Game, street: Street, heights: [Int], at: Int, depth: Int) -> Bool {
  any fogs: List<Int> {
    fits_under(game, street, heights, fogs) and fogs[at] == depth
  }
}

fn survey_of(game: Game, street: Street) -> Survey {
  require street.is_in(game.size())
  claim result.fogs.size == game.size() and result.heights.all(grid.is_ascending)
  claim every heights: List<Int> {
    every fogs: List<Int> {
      result.allows(heights, fogs) == fits_under(game, street, heights, fogs)
    }
  }

  solver.survey_of(game.options(), game.puzzle.clues, street)
}

// Just the orders that fit, once each and in numerical order.
fn orders_on(game: Game, street: Street) -> List<List<Int>> {
  require street.is_in(game.size())
  claim every heights: List<Int> { result.has(heights) == fits(game, street, heights) }
  claim is_in_order(result)

  // `Survey.orders` only promises to miss none, since it tries each end's count by itself against a
  // range of fog. One fog that gives both counts is what proves that an order really fits.
  found = survey_of(game, street)
  found.orders().filter(order => least_fog(found, order) is not none)
}

pub data Worksheet { count: Int, listed: List<List<Int>> }

pub fn Worksheet.new(game: Game, street: Street) -> Worksheet {
  require street.is_in(game.size())
  claim result.count == orders_on(game, street).size
  claim if result.count <= 12 {
    result.listed == orders_on(game, street)
  } else {
    result.listed.is_empty()
  }

  orders = orders_on(game, street)
  Worksheet { count: orders.size, listed: if orders.size <= most_listed { orders } else { [] } }
}

// The depths at one building under which an order fits.
pub fn depths_for(game: Game, street: Street, order: [Int], at: Int) -> List<Int> {
  require street.is_in(game.size()) and 0 <= at < game.size()
  claim every depth: Int {
    result.has(depth) == fits_at_depth(game, street, order, at, depth)
  }

  found = survey_of(game, street)
  found.fogs[at].filter(depth => least_fog(found.supposing(at, depth), order) is not none)
}

// An order that's being tried. Its game is a copy to look at, with the order and its fog made firm.
pub data Trial { order: List<Int>, fogs: List<Int>, game: Game }

pub fn trial_of(game: Game, street: Street, order: [Int]) -> Trial? {
  require street.is_in(game.size())
  claim (result is not none) == fits(game, street, order)

  // Its fog is the least that's allowed and gives both counts.
  claim if result is some(trial) {
    trial.order == order and fits_under(game, street, order, trial.fogs) and every fogs: List<Int> {
      if fits_under(game, street, order, fogs) { is_no_later(trial.fogs, fogs) }
    }
  }

  // The street view then has that order in that fog, and meets the count at each end.
  claim if result is some(trial) {
    identical(trial.game.puzzle, game.puzzle)
      and trial.game.city().roofs_on(street) == order
      and trial.game.city().fogs_on(street) == trial.fogs
      and every end: End { look(trial.game, street, end).verdict == :met }
  }

  fogs = try least_fog(survey_of(game, street), order)
  shown = with_street(game, street, order, fogs)
  prove shown.city().roofs_on(street) == order and shown.city().fogs_on(street) == fogs
  Trial { order, fogs, game: shown }
}

fn with_street(game: Game, street: Street, heights: [Int], fogs: [Int]) -> Game {
  proved require fits_under(game, street, heights, fogs)
  claim identical(result.puzzle, game.puzzle)
  claim every at in 0..game.size() {
    result.marks.at(street.roof(at)) == :firm(heights[at])
      and result.marks.at(street.fog(at)) == :firm(fogs[at])
  }

  var built = copy game
  for at, height in heights {
    built.mark(street.roof(at), :firm(height))
    built.mark(street.fog(at), :firm(fogs[at]))
  }

  built
}
