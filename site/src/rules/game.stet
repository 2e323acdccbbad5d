// A puzzle, and the marks and crossings that a player has made on it.
import json { Json }
import ./grid { Chart, CitySize, Spot, Street, are_in_line }
import ./puzzle { Puzzle }
import ./rules { City, differ_in_line, solves }

// A firm mark is the player's answer. Pencil marks are the values that they're still weighing.
pub type Mark = blank | pencil(List<Int>) | firm(Int)
pub Mark is Json

pub fn Mark.value(self) -> Int? {
  if self is :firm(value) { value } else { none }
}

// The hints' claims are worded with this, so a slip here would otherwise change them too.
pub fn Mark.has(self, value: Int) -> Bool {
  claim result == (self == :firm(value) or (self is :pencil(values) and values.has(value)))

  match self {
    :blank => false
    :pencil(values) => values.has(value)
    :firm(own) => own == value
  }
}

// Pencils a value in, or rubs it out if it's already there.
pub fn Mark.with_pencil(self, value: Int) -> Mark {
  :pencil(values) = self else return :pencil([value])
  if not values.has(value) { return :pencil((values + [value]).sorted()) }
  if values.size == 1 { :blank } else { :pencil(values.filter(other => other != value)) }
}

// Whether a player could make this mark there. Their pencil marks are in order, with no repeats.
pub fn Mark.suits(self, spot: Spot, size: CitySize) -> Bool {
  claim every value: Int {
    if result and @has(value) { spot.can_hold(value, size) }
  }

  match self {
    :blank => true
    :pencil(values) =>
      not values.is_empty() and values == spot.values(size).filter(value => values.has(value))
    :firm(value) => spot.can_hold(value, size)
  }
}

// A firm mark if there's one value among these, and otherwise all of them in pencil.
pub fn Mark.of(given: [Int], spot: Spot, size: CitySize) -> Mark {
  proved require not given.is_empty() and every value in given { spot.can_hold(value, size) }
  claim result.suits(spot, size) and result is not :pencil([_])
  claim every value: Int { result.has(value) == given.has(value) }

  values = spot.values(size).filter(value => given.has(value))
  prove values.has(given[0])
  if values is [value] { :firm(value) } else { :pencil(values) }
}

// An order that the player has crossed out on a street's worksheet.
pub data Crossing { street: Street, order: List<Int> }
pub Crossing is Json

pub type Game {
  pub readonly puzzle: Puzzle,
  pub readonly marks: Chart<Mark>,
  pub readonly crossings: Set<Crossing> = Set(),
}
  claim @marks.size() == @puzzle.size()
  claim every spot: Spot {
    if spot.is_in(@marks.size()) { @marks.at(spot).suits(spot, @marks.size()) }
  }
  // A building with a rooftop sign always has the sign's height.
  claim every spot: Spot {
    if spot.is_in(@marks.size()) and @puzzle.clues.sign_at(spot) is some(height) {
      @marks.at(spot) == :firm(height)
    }
  }

pub fn Game.new(take puzzle: Puzzle) -> Game {
  // A new game gives away nothing but the signs.
  claim result.crossings.is_empty()
  claim every spot: Spot {
    if spot.is_in(puzzle.size()) and puzzle.clues.sign_at(spot) is none {
      result.marks.at(spot) == :blank
    }
  }

  marks = Chart.filled_by(puzzle.size(), spot => {
    if puzzle.clues.sign_at(spot) is some(height) { Mark.firm(height) } else { Mark.blank }
  })

  Game { puzzle, marks }
}

// Picks up a game from its `saved_marks`, leaving out any that a player couldn't have made.
pub fn Game.resume(take puzzle: Puzzle, saved: [Mark], crossings: [Crossing]) -> Game {
  claim identical(result.puzzle, puzzle)
  claim every crossing: Crossing { result.crossings.has(crossing) == crossings.has(crossing) }

  // Every mark that was saved comes back on its own spot.
  claim every earlier: Game {
    if identical(earlier.puzzle, puzzle) and saved == earlier.saved_marks() {
      every spot: Spot {
        if spot.is_in(puzzle.size()) { result.marks.at(spot) == earlier.marks.at(spot) }
      }
    }
  }

  spec resumed = puzzle
  var game = Game(puzzle)
  spots = grid.spots(game.size())
  if saved.size == spots.size {
    for at, spot in spots {
      invariant every earlier: Game {
        if identical(earlier.puzzle, resumed) and saved == earlier.saved_marks() {
          every done in spots[..at] { game.marks.at(done) == earlier.marks.at(done) }
        }
      }

      game.mark(spot, saved[at])
    }
  }

  Game { ..game, crossings: Set.of(crossings) }
}

pub fn Game.saved_marks(self) -> List<Mark> { grid.spots(@size()).map(spot => @marks.at(spot)) }

pub fn Game.saved_crossings(self) -> List<Crossing> { @crossings.keys() }

pub fn Game.size(self) -> CitySize { @puzzle.size() }

pub fn Game.has_sign(self, spot: Spot) -> Bool { @puzzle.clues.sign_at(spot) is not none }

// Does nothing if the spot has a sign, or the mark doesn't suit it.
pub fn Game.mark(edit self, spot: Spot, mark: Mark) {
  require spot.is_in(@size())
  claim identical(@puzzle, old @puzzle)
  claim if mark.suits(spot, @size()) and not @has_sign(spot) {
    @marks.at(spot) == mark
  } else {
    identical(self, old self)
  }

  // No mark that's needed to win is ever refused.
  claim if mark == :firm(@puzzle.answer.at(spot)) { @marks.at(spot) == mark }
  claim every other: Spot {
    if other.is_in(@size()) and other != spot { @marks.at(other) == (old @marks).at(other) }
  }

  if mark.suits(spot, @size()) and not @has_sign(spot) { @marks.set(spot, mark) }
}

// Crosses an order out, or restores it. A solved puzzle stays as it is.
pub fn Game.set_crossed(edit self, crossing: Crossing, is_crossed: Bool) {
  claim identical(@puzzle, old @puzzle) and identical(@marks, old @marks)
  claim every other: Crossing {
    @crossings.has(other)
      == if other == crossing and not @is_won() { is_crossed } else { (old @crossings).has(other) }
  }

  if @is_won() { return }
  if is_crossed { @crossings.add(crossing) } else { @crossings.swap_remove(crossing) }
}

// Makes the same changes to the crossings as lie between two other games.
pub fn Game.cross_like(edit self, before: Game, after: Game) {
  claim identical(@puzzle, old @puzzle) and identical(@marks, old @marks)
  claim every crossing: Crossing {
    is_changed = before.crossings.has(crossing) != after.crossings.has(crossing)
    @crossings.has(crossing)
      == if is_changed { after.crossings.has(crossing) } else { (old @crossings).has(crossing) }
  }

  @crossings.remove_all(before.crossings.difference(after.crossings))
  @crossings.add_all(after.crossings.difference(before.crossings))
}

// The city as it's marked so far. Without a firm mark, a lot is empty and a boulevard is clear.
pub fn Game.city(self) -> City {
  Chart.filled_by(@size(), spot => @marks.at(spot).value() else 0)
}

pub fn Game.is_won(self) -> Bool {
  claim result == every spot: Spot {
    if spot.is_in(@size()) { @marks.at(spot) == :firm(@puzzle.answer.at(spot)) }
  }

  grid.spots(@size()).all(spot => @marks.at(spot).value() == @puzzle.answer.at(spot))
}

// Nobody is refused a win for marks that keep every rule, or given one for marks that don't.
pub proof fn winning_is_keeping_the_rules(game: Game, city: City) {
  require city.size() == game.size()
  require every spot: Spot {
    if spot.is_in(game.size()) { game.marks.at(spot) == :firm(city.at(spot)) }
  }

  claim game.is_won() == solves(city, game.puzzle.clues)
}

// Whether another building in the same row or column is marked with this one's height.
pub fn Game.is_repeated(self, spot: Spot) -> Bool {
  require spot.is_in(@size())
  claim result
    == (@marks.at(spot) is :firm(_) and any other: Spot {
      other.is_in(@size())
        and other != spot
        and are_in_line(spot, other)
        and @marks.at(other) == @marks.at(spot)
    })

  :roof(row, column) = spot else return false
  height = @marks.at(spot).value() else return false
  @marks.roofs_on(:boulevard(row)).count(mark => mark.value() == height) > 1
    or @marks.roofs_on(:avenue(column)).count(mark => mark.value() == height) > 1
}

// Whether a firm mark in a building's row or column has used this height.
pub fn Game.is_used(self, spot: Spot, height: Int) -> Bool {
  require spot.is_in(@size())
  claim result == any other: Spot {
    other.is_in(@size()) and are_in_line(spot, other) and @marks.at(other) == :firm(height)
  }

  :roof(row, column) = spot else return false
  (@marks.roofs_on(:boulevard(row)) + @marks.roofs_on(:avenue(column))).has(:firm(height))
}

// A firm mark allows only itself. Any other spot allows its pencil marks, or everything if it's
// blank, less the firm heights in its row and column.
pub spec fn Game.allows(self, spot: Spot, value: Int) -> Bool {
  match @marks.at(spot) {
    :firm(own) => value == own
    :pencil(values) => values.has(value) and not @is_used(spot, value)
    :blank => spot.can_hold(value, @size()) and not @is_used(spot, value)
  }
}

fn Game.options_at(self, spot: Spot) -> List<Int> {
  require spot.is_in(@size())
  claim every value: Int { result.has(value) == @allows(spot, value) }
  claim grid.is_ascending(result)

  mark = @marks.at(spot)
  if mark is :firm(value) { return [value] }
  options = spot.values(@size()).filter(value => mark == :blank or mark.has(value))
  options.filter(value => not @is_used(spot, value))
}

// The values that the marks allow at each spot.
pub fn Game.options(self) -> Chart<List<Int>> {
  Chart.filled_by(@size(), spot => @options_at(spot))
}

// The spots that have no firm mark yet.
pub fn Game.open_spots(self) -> List<Spot> {
  claim every spot: Spot {
    result.has(spot) == (spot.is_in(@size()) and @marks.at(spot) is not :firm(_))
  }

  grid.spots(@size()).filter(spot => @marks.at(spot).value() is none)
}

// A spot is wrong if it has marks, and they leave out the answer.
pub spec fn Game.is_wrong(self, spot: Spot) -> Bool {
  @marks.at(spot) != :blank and not @marks.at(spot).has(@puzzle.answer.at(spot))
}

pub spec fn Game.has_no_mistake(self) -> Bool {
  every spot: Spot {
    if spot.is_in(@size()) { not @is_wrong(spot) }
  }
}

pub spec fn Game.is_right_order_crossed(self, street: Street) -> Bool {
  street.is_in(@size())
    and @crossings.has(Crossing { street, order: @puzzle.answer.roofs_on(street) })
}

pub proof fn right_marks_allow_the_answer(game: Game, spot: Spot) {
  require spot.is_in(game.size()) and game.has_no_mistake()
  claim game.allows(spot, game.puzzle.answer.at(spot))

  // The answer repeats no height, so no right mark has used this spot's.
  prove every other: Spot {
    if other.is_in(game.size()) and other != spot and are_in_line(spot, other) {
      game.puzzle.answer.at(other) != game.puzzle.answer.at(spot)
    }
  } by {
    differ_in_line(game.puzzle.answer, game.puzzle.clues, spot, other)
  }
}
