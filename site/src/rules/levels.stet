// The puzzles on offer. Each has a level and a number, and is the same for everyone.
import random
import ./generator
import ./grid { CitySize, Lot, Spot }
import ./puzzle { Puzzle }

// A level's patience is the most orders of one street that a player ever has to compare.
pub table Level | title: Str | size: CitySize | patience: Int | sign_count: Int {
  haze          | "Haze"     | 4              | 3             | 2
  mist          | "Mist"     | 5              | 4             | 4
  murk          | "Murk"     | 5              | 12            | 2
  soup          | "Pea soup" | 6              | 12            | 6
}

// The generator leaves no sign that a level's own patience can spare, so a sign can only come down
// with more. It gets Murk's, which is the most that any level asks of a player.
const patience_with_sign_down = Level.murk.patience

pub const last_number = 9999

pub type Number = Int where 1 <= it <= last_number
pub data PuzzleId { level: Level, number: Number, sign_down: Lot? = none }

fn Level.lets_signs_down(self) -> Bool { self is :haze | :mist }

// The same city with all of its signs.
pub fn PuzzleId.ordinary(self) -> PuzzleId { PuzzleId { level: @level, number: @number } }

// Returns none in a level that keeps its signs up, or if one is down already.
pub fn PuzzleId.with_sign_down(self, spot: Spot) -> PuzzleId? {
  if not @level.lets_signs_down() or @sign_down is not none { return none }
  PuzzleId { ..self, sign_down: try spot.lot() }
}

// Makes an ordinary puzzle. One with a sign down is made from that, by `puzzle_from`.
pub fn PuzzleId.puzzle(self) -> Puzzle {
  require @sign_down is none

  var rng = random.stream(@number, Int(@level))
  generator.generate(@level.size, @level.patience, @level.sign_count, edit rng)
}

// This puzzle, given the city's ordinary one. Returns none if its lot has no sign to spare.
pub fn PuzzleId.puzzle_from(self, ordinary: Puzzle) -> Puzzle? {
  claim if @sign_down is some(lot) {
    if result is some(harder) {
      @level is :haze | :mist and harder.lacks_only_sign(ordinary, :roof(lot.row, lot.column))
    }
  } else {
    result == ordinary
  }

  lot = @sign_down else return ordinary
  if not @level.lets_signs_down() { return none }
  ordinary.without_sign(lot.spot(), patience_with_sign_down)
}

pub fn PuzzleId.title(self) -> Text { "{@level.title} No. {@number}" }

pub fn PuzzleId.offset(self, by: i8) -> PuzzleId? {
  PuzzleId { level: @level, number: try Number.of(@number + by) }
}

// How a link or a saved game names the puzzle, such as "mist-12", or "mist-12-b1" with a sign down.
pub fn PuzzleId.code(self) -> Text {
  lot = @sign_down else return "{@level.name}-{@number}"
  "{@level.name}-{@number}-{lot.code()}"
}

pub fn PuzzleId.from_code(code: Str) -> PuzzleId? {
  (name, some(rest)) = code.cut('-') else return none
  (digits, ending) = rest.cut('-')
  id = PuzzleId { level: try Level.from_name(name), number: try Number.of(try digits.to_int()) }
  PuzzleId { ..id, sign_down: try Lot.from_code(ending else return id) }
}

// So no two puzzles share an address.
pub proof fn code_reads_back(id: PuzzleId) { claim PuzzleId.from_code(id.code()) == id }
