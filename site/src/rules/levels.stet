// The puzzles on offer. Each has a level and a number, and is the same for everyone.
import random
import ./generator
import ./grid { CitySize }
import ./puzzle { Puzzle }

// A level's patience is the most orders of one street that a player ever has to compare.
pub table Level | title: Str | size: CitySize | patience: Int | sign_count: Int {
  haze          | "Haze"     | 4              | 3             | 2
  mist          | "Mist"     | 5              | 4             | 4
  murk          | "Murk"     | 5              | 12            | 2
  soup          | "Pea soup" | 6              | 12            | 6
}

pub const last_number = 9999

pub type Number = Int where 1 <= it <= last_number
pub data PuzzleId { level: Level, number: Number }

pub fn PuzzleId.puzzle(self) -> Puzzle {
  var rng = random.stream(@number, Int(@level))
  generator.generate(@level.size, @level.patience, @level.sign_count, edit rng)
}

pub fn PuzzleId.title(self) -> Text { "{@level.title} No. {@number}" }

pub fn PuzzleId.stepped(self, by: i8) -> PuzzleId? {
  PuzzleId { ..self, number: try Number.of(@number + by) }
}

// How a link or a saved game names the puzzle, such as "mist-12".
pub fn PuzzleId.code(self) -> Text { "{@level.name}-{@number}" }

pub fn PuzzleId.from_code(code: Str) -> PuzzleId? {
  (name, some(digits)) = code.cut('-') else return none
  PuzzleId { level: try Level.from_name(name), number: try Number.of(try digits.to_int()) }
}

// So no two puzzles share an address.
pub proof fn code_reads_back(id: PuzzleId) { claim PuzzleId.from_code(id.code()) == id }
