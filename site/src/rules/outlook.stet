// The view along a street, according to the player's marks. It never looks at the answer.
import ./game { Game }
import ./grid { Street }
import ./sight { sights }

pub type End = start | finish

pub table side_name(street: Street, end: End) -> Str {
  :boulevard(_) | :start  => "west"
  :boulevard(_) | :finish => "east"
  :avenue(_)    | :start  => "north"
  :avenue(_)    | :finish => "south"
}

// A count stays open until every height and depth on its street is marked.
pub type Verdict = open | met | missed

pub data Outlook {
  seen: List<Int>,  // Where the roofs that count stand along the street, nearest first.
  wanted: Int,
  verdict: Verdict,
}

pub fn look(game: Game, street: Street, end: End) -> Outlook {
  city = game.city()
  seen = seen_from(end, city.roofs_on(street), city.fogs_on(street))
  counts = game.puzzle.clues.counts(street)
  wanted = if end == :start { counts.from_start } else { counts.from_end }
  verdict: Verdict = if not is_marked(game, street) {
    :open
  } else if seen.size == wanted {
    :met
  } else {
    :missed
  }

  Outlook { seen, wanted, verdict }
}

spec fn is_nearer(end: End, a: Int, b: Int) -> Bool {
  if end == :start { a < b } else { a > b }
}

fn seen_from(end: End, heights: [Int], fogs: [Int]) -> List<Int> {
  require heights.size == fogs.size
  claim every at in result { 0 <= at < heights.size }
  claim every at, height in heights {
    result.has(at)
      == (height > fogs[at] and every other in 0..heights.size {
        if is_nearer(end, other, at) { height > heights[other] }
      })
  }

  places = List.filled_by(heights.size, at => at)
  if end == :start {
    ahead = sights(heights, fogs)
    return places.filter(at => ahead[at] == :seen)
  }

  behind = sights(heights.reversed(), fogs.reversed()).reversed()
  places.filter(at => behind[at] == :seen).reversed()
}

fn is_marked(game: Game, street: Street) -> Bool {
  (game.marks.roofs_on(street) + game.marks.fogs_on(street)).all(mark => mark is :firm(_))
}
