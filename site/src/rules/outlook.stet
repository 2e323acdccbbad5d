// The view along a street, according to the player's marks. It never looks at the answer.
import ./game { Game, Mark }
import ./grid { Street }
import ./sight { Sight, seen_among, sights, sights_add_up }

pub type End = start | finish

pub table side_name(street: Street, end: End) -> Str {
  :boulevard(_) | :start  => "west"
  :boulevard(_) | :finish => "east"
  :avenue(_)    | :start  => "north"
  :avenue(_)    | :finish => "south"
}

// A count stays open until every height and depth on its street is marked.
pub type Verdict = open | met | missed

pub data Outlook {
  seen: List<Int>,  // Where the roofs that count stand along the street, nearest first.
  wanted: Int,
  verdict: Verdict,
}

// These say afresh which marks lie along a street, so that a slip in `roofs_on`, `fogs_on` or
// `Game.city` can't change both the view and its claims.
spec fn height_mark(game: Game, street: Street, at: Int) -> Mark {
  match street {
    :boulevard(row) => game.marks.at(:roof(row, at))
    :avenue(column) => game.marks.at(:roof(at, column))
  }
}

spec fn depth_mark(game: Game, street: Street, at: Int) -> Mark {
  game.marks.at(:fog(if street is :boulevard(row) { row } else { at }))
}

// Without a firm mark, a lot is empty and the air is clear.
spec fn firm_number(mark: Mark) -> Int {
  if mark is :firm(value) { value } else { 0 }
}

spec fn is_in_view(game: Game, street: Street, end: End, at: Int) -> Bool {
  height = firm_number(height_mark(game, street, at))
  height > firm_number(depth_mark(game, street, at)) and every other in 0..game.size() {
    if is_nearer(end, other, at) { height > firm_number(height_mark(game, street, other)) }
  }
}

pub fn look(game: Game, street: Street, end: End) -> Outlook {
  require street.is_in(game.size())

  // The view has just the roofs that count under the player's marks, once each and nearest first.
  claim every at in result.seen { 0 <= at < game.size() }
  claim every at in 0..game.size() { result.seen.has(at) == is_in_view(game, street, end, at) }
  claim is_nearest_first(end, result.seen)

  // It counts them just as the rules would, in a city of those marks.
  claim result.seen.size
    == count_from(end, game.city().roofs_on(street), game.city().fogs_on(street))

  claim result.wanted == match (street, end) {
    (:boulevard(row), :start) => game.puzzle.clues.boulevards[row].from_start
    (:boulevard(row), :finish) => game.puzzle.clues.boulevards[row].from_end
    (:avenue(column), :start) => game.puzzle.clues.avenues[column].from_start
    (:avenue(column), :finish) => game.puzzle.clues.avenues[column].from_end
  }

  claim (result.verdict != :open) == every at in 0..game.size() {
    height_mark(game, street, at) is :firm(_) and depth_mark(game, street, at) is :firm(_)
  }

  claim if result.verdict == :met { result.seen.size == result.wanted }
  claim if result.verdict == :missed { result.seen.size != result.wanted }

  city = game.city()
  seen = seen_from(end, city.roofs_on(street), city.fogs_on(street))
  counts = game.puzzle.clues.counts(street)
  wanted = if end == :start { counts.from_start } else { counts.from_end }
  verdict: Verdict = if not is_marked(game, street) {
    :open
  } else if seen.size == wanted {
    :met
  } else {
    :missed
  }

  Outlook { seen, wanted, verdict }
}

spec fn is_nearer(end: End, a: Int, b: Int) -> Bool {
  if end == :start { a < b } else { a > b }
}

spec fn is_nearest_first(end: End, places: [Int]) -> Bool {
  every later in 0..places.size {
    every earlier in 0..later { is_nearer(end, places[earlier], places[later]) }
  }
}

spec fn count_from(end: End, heights: [Int], fogs: [Int]) -> Int {
  require heights.size == fogs.size

  if end == :start { return seen_among(heights, fogs, heights.size) }
  seen_among(heights.reversed(), fogs.reversed(), heights.size)
}

fn seen_from(end: End, heights: [Int], fogs: [Int]) -> List<Int> {
  require heights.size == fogs.size
  claim every at in result { 0 <= at < heights.size }
  claim is_nearest_first(end, result)
  claim result.size == count_from(end, heights, fogs)
  claim every at, height in heights {
    result.has(at)
      == (height > fogs[at] and every other in 0..heights.size {
        if is_nearer(end, other, at) { height > heights[other] }
      })
  }

  if end == :start { return places_seen(sights(heights, fogs)) }

  // From the far end, the rules count along the street turned round.
  proof sights_add_up(heights.reversed(), fogs.reversed(), heights.size)
  places_seen(sights(heights.reversed(), fogs.reversed()).reversed()).reversed()
}

fn places_seen(along: [Sight]) -> List<Int> {
  claim result.size == along.count_of(:seen)

  List.filled_by(along.size, at => at).filter(at => along[at] == :seen)
}

fn is_marked(game: Game, street: Street) -> Bool {
  game.marks.roofs_on(street).all(mark => mark is :firm(_))
    and game.marks.fogs_on(street).all(mark => mark is :firm(_))
}
