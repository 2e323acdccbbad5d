// The view along a street, according to the player's marks. It never looks at the answer.
import ./game { Game }
import ./grid { Street }
import ./sight { sights }

pub type End = start | finish

pub table side_name(street: Street, end: End) -> Str {
  :boulevard(_) | :start  => "west"
  :boulevard(_) | :finish => "east"
  :avenue(_)    | :start  => "north"
  :avenue(_)    | :finish => "south"
}

// A count stays open until every height and depth on its street is marked.
pub type Verdict = open | met | missed

pub data Outlook {
  seen: List<Int>,  // Where the roofs that count stand along the street, nearest first.
  wanted: Int,
  verdict: Verdict,
}

pub fn look(game: Game, street: Street, end: End) -> Outlook {
  city = game.city()
  found = sights(facing(end, city.roofs_on(street)), facing(end, city.fogs_on(street)))
  var seen = List<Int>()
  for step, at in facing(end, List.filled_by(game.size(), at => at)) {
    if found[step] == :seen { seen.push(at) }
  }

  counts = game.puzzle.clues.counts(street)
  wanted = if end == :start { counts.from_start } else { counts.from_end }
  verdict: Verdict = if not is_marked(game, street) {
    :open
  } else if seen.size == wanted {
    :met
  } else {
    :missed
  }

  Outlook { seen, wanted, verdict }
}

fn facing<T: Copy>(end: End, items: [T]) -> List<T> {
  if end == :start { items.list() } else { items.reversed() }
}

fn is_marked(game: Game, street: Street) -> Bool {
  (game.marks.roofs_on(street) + game.marks.fogs_on(street)).all(mark => mark is :firm(_))
}
