// The view along a street, according to the player's marks. It never looks at the answer.
import ./game { Game }
import ./grid { Street }
import ./sight { Sight, sights }

pub type End = start | finish

pub table side_name(street: Street, end: End) -> Str {
  :boulevard(_) | :start  => "west"
  :boulevard(_) | :finish => "east"
  :avenue(_)    | :start  => "north"
  :avenue(_)    | :finish => "south"
}

// A count stays open until every height and depth on its street is marked.
pub type Verdict = open | met | missed

pub data Outlook {
  sights: List<Sight>,  // These are in the street's own order, from whichever end it's seen.
  seen: List<Int>,      // The heights of the roofs that count, nearest first.
  wanted: Int,
  verdict: Verdict,
}

pub fn look(game: Game, street: Street, end: End) -> Outlook {
  city = game.city()
  heights = facing(end, city.roofs_on(street))
  found = sights(heights, facing(end, city.fogs_on(street)))
  var seen = List<Int>()
  for at, height in heights {
    if found[at] == :seen { seen.push(height) }
  }

  counts = game.puzzle.clues.counts(street)
  wanted = if end == :start { counts.from_start } else { counts.from_end }
  verdict: Verdict = if not is_marked(game, street) {
    :open
  } else if seen.size == wanted {
    :met
  } else {
    :missed
  }

  Outlook { sights: facing(end, found), seen, wanted, verdict }
}

fn facing<T: Copy>(end: End, items: [T]) -> List<T> {
  if end == :start { items.list() } else { items.reversed() }
}

fn is_marked(game: Game, street: Street) -> Bool {
  (game.marks.roofs_on(street) + game.marks.fogs_on(street)).all(mark => mark is :firm(_))
}
