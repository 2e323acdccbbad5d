// Slow, plain versions of what README.md describes, for tests to compare with. They use the rules'
// types, but none of the functions of the rules or the solver.
import ./game { Game }
import ./grid { Spot, Street }
import ./rules { Clues, Counts }

// Each lot has a height and a depth of fog.
fn count_of(lots: [(Int, Int)]) -> Int {
  var count = 0
  for at, (height, fog) in lots {
    if height > fog and lots[..at].all(nearer => height > nearer.0) { count += 1 }
  }

  count
}

pub fn counts_of(lots: [(Int, Int)]) -> Counts {
  Counts { from_start: count_of(lots), from_end: count_of(lots.reversed()) }
}

// Every way to fill one boulevard of four, as a height and a depth for each building.
fn boulevards_with(counts: Counts) -> List<List<(Int, Int)>> {
  var found = List<List<(Int, Int)>>()
  for code in 0..1024 {
    heights = List.filled_by(4, at => code / 4.pow(at) % 4 + 1)
    lots = heights.map(height => (height, code / 256))
    if heights.sorted() == [1, 2, 3, 4] and counts_of(lots) == counts { found.push(lots) }
  }

  found
}

// Searches every city of four.
pub fn solutions(clues: Clues) -> List<List<List<(Int, Int)>>> {
  var cities: List<List<List<(Int, Int)>>> = [[]]
  for counts in clues.boulevards {
    rows = boulevards_with(counts)
    cities = cities.flat_map(city => rows.map(row => city + [row]))
  }

  for column, counts in clues.avenues {
    cities.retain(city => {
      lots = city.map(row => row[column])
      lots.map(lot => lot.0).sorted() == [1, 2, 3, 4] and counts_of(lots) == counts
    })
  }

  cities.filter(city => clues.signs.all(sign => city[sign.row][sign.column].0 == sign.height))
}

// The values that each spot may still have, lowest first.
pub type Notes = Map<Spot, List<Int>>

// The orders that fit a street, and the notes that are left once it's known to stand in one.
pub data Study { orders: List<List<Int>>, left: Notes }

// Goes round the streets until none that has at most `limit` orders tells it anything new.
pub fn deduce(clues: Clues, limit: Int) -> Notes {
  var notes = first_notes(clues)
  loop {
    before = copy notes
    for line in 0..clues.size {
      for street in [Street.boulevard(line), Street.avenue(line)] {
        if study(notes, clues, street, limit) is some(found) { notes = found.left }
      }
    }

    if notes == before { return notes }
  }
}

pub fn first_notes(clues: Clues) -> Notes {
  var notes: Notes = Map()
  for row in 0..clues.size {
    for column in 0..clues.size {
      notes[:roof(row, column)] = List.filled_by(clues.size, at => at + 1)
    }

    notes[:fog(row)] = List.filled_by(clues.size, at => at)
  }

  for sign in clues.signs { notes[:roof(sign.row, sign.column)] = [sign.height] }
  notes
}

pub fn stands_on(spot: Spot, street: Street) -> Bool {
  spot is :roof(row, column) and (street == :boulevard(row) or street == :avenue(column))
}

// What the player's marks allow, once each firm height is struck from its row and its column.
pub fn notes_of(game: Game) -> Notes {
  blank = first_notes(game.puzzle.clues)
  Map.of(blank.keys(), spot => {
    own: List<Int> = match game.marks.at(spot) {
      :firm(value) => return (spot, List.filled(1, value))
      :pencil(values) => values
      :blank => values_at(blank, spot)
    }

    :roof(row, column) = spot else return (spot, own)
    rivals =
      blank.keys().filter(it => stands_on(it, :boulevard(row)) or stands_on(it, :avenue(column)))
    (spot, own.filter(height => rivals.all(rival => game.marks.at(rival) != :firm(height))))
  })
}

pub fn values_at(notes: Notes, spot: Spot) -> List<Int> {
  notes.get(spot) else panic("the spot is outside the city")
}

// Tries every order of a street under every fog. Gives up if more than `limit` orders fit.
pub fn study(notes: Notes, clues: Clues, street: Street, limit: Int) -> Study? {
  (corners, wanted) = match street {
    :boulevard(row) => (List.filled_by(clues.size, at => (row, at)), clues.boulevards[row])
    :avenue(column) => (List.filled_by(clues.size, at => (at, column)), clues.avenues[column])
  }

  roofs = corners.map(((row, column)) => Spot.roof(row, column))
  banks = corners.map(((row, _)) => Spot.fog(row))
  depths = banks.map(bank => values_at(notes, bank))
  var orders = List<List<Int>>(), allowed = Set<(Spot, Int)>()
  for order in orders_from(roofs.map(roof => values_at(notes, roof))) {
    for fog in fogs_over(street, order, depths) {
      if counts_of(List.filled_by(order.size, at => (order[at], fog[at][0]))) != wanted { continue }
      if not orders.has(order) { orders.push(order) }
      for at, height in order {
        _ = allowed.add((roofs[at], height))
        for depth in fog[at] { _ = allowed.add((banks[at], depth)) }
      }
    }

    if orders.size > limit { return none }
  }

  var left = copy notes
  for spot in roofs + banks {
    left[spot] = values_at(notes, spot).filter(value => allowed.has((spot, value)))
  }

  Study { orders, left }
}

pub fn whole_study(notes: Notes, clues: Clues, street: Street) -> Study {
  study(notes, clues, street, 720) else panic("no street has more orders")
}

// What's left of a player's marks, supposing that a street stands in this order.
pub fn supposing(game: Game, street: Street, order: [Int]) -> Notes {
  var notes = notes_of(game)
  for at, lot in notes.keys().filter(spot => stands_on(spot, street)) { notes[lot] = [order[at]] }
  whole_study(notes, game.puzzle.clues, street).left
}

fn orders_from(heights: [List<Int>]) -> List<List<Int>> {
  var orders: List<List<Int>> = [[]]
  for choices in heights {
    orders =
      orders.flat_map(order => choices.filter(it => not order.has(it)).map(it => order + [it]))
  }

  orders
}

// Each way that the fog could lie, as some depths for each building. An avenue of six has too many
// to try one by one, so the depths that hide a building go together, as do those that don't.
fn fogs_over(street: Street, order: [Int], depths: [List<Int>]) -> List<List<List<Int>>> {
  if street is :boulevard(_) {
    return depths[0].map(depth => List<List<Int>>.filled(order.size, [depth]))
  }

  var fogs: List<List<List<Int>>> = [[]]
  for at, height in order {
    kinds = [
      depths[at].filter(depth => depth < height),
      depths[at].filter(depth => depth >= height),
    ]
    fogs = fogs.flat_map(fog => kinds.filter(kind => not kind.is_empty()).map(kind => fog + [kind]))
  }

  fogs
}
