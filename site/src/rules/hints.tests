import random
import ./levels { Level, PuzzleId }
import ./plain { notes_of, stands_on, values_at }
import ./samples { first_game, partly_played }

// A player may act on a hint's words alone. So what follows works out what each hint has to say,
// from the plain deduction and with its own names for the streets.
const boulevards: List<Text> = ["Alder", "Birch", "Cedar", "Dogwood", "Elm", "Fir"]
const avenues: List<Text> = ["1st", "2nd", "3rd", "4th", "5th", "6th"]

fn spot_name(spot: Spot) -> Text {
  match spot {
    :roof(row, column) => "{boulevards[row]} & {avenues[column]}"
    :fog(row) => "the fog on {boulevards[row]}"
  }
}

fn street_name(street: Street) -> Text {
  match street {
    :boulevard(row) => "{boulevards[row]} Boulevard"
    :avenue(column) => "{avenues[column]} Avenue"
  }
}

fn expect_true_words(game: Game, hint: Hint) {
  (spot, mark) = hint.marks[0]
  (name, right, own) = (spot_name(spot), game.puzzle.answer.at(spot), game.marks.at(spot))
  if hint.words.starts_with("With your marks") { return expect_true_study(game, hint) }
  expect hint.marks.size == 1 and hint.orders.is_empty()
  expect stands_on(spot, hint.street) or hint.street == :boulevard(spot.row())
  if mark == :blank {
    expect not own.has(right)
    expect hint.words == match own {
      :firm(wrong) => "Look again: {name} isn't {wrong}."
      else => "Your pencil marks for {name} leave out the right number."
    }
  } else if hint.words.starts_with("Only") {
    expect values_at(notes_of(game), spot) == [right] and mark == :firm(right)
    expect hint.words
      == "Only {right} is left for {name}. " + match own {
        :blank => "Its row and column have every other height."
        else => "Your marks rule out everything else."
      }
  } else {
    notes = notes_of(game)
    places =
      notes.keys().filter(it => stands_on(it, hint.street) and values_at(notes, it).has(right))
    expect places == [spot] and mark == :firm(right)
    expect hint.words
      == "{street_name(hint.street)} needs a {right}, and your marks leave only {name} for it."
  }
}

// A hint from a street's counts lists just the orders that fit, and marks just what they decide.
fn expect_true_study(game: Game, hint: Hint) {
  (street, notes) = (hint.street, notes_of(game))
  found = plain.whole_study(notes, game.puzzle.clues, street)
  changed = notes.keys().filter(spot => values_at(found.left, spot) != values_at(notes, spot))
  expect hint.marks == changed.map(spot => match values_at(found.left, spot) {
    [value] => (spot, Mark.firm(value))
    values => (spot, Mark.pencil(values))
  })

  is_built = notes.all((spot, _) => not stands_on(spot, street) or game.marks.at(spot) is :firm(_))
  expect if is_built { hint.orders.is_empty() } else { hint.orders == found.orders }

  depths = changed.filter(spot => spot is :fog(_)).map(bank => {
    values = wording.listed(values_at(found.left, bank), "or")
    if street is :avenue(_) { "{values} on {boulevards[bank.row()]}" } else { values }
  })

  opening = "With your marks, the counts on {street_name(street)}"
  fog = "{opening} need a fog depth of {depths.join("; ")}."
  count = if found.orders.size == 1 { "one order" } else { "{found.orders.size} orders" }
  orders = "leave {count}, from the {if street is :avenue(_) { "north" } else { "west" }}:"
  expect hint.words == match (is_built, depths.is_empty()) {
    (true, _) => fog
    (false, true) => "{opening} {orders}"
    (false, false) => "{fog} They {orders}"
  }
}

// Takes hints until there are none, and expects each to be true, new and short enough to follow.
fn follow_hints(take game: Game, patience: Int) {
  while next_hint(game) is some(hint) {
    expect_true_words(game, hint)
    expect hint.orders.size <= patience
    expect hint.orders.is_empty() or hint.orders.has(game.puzzle.answer.roofs_on(hint.street))
    for (spot, mark) in hint.marks {
      expect mark == :blank or mark.has(game.puzzle.answer.at(spot))
      expect mark != game.marks.at(spot)
      game.mark(spot, mark)
    }
  }

  expect game.is_won()
}

test "hints alone solve a puzzle of any level" {
  set_time_limit(120s)
  level = each(Level.haze, Level.mist, Level.murk, Level.soup)
  follow_hints(Game(PuzzleId { level, number: each(1..=6) }.puzzle()), level.patience)
}

test "with a sign down, hints finish a blank or a partly played game, within 12 orders" {
  set_time_limit(120s)
  id = PuzzleId { level: each(Level.haze, Level.mist), number: each(1, 2, 12, 13) }
  ordinary = id.puzzle()
  var rng = random.new(id.number)
  harder =
    ordinary.clues.signs.filter_map(it => id.with_sign_down(it.spot())?.puzzle_from(ordinary))
  expect not harder.is_empty()
  for puzzle in harder {
    follow_hints(Game(puzzle), 12)
    for _ in 0..3 { follow_hints(partly_played(Game(puzzle), edit rng), 12) }
  }
}

test "hints lead to the answer from any marks" (moves: List<(u8, u8, Bool)>) {
  var game = first_game()
  for (place, number, is_pencil) in moves {
    (spot, value) = (grid.spots(4)[place % 20], Int(number % 5))
    game.mark(spot, if is_pencil { game.marks.at(spot).with_pencil(value) } else { :firm(value) })
  }

  follow_hints(game, Level.haze.patience)
}

test "hints finish a game that's partly played, at any level" {
  set_time_limit(120s)
  level = each(Level.haze, Level.mist, Level.murk, Level.soup)
  number = each(7..=9)
  blank = Game(PuzzleId { level, number }.puzzle())
  var rng = random.new(number)
  for _ in 0..8 { follow_hints(partly_played(blank, edit rng), level.patience) }
}

test "a mistake comes before any deduction" {
  var game = first_game()
  game.mark(:fog(2), :pencil([0, 1]))
  expect next_hint(game)?.words
    == "Your pencil marks for the fog on Cedar leave out the right number."
}

test "a height that's the last one left is found without the counts" {
  var game = first_game()
  game.mark(:roof(0, 0), :firm(1))
  expect next_hint(game)?.words
    == "Only 4 is left for Birch & 1st. Its row and column have every other height."
}

test "so is the last place for a height" {
  var game = first_game()
  game.mark(:roof(0, 2), :firm(2))
  expect next_hint(game)?.words
    == "Dogwood Boulevard needs a 2, and your marks leave only Dogwood & 4th for it."
}

test "once a street's heights are all marked, its hint is only about the fog" {
  var game = first_game()
  for spot in grid.spots(4) { game.mark(spot, :firm(game.puzzle.answer.at(spot))) }
  game.mark(:fog(2), :blank)
  hint = next_hint(game) else panic("the fog on Cedar is still to find")
  expect hint.words == "With your marks, the counts on Cedar Boulevard need a fog depth of 3."
  expect hint.orders.is_empty() and hint.marks == [(:fog(2), :firm(3))]
}

test "the right order, crossed out, comes after a wrong mark and before any deduction" {
  street = grid.streets(4)[each(0..8)]
  var game = first_game()
  right = Crossing { street, order: game.puzzle.answer.roofs_on(street) }
  game.set_crossed(right, true)
  hint = next_hint(game) else panic("the puzzle isn't solved")
  expect hint.restored == right and hint.street == street
  expect hint.words == "Look again: {street_name(street)}'s right order is crossed out."
  game.mark(:fog(3), :firm(0))
  expect next_hint(game)?.words == "Look again: the fog on Dogwood isn't 0."
  for spot in grid.spots(4) { game.mark(spot, :firm(game.puzzle.answer.at(spot))) }
  expect next_hint(game) is none
}

test "other hints ignore crossings" {
  var clean = first_game(), crossed = first_game()
  for street in grid.streets(4) {
    for order in plain.whole_study(notes_of(clean), clean.puzzle.clues, street).orders {
      crossed.set_crossed(Crossing { street, order }, order != clean.puzzle.answer.roofs_on(street))
    }
  }

  while next_hint(clean) is some(hint) {
    expect next_hint(crossed) == hint
    for (spot, mark) in hint.marks {
      clean.mark(spot, mark)
      crossed.mark(spot, mark)
    }
  }
}
