// Deduction over a whole city. It studies one street at a time, as a person would, and never
// guesses.
import ./arranging { Options }
import ./grid { Chart, Spot, Street }
import ./rules { City, Clues, solves }
import ./survey { Survey }

// The values that each spot may still have.
pub type Knowledge = Chart<Options>

pub spec fn admits(known: Knowledge, city: City) -> Bool {
  known.size() == city.size() and every spot: Spot {
    if spot.is_in(city.size()) { known.at(spot).has(city.at(spot)) }
  }
}

// Works out all that it can. It passes over a street while more than `patience` orders fit there,
// which keeps to what a person could hold in their head.
pub fn deduce(clues: Clues, patience: Int) -> Knowledge {
  claim result.size() == clues.size

  // Deduction never rules out a solution.
  claim every city: City {
    if solves(city, clues) { admits(result, city) }
  }

  var known = given(clues)
  var waiting = grid.streets(clues.size)

  // The street with the fewest options is the quickest to study, and may shorten the others.
  while waiting.find_min_by(street => known.roofs_on(street).sum(options => options.size))
      is some(at) {
    // Every solution survives each step, so if one city is left, it's the only candidate.
    invariant every city: City {
      if solves(city, clues) { admits(known, city) }
    }

    studied = waiting.remove(at)
    next = study(known, clues, studied, patience)
    for street in changed_streets(known, next) {
      if not waiting.has(street) { waiting.push(street) }
    }

    known = next
  }

  known
}

fn changed_streets(before: Knowledge, after: Knowledge) -> List<Street> {
  if before == after { return [] }
  grid.streets(before.size()).filter(street => {
    before.roofs_on(street) != after.roofs_on(street)
      or before.fogs_on(street) != after.fogs_on(street)
  })
}

// What the signs say, before any deduction.
fn given(clues: Clues) -> Knowledge {
  claim result.size() == clues.size
  claim every city: City {
    if solves(city, clues) { admits(result, city) }
  }

  Chart.filled_by(clues.size, spot => given_at(clues, spot))
}

fn given_at(clues: Clues, spot: Spot) -> Options {
  if clues.sign_at(spot) is some(height) { [height] } else { spot.values(clues.size) }
}

fn study(known: Knowledge, clues: Clues, street: Street, patience: Int) -> Knowledge {
  require known.size() == clues.size and street.is_in(clues.size)
  claim result.size() == clues.size
  claim every city: City {
    if solves(city, clues) and admits(known, city) { admits(result, city) }
  }

  before = survey_of(known, clues, street)
  orders = before.orders()
  if orders.size > patience { return known }
  after = before.narrowed(orders)
  Chart.filled_by(clues.size, spot => options_in(after, street, spot) else known.at(spot))
}

pub fn survey_of(known: Knowledge, clues: Clues, street: Street) -> Survey {
  require known.size() == clues.size and street.is_in(clues.size)
  claim result.heights.size == clues.size
  claim every city: City {
    if solves(city, clues) and admits(known, city) {
      result.allows(city.roofs_on(street), city.fogs_on(street))
    }
  }

  Survey {
    heights: known.roofs_on(street),
    fogs: known.fogs_on(street),
    is_one_bank: street is :boulevard(_),
    counts: clues.counts(street),
  }
}

// What a street's survey says of a spot, or none if the spot isn't on that street.
pub fn options_in(found: Survey, street: Street, spot: Spot) -> Options? {
  at = try street.place_of(spot)
  if spot is :roof(_, _) { found.heights[at] } else { found.fogs[at] }
}
