// Reads the street view back, and compares it with views that were worked out by hand.
import test_tabs { wait }
import ../player { open_marked, open_solved_but }
import ../reader { Line, Picture }
import ../rules/levels { Level, PuzzleId }

with test_tabs

// From one end: the heights of the roofs that count, the fog that the nearest of them stands in,
// the edge number, and the verdict's color.
data Expected { roofs: List<Int>, fog: Int, wanted: Int, color: Text }

// Marks along a street of a level's first puzzle. A height of 0 stands for a 3 and a 5 in pencil.
data Sample {
  level: Level,
  street: Street,
  heights: List<Int>,
  depths: List<Int>,
  ends: List<Expected>,
}

const samples: List<Sample> = [
  Sample {
    level: :haze,
    street: :boulevard(1),
    heights: [1, 2, 4, 3],
    depths: [0, 0, 0, 0],
    ends: [
      Expected { roofs: [1, 2, 4], fog: 0, wanted: 1, color: "wrong" },
      Expected { roofs: [3, 4], fog: 0, wanted: 3, color: "wrong" },
    ],
  },
  Sample {
    level: :mist,
    street: :avenue(1),
    heights: [1, 3, 5, 2, 4],
    depths: [0, 3, 1, 2, 2],
    ends: [
      Expected { roofs: [1, 5], fog: 0, wanted: 1, color: "wrong" },
      Expected { roofs: [4, 5], fog: 2, wanted: 2, color: "right" },
    ],
  },
  Sample {
    level: :soup,
    street: :boulevard(4),
    heights: [1, 3, 4, 0, 6, 2],
    depths: [1, 1, 1, 1, 1, 1],
    ends: [
      Expected { roofs: [3, 4, 6], fog: 1, wanted: 1, color: "paper" },
      Expected { roofs: [2, 6], fog: 1, wanted: 4, color: "paper" },
    ],
  },
  Sample {
    level: :soup,
    street: :avenue(0),
    heights: [3, 1, 2, 4, 6, 5],
    depths: [4, 0, 1, 2, 1, 3],
    ends: [
      Expected { roofs: [4, 6], fog: 2, wanted: 1, color: "wrong" },
      Expected { roofs: [5, 6], fog: 3, wanted: 2, color: "right" },
    ],
  },
]

fn open_street(sample: Sample) -> Picture {
  (tab, _) = open_marked(PuzzleId { level: sample.level, number: 1 }, spot => {
    height = match (spot, sample.street) {
      (:fog(row), _) => return :firm(sample.depths[row])
      (:roof(row, column), :boulevard(own)) if row == own => sample.heights[column]
      (:roof(row, column), :avenue(own)) if column == own => sample.heights[row]
      else => return :blank
    }

    if height == 0 { :pencil([3, 5]) } else { :firm(height) }
  })

  tab.click("{sample.street.title()} from the {side_name(sample.street, :start)}")
  wait(400ms)
  Picture.of_street(tab)
}

fn Sample.lot_width(self) -> F64 { 352.0 / F64(@heights.size) }
fn Sample.lot_middle(self, at: Int) -> F64 { 84.0 + (F64(at) + 0.5) * @lot_width() }
fn Sample.y_at(self, storeys_up: F64) -> F64 { 254.0 - storeys_up * 196.0 / F64(@heights.size) }
fn Sample.all_heights(self) -> List<Int> { List.filled_by(@heights.size, at => at + 1) }

test "each end says how many roofs are seen and then how many are wanted, with a beam for each" {
  set_time_limit(240s)
  sample = samples[each(0..samples.size)]
  picture = open_street(sample)
  sides = if sample.street is :avenue(_) { ["n", "s"] } else { ["w", "e"] }
  for end, expected in sample.ends {
    (x, beams_x) = [(39.0, 86.0), (481.0, 434.0)][end]
    words = picture.digits(Line { x, y: 270.0, size: 19.0, width: 64.0 })
    expect words.size == 3
      and (words[0], words[2]) == ("{expected.roofs.size}", "{expected.wanted}")
    expect List.filled_by(20, at => picture.color(x - 10.0 + F64(at), 272.0)).has(expected.color)
    expect picture.letters(Line { x, y: 291.0, size: 12.5, width: 74.0 })[1] == sides[end]
    beams = sample.all_heights()
      .filter(it => picture.color(beams_x, sample.y_at(F64(it) - 0.3)) == "lamp")
    expect beams == expected.roofs
  }
}

test "each end's window has the roofs that count, one above another, in the nearest one's fog" {
  set_time_limit(240s)
  sample = samples[each(0..samples.size)]
  picture = open_street(sample)
  for end, expected in sample.ends {
    middle = [39.0, 481.0][end]
    for storey in sample.all_heights() {
      y = sample.y_at(F64(storey) - 0.17)
      if storey <= expected.fog {
        expect picture.color(middle + 35.0, y) != "night"
      } else {
        nearest = expected.roofs.first_where(it => it >= storey) else panic("the tallest is seen")
        expect picture.color(middle + 35.0, y) == "night"
        expect picture.color(middle, y) == "wall {nearest}"
      }
    }
  }
}

test "the sun comes up when the puzzle is won, and goes when it no longer is" {
  set_time_limit(240s)
  tab = open_solved_but([:fog(0)])
  tab.set_reduced_motion(each(false, true))
  tab.click("Fog on Alder")
  picture = Picture.of_street(tab)
  for (key, is_won) in [("2", false), ("1", true), ("ctrl+z", false)] {
    tab.press(key)
    wait(3s)
    expect (picture.color(388.0, 28.0) == "sun") == is_won
  }
}

test "each lot has its marked height and its cross street written under it" {
  set_time_limit(240s)
  sample = samples[each(0..samples.size)]
  picture = open_street(sample)
  for at, height in sample.heights {
    x = sample.lot_middle(at)
    expect picture.digits(Line { x, y: 270.0, size: 19.0, width: 18.0 })
      == [if height == 0 { "?" } else { "{height}" }]
    if sample.street is :avenue(_) {
      expect picture.letters(Line { x, y: 291.0, size: 12.5, width: sample.lot_width() })
        == [["A", "B", "C", "D", "E", "F"][at]]
    } else {
      expect picture.digits(Line { x, y: 291.0, size: 12.5, width: 30.0 }) == ["{at + 1}"]
    }
  }
}

test "each lot has its building, its fog, and a sketch of each pencil mark that isn't used" {
  set_time_limit(240s)
  sample = samples[each(0..samples.size)]
  picture = open_street(sample)
  for at, height in sample.heights {
    (middle, depth) = (sample.lot_middle(at), sample.depths[at])
    (wall, air) = (middle - 0.3 * sample.lot_width() + 1.0, middle + 0.45 * sample.lot_width())
    if height > depth {
      expect picture.color(middle - 0.15 * sample.lot_width(), sample.y_at(F64(height) - 0.17))
        == "wall {height}"
    }

    expect not picture.color(wall, sample.y_at(F64(height) + 0.4)).starts_with("wall")
    expect depth == 0 or picture.color(air, sample.y_at(F64(depth) - 0.1)) == "fog"
    expect picture.color(air, sample.y_at(F64(depth) + 0.9)) == "night"
    sketched = sample.all_heights()
      .filter(it => picture.color(middle, sample.y_at(F64(it)) + 1.0) == "pencil")
    expect if height == 0 { sketched == [5] } else { sketched.is_empty() }
  }
}
