// Reads a canvas from its pixels: its colors, and its text by its likeness to these shapes. So it
// sees just what a player would, and shares nothing with the code that draws.
import test_tabs { BoundingBox, BrowserTab, TestColor, css }

// A shape has ink at each # and none at each dot. At a +, it depends on the font.
data Alphabet {
  names: Text,
  widest: Size,  // In slices. This parts a character from one that touches it.
  shapes: Text,
}

const shape_width = 5
const shape_height = 7

const digits = Alphabet {
  names: "01234567?",
  widest: 11,
  shapes: """
    .###. +##+. +###+ +###+ ..+#. +###+ .+##+ ##### +###+
    ##.## ++#+. ++.## ++.## ..##. +#... +#.++ ...#+ ++.##
    #+.+# ..#+. ...## ...#+ .++#. ##++. ##++. ..+#. ...#+
    #+.+# ..#+. ..##. .+##+ +#.#. ++### ##+## .+#+. ..##.
    #+.+# ..#+. .##+. ...## #++#+ ...+# #+.+# .##.. .+#..
    ##.## ..#+. ##... ++.## ##### #+.+# ##.## .#+.. .....
    .###. +#### ##### +###+ ...#. +###+ .###+ .#+.. .+#..
    """,
}

const letters = Alphabet {
  names: "ABCDEFensw",
  widest: 15,
  shapes: """
    ..#+. ####+ .###+ ####. ##### ##### ..... ..... ..... .....
    .+##. #+.+# +#.+# #+.## #+... #+... ..... ..... ..... .....
    .#+#. #++#+ #+... #+..# #++++ #++++ +###+ ####+ ####+ #+#+#
    +#.#+ ####+ #+... #+..# ##### ##### #+.+# #+.+# ##+++ ++#++
    +###+ #+.+# #+... #+..# #+... #++++ ##### #+.+# .+### +#+#+
    ##+## #+.+# +#.+# #+.## #+... #+... #+.++ #+.+# ++.+# .#+#.
    #+..# ####+ .###+ ####. ##### #+... +###+ #+.+# ####+ .#.#.
    """,
}

// Points on a picture are in the units that it's drawn in.
pub type Picture { tab: BrowserTab, canvas: Text, on_screen: BoundingBox, frame_width: F64 }

pub fn Picture.of_board(tab: BrowserTab) -> Picture { Picture(tab, ".board canvas", 740.0) }
pub fn Picture.of_street(tab: BrowserTab) -> Picture { Picture(tab, ".street canvas", 520.0) }

pub fn Picture.new(tab: BrowserTab, selector: Str, frame_width: F64) -> Picture {
  canvas = css(selector)
  Picture { tab, canvas, on_screen: tab.bounding_box(canvas), frame_width }
}

fn Picture.scale(self) -> F64 { @on_screen.width / @frame_width }

// The point that's under the middle of a button.
pub fn Picture.under(self, target: Str) -> (F64, F64) {
  button = @tab.bounding_box(target)
  (
    (button.x + button.width / 2.0 - @on_screen.x) / @scale(),
    (button.y + button.height / 2.0 - @on_screen.y) / @scale(),
  )
}

pub fn Picture.pixel(self, x: F64, y: F64) -> TestColor {
  @tab.color_at(@canvas, x * @scale(), y * @scale())
}

// Which of the pictures' plain colors is at a point.
pub fn Picture.color(self, x: F64, y: F64) -> Text {
  color = @pixel(x, y)
  match (color.r, color.g, color.b) {
    (47, 156, 156) => "wall 1"
    (63, 127, 208) => "wall 2"
    (106, 102, 217) => "wall 3"
    (156, 92, 201) => "wall 4"
    (201, 90, 155) => "wall 5"
    (221, 125, 92) => "wall 6"
    (243, 245, 255) => "paper"
    (185, 198, 255) => "pencil"
    (111, 224, 174) => "right"
    (255, 107, 122) => "wrong"
    (196, 18, 47) => "crimson"
    (255, 243, 205) => "sun"
    (200..=255, 170..=215, 110..=135) => "lamp"
    (125..=230, 135..=230, 170..=250) => "fog"
    (0..=95, 0..=105, 0..=155) => "night"
    else => "{color.r} {color.g} {color.b}"
  }
}

// Where to look for a line of text: its middle, the size of its font, and how wide it may be.
pub data Line { x: F64, y: F64, size: F64, width: F64, is_struck: Bool = false }

// The digit that each word of a line begins with.
pub fn Picture.digits(self, line: Line) -> List<Text> {
  @initials(line).map(shape => digits.likeliest(shape))
}

// The letter that each word of a line begins with, which is enough to tell the names apart.
pub fn Picture.letters(self, line: Line) -> List<Text> {
  @initials(line).map(shape => letters.likeliest(shape))
}

// Thin slices of a character from left to right, each of which says where it has ink.
type Shape = List<List<Bool>>

const slices_per_em = 20.0
const slices_in_a_space = 5
const row_spacing_in_ems = 0.096
const least_contrast = 60

fn Picture.initials(self, line: Line) -> List<Shape> {
  (left, top, step) =
    (line.x - line.width / 2.0, line.y - 0.3 * line.size, line.size / slices_per_em)
  background = @brightness(left, top)
  var shapes = List<Shape>(), gap = slices_in_a_space, is_initial = false
  for across in 0..(line.width / step).to_int_clamped(0, 999) {
    slice = List.filled_by(shape_height, down => {
      // A strike covers the middle row, which is then read from just above it.
      lift = if line.is_struck and down == shape_height / 2 { 0.75 } else { 0.0 }
      y = top + (F64(down) - lift) * row_spacing_in_ems * line.size
      (@brightness(left + F64(across) * step, y) - background).abs() > least_contrast
    })

    if not slice.has(true) {
      gap += 1
      is_initial = false
      continue
    }

    if gap >= slices_in_a_space {
      shapes.push([])
      is_initial = true
    }

    gap = 0
    edit shape = shapes[shapes.size - 1]
    if is_initial { shape.push(slice) }
  }

  shapes
}

fn Picture.brightness(self, x: F64, y: F64) -> Int {
  color = @pixel(x, y)
  (color.r + color.g + color.b) * color.a / (3 * 255)
}

fn Alphabet.likeliest(self, take shape: Shape) -> Text {
  shape.truncate(@widest)
  rows = @shapes.lines()
  misfits = List.filled_by(@names.size, at => {
    var count = 0
    for across, slice in shape {
      column = at * (shape_width + 1) + (2 * across + 1) * shape_width / (2 * shape.size)
      for down, has_ink in slice {
        if rows[down][column] == (if has_ink { '.' } else { '#' }) { count += 1 }
      }
    }

    count
  })

  best = misfits.find_min_by(count => count) else panic("an alphabet has characters")
  if 5 * misfits[best] > shape.size * shape_height { sketch(shape) } else { "{Char(@names[best])}" }
}

// What's like no character is given row by row, so that a failed test shows it.
fn sketch(shape: Shape) -> Text {
  rows = List.filled_by(
    shape_height,
    down => shape.map(slice => if slice[down] { "#" } else { "." }).join(""),
  )
  rows.join(" ")
}
