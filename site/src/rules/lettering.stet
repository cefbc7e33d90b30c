// Draws a label's number, as braille dots and as raised numerals. No font is involved, so a label
// is the same size on every printer. Lengths are in tenths of a millimeter.
import json { Json }
import ./braille { Sign }

pub table Lettering | label: Str             | has_braille: Bool | has_numerals: Bool {
  both              | "Braille and numerals" | true              | true
  braille           | "Braille only"         | true              | false
  numerals          | "Numerals only"        | false             | true
}

pub Lettering is Json

// Black ink along an SVG path, with round ends.
pub data Stroke { path: Text, width: Int }

// A line that's so short that its round ends make a dot. One with no length prints as an oval.
pub const dab = "h0.1"

// These are the measures of standard braille.
const dot_width = 14
const dot_pitch = 25
pub const sign_pitch = 60
pub const sign_height = 2 * dot_pitch + dot_width

const numeral_width = 50
const numeral_height = 90
const numeral_pitch = 62
const numeral_weight = 10

// The space between the numerals and the braille.
const parting = 40

// Each fits in a box of `numeral_width` by `numeral_height`, with the width of its line.
const numeral_paths: List<Str> = [
  "M 25 5 C 40 5 45 20 45 45 C 45 70 40 85 25 85 C 10 85 5 70 5 45 C 5 20 10 5 25 5",
  "M 10 22 L 30 5 L 30 85",
  "M 6 22 Q 8 5 25 5 Q 44 5 44 24 Q 44 36 32 50 L 5 85 L 45 85",
  "M 7 5 L 42 5 L 21 36 Q 45 36 45 60 Q 45 85 23 85 Q 10 85 5 74",
  "M 36 85 L 36 5 L 5 62 L 45 62",
  "M 42 5 L 11 5 L 8 40 Q 14 35 23 35 Q 45 35 45 60 Q 45 85 23 85 Q 10 85 5 75",
  "M 36 5 Q 5 15 5 60 Q 5 85 25 85 Q 45 85 45 62 Q 45 39 26 39 Q 10 39 5 56",
  "M 5 5 L 45 5 L 17 85",
  "M 25 41 Q 8 39 8 23 Q 8 5 25 5 Q 42 5 42 23 Q 42 39 25 41 Q 5 44 5 63 Q 5 85 25 85 Q 45 85 45 63 Q 45 44 25 41",
  "M 14 85 Q 45 75 45 30 Q 45 5 25 5 Q 5 5 5 28 Q 5 51 24 51 Q 40 51 45 34",
]

pub fn Lettering.width(self, number: Int) -> Int {
  if not @has_braille { return numerals_width(number) }
  @braille_start(number) + (braille.number(number).size - 1) * sign_pitch + dot_pitch + dot_width
}

pub fn Lettering.height(self) -> Int {
  if @has_numerals { numeral_height } else { sign_height }
}

// Draws a number in the box that `width` and `height` give, from its top left corner.
pub fn Lettering.draw(self, number: Int, left: Int, top: Int) -> List<Stroke> {
  var strokes = List<Stroke>()
  if @has_numerals { strokes.push(draw_numerals(number, left, top)) }
  if @has_braille {
    braille_top = top + (@height() - sign_height) / 2
    strokes.push(draw_braille(braille.number(number), left + @braille_start(number), braille_top))
  }

  strokes
}

pub fn draw_braille(signs: [Sign], left: Int, top: Int) -> Stroke {
  var dots = List<Text>()
  for position, sign in signs {
    for dot in 0..6 {
      if (sign >> dot) & 1 == 0 { continue }
      x = left + dot_width / 2 + position * sign_pitch + dot / 3 * dot_pitch
      y = top + dot_width / 2 + dot % 3 * dot_pitch
      dots.push("M {x} {y} {dab}")
    }
  }

  Stroke { path: dots.join(" "), width: dot_width }
}

fn Lettering.braille_start(self, number: Int) -> Int {
  if @has_numerals { numerals_width(number) + parting } else { 0 }
}

fn numerals_width(number: Int) -> Int { ("{number}".size - 1) * numeral_pitch + numeral_width }

fn draw_numerals(number: Int, left: Int, top: Int) -> Stroke {
  var paths = List<Text>()
  digits = "{number}"
  for position, digit in digits.bytes {
    paths.push(moved(numeral_paths[digit - '0'], left + position * numeral_pitch, top))
  }

  Stroke { path: paths.join(" "), width: numeral_weight }
}

// Moves a path whose numbers are all pairs of x and y.
fn moved(path: Str, right: Int, down: Int) -> Text {
  var words = List<Text>(), is_x = true
  for word in path.words() {
    if word.to_int() is some(length) {
      words.push("{length + if is_x { right } else { down }}")
      is_x = not is_x
    } else {
      words.push(word)
    }
  }

  words.join(" ")
}
