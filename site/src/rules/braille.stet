// Uncontracted Unified English Braille, without capital signs, for labels and the key.
import text_search

// One braille cell. Bit 0 is dot 1, and bit 5 is dot 6, as in Unicode.
pub type Sign = Int where 0 <= it < 64

const letters = signs("⠁⠃⠉⠙⠑⠋⠛⠓⠊⠚⠅⠇⠍⠝⠕⠏⠟⠗⠎⠞⠥⠧⠺⠭⠽⠵")
const digits = signs("⠚⠁⠃⠉⠙⠑⠋⠛⠓⠊")
const number_sign = signs("⠼")[0]

// After a number, this says that a letter from a to j isn't another digit.
const letter_sign = signs("⠰")[0]

table punctuation(char: Char) -> Str? {
  ' '         => "\u{2800}"
  ','         => "⠂"
  '.'         => "⠲"
  '\'' or '’' => "⠄"
  '-'         => "⠤"
  '!'         => "⠖"
  '?'         => "⠦"
  ':'         => "⠒"
  ';'         => "⠆"
  '&'         => "⠈⠯"
  '/'         => "⠸⠌"
  '('         => "⠐⠣"
  ')'         => "⠐⠜"
  else        => none
}

fn signs(unicode: Str) -> List<Sign> {
  var found = List<Sign>()
  for char in unicode.chars { found.push(Int(char) - 0x2800) }
  found
}

pub fn number(value: Int) -> List<Sign> { spell("{value}") else panic("digits can be spelled") }

// Returns none if the text has a character that isn't known here, since wrong braille is worse than
// none.
pub fn spell(text: Str) -> List<Sign>? {
  var spelled = List<Sign>(), is_in_number = false
  folded = text_search.fold(text)
  for char in folded.chars {
    if char.to_digit(10) is some(digit) {
      if not is_in_number { spelled.push(number_sign) }
      spelled.push(digits[digit])
    } else if char is 'a'..='z' {
      if is_in_number and char <= 'j' { spelled.push(letter_sign) }
      spelled.push(letters[Int(char) - Int('a')])
    } else {
      spelled.append(signs(try punctuation(char)))
    }

    is_in_number = char.is_digit() or (is_in_number and char is '.' | ',')
  }

  spelled
}

expect number(7) == signs("⠼⠛")
expect number(10) == signs("⠼⠁⠚")
expect spell("Mount Fuji") == signs("⠍⠕⠥⠝⠞\u{2800}⠋⠥⠚⠊")
expect spell("Café’s") == signs("⠉⠁⠋⠑⠄⠎")
expect spell("3b 2nd 1.5") == signs("⠼⠉⠰⠃\u{2800}⠼⠃⠝⠙\u{2800}⠼⠁⠲⠑")
expect spell("富士") is none
