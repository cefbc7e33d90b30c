// Lays out the raised key, on pages that are the same size as the master. Lengths are in tenths of
// a millimeter.
import text_search
import unicode
import ../rules/braille { Sign }
import ../rules/grid
import ../rules/lettering { Lettering, sign_pitch }
import ../rules/master { Master }
import ../rules/picture { Picture }
import ../rules/textures { Texture }
import ./drawing { Area, Drawing, Print }
import ./patterns

const braille_pitch = 100
const print_pitch = 70
const swatch_width = 280
const swatch_height = 180

// The least room between two rows, and between a swatch and its name, however narrow the gap is.
const least_row_gap = 60
const least_name_gap = 70

// A letter of print is at most this wide, in the fixed-width font that the key uses. A Chinese
// character or an emoji takes the room of two.
const letter_width = 30

// A name in print, and in braille if that's wanted and it can be spelled.
type Lines { braille: List<List<Sign>>, print: List<Text> }

fn Lines.height(self) -> Int { @braille.size * braille_pitch + @print.size * print_pitch }

pub fn lay_out(picture: Picture, made: Master) -> List<Drawing> {
  // Over all the pages there's one swatch for each label, in order, with its region's texture.
  claim are_swatches_for(result.flat_map(page => page.areas), made.sheet.labels.size, made)

  (inner, style) = (drawing.extent(picture.paint), picture.readers.lettering)
  gap = picture.readers.gap * grid.cell_length
  row_gap = max(gap, least_row_gap)
  swatch_left = Lettering.both.width(grid.max_regions) + gap
  name_left = swatch_left + swatch_width + max(gap, least_name_gap)
  blank = Drawing { bounds: drawing.page_for(picture.paint) }
  heading = set_lines("Key: {picture.caption.heading()}", inner.right, style)
  var pages = List<Drawing>(), page = blank, top = heading.height() + row_gap
  write(edit page, heading, 0, 0)
  for at, entry in made.sheet.key() {
    invariant are_swatches_for(pages.flat_map(it => it.areas) + page.areas, at, made)

    name = set_lines(picture.title_of(entry.region), inner.right - name_left, style)
    height = max(name.height(), swatch_height)
    if top + height > inner.bottom {
      pages.push(replace(edit page, blank))
      top = 0
    }

    page.strokes.append(style.draw(entry.number, 0, top))
    page.areas.push(swatch(entry.region, made.texture(entry.region), swatch_left, top))
    write(edit page, name, name_left, top + (style.height() - lettering.sign_height) / 2)
    top += height + row_gap
  }

  pages + [page]
}

// These are the swatches of the first `count` labels.
spec fn are_swatches_for(swatches: [Area], count: Int, made: Master) -> Bool {
  swatches.size == count and every i in 0..count {
    region = made.sheet.labels[i].region
    swatches[i].id == region and swatches[i].texture == made.texture(region)
  }
}

fn set_lines(text: Str, width: Int, style: Lettering) -> Lines {
  var widest = letter_width
  for char in text.chars {
    widest = max(widest, unicode.char_width(char) * letter_width)
  }

  Lines {
    braille: if style.has_braille { braille_lines(text, width) } else { [] },
    print: wrapped(text, line => line.char_count() * widest <= width),
  }
}

// Each line is spelled by itself, since a digit with no number sign before it reads as a letter.
fn braille_lines(text: Str, width: Int) -> List<List<Sign>> {
  if braille.spell(text) is none { return [] }
  wrapped(text_search.fold(text), line => signs_of(line).size * sign_pitch <= width)
    .map(line => signs_of(line))
}

fn signs_of(part: Str) -> List<Sign> {
  braille.spell(part) else panic("the whole name can be spelled")
}

// Breaks lines at a space where it can, and otherwise within a word.
fn wrapped(text: Str, fits: fn(Str) -> Bool) -> List<Text> {
  var lines = List<Text>(), line = ""
  for char in text.chars {
    line.push_char(char)
    while line.char_count() > 1 and not fits(line) {
      space = line.find_last(' ')
      end = space else (line.size - "{char}".size)
      lines.push(line[..end])
      line = Text(line[if space is none { end } else { end + 1 }..])
    }
  }

  if not line.is_empty() { lines.push(line) }
  lines
}

fn write(edit page: Drawing, lines: Lines, left: Int, top: Int) {
  claim page.areas == old page.areas

  for i, signs in lines.braille {
    page.strokes.push(lettering.draw_braille(signs, left, top + i * braille_pitch))
  }

  for i, text in lines.print {
    baseline = top + lines.braille.size * braille_pitch + i * print_pitch + drawing.print_size
    page.prints.push(Print { text, left, baseline })
  }
}

fn swatch(id: Int, texture: Texture, left: Int, top: Int) -> Area {
  outline = "M{left} {top}h{swatch_width}v{swatch_height}h-{swatch_width}Z"
  fill = patterns.cover(texture, grid.block_at(left, top, swatch_width, swatch_height))
  Area { id, outline, edge: outline, texture, fill }
}
