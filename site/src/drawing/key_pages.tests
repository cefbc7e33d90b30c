import unicode
import ../rules/grid { Block, Point }
import ../rules/lettering { Stroke }
import ../rules/picture { Format, Region }
import ../rules/scenes { picture_of, seascape }

test "sixteen labels run on over several pages, and each is there once" {
  blocks = List.filled_by(16, i => ("Tile"[..], grid.block_at(i % 4 * 40, i / 4 * 28, 40, 28)))
  scene = picture_of(blocks)
  made = master.make(scene.plan())
  pages = lay_out(scene, made)
  expect pages.map(page => page.areas.size) == [6, 7, 3]
  for i, area in pages.flat_map(page => page.areas) {
    expect area.id == i + 1 and area.texture == made.texture(i + 1)
  }

  name = lettering.draw_braille([30, 10, 7, 17], 691, 13)
  expect pages[2].strokes[..3] == Lettering.both.draw(14, 0, 0) + [name]
}

test "a long name wraps, and loses nothing" {
  expect set_lines("an old oak woodland", 6 * letter_width, :both).print
    == ["an old", "oak", "woodla", "nd"]
}

test "a name that can't be spelled is in print alone" {
  expect set_lines("富士", 900, :both) == Lines { braille: [], print: ["富士"] }
}

test "the key's numbers follow the tour" {
  var scene = seascape()
  scene.readers.lettering = :numerals
  scene.move_region(2, 0)
  page = lay_out(scene, master.make(scene.plan()))[0]
  expect page.prints.map(line => line.text) == ["Key: Untitled", "Sea", "Sky"]
  expect page.areas.map(area => area.texture) == [:waves, :fine_dots]
  expect page.strokes == Lettering.numerals.draw(1, 0, 130) + Lettering.numerals.draw(2, 0, 370)
}

// Sixteen small squares, which have the same name as the picture.
fn sixteen_named(name: Str, format: Format, style: Lettering) -> Picture {
  var scene = Picture(format)
  (scene.caption.title, scene.readers.lettering) = (name, style)
  for i in 0..16 {
    id = scene.add_region() else panic("too many regions")
    scene.update_region(Region { id, name, color: 0 })
    (left, top) = (i % 4 * 28 + 12, i / 4 * 28)
    scene.paint_cells(List.filled_by(16, at => Point { x: left + at % 4, y: top + at / 4 }), id)
  }

  scene
}

// The page's fields take 60 characters, and an "&" is two signs in braille.
test "each number is beside its swatch just once, and nothing overlaps or leaves its page" {
  set_time_limit(120s)
  (style, format) = (each(Lettering.all), each(Format.all))
  scene = sixteen_named("", format, style)
  made = master.make(scene.plan())
  expect made.sheet.labels.size == 16
  for name in ["Sky"[..], "a wide bay ".repeat(5), "&".repeat(60), "富".repeat(60)] {
    pages = lay_out(sixteen_named(name, format, style), made)
    var number = 0
    for page in pages {
      for area in page.areas {
        number += 1
        ink = style.draw(number, 0, box_of_swatch(area).top)
        expect area.id == number and ink.all(stroke => page.strokes.count(it => it == stroke) == 1)
      }

      boxes = page.areas.map(box_of_swatch)
        + page.strokes.map(box_of_stroke)
        + page.prints.map(box_of_print)
      for i, box in boxes {
        expect box.left >= 0 and box.right <= scene.paint.width * 15
        expect box.top >= 0 and box.bottom <= scene.paint.height * 15
        expect not boxes[..i].any(other => other.overlaps(box))
      }
    }

    expect number == 16
  }
}

fn box_of_swatch(area: Area) -> Block {
  [left, top] = area.outline[1..].cut('h').0.words().list().filter_map(word => word.to_int())
    else panic("no corner")
  expect area.outline == "M{left} {top}h280v180h-280Z"
  swatch = grid.block_at(left, top, 280, 180)
  expect area.fill == patterns.cover(area.texture, swatch)
  swatch
}

// The stroke's numbers are all pairs of x and y.
fn box_of_stroke(stroke: Stroke) -> Block {
  numbers = stroke.path.words().list().filter_map(word => word.to_int())
  var box = grid.square(numbers[0], numbers[1], 0)
  for point in numbers.chunks(2) {
    (box.left, box.right) = (min(box.left, point[0]), max(box.right, point[0]))
    (box.top, box.bottom) = (min(box.top, point[1]), max(box.bottom, point[1]))
  }

  box.grown(stroke.width / 2)
}

// A fixed-width letter is 0.6 of the type's size, and a Chinese one is at most two of those.
fn box_of_print(line: Print) -> Block {
  grid.block_at(line.left, line.baseline - 40, unicode.display_width(line.text) * 29, 50)
}

test "a year that runs on to the next line is still a number there" {
  expect set_lines("Self-portrait-1889", 16 * sign_pitch, :braille).braille.map(line => some(line))
    == [braille.spell("Self-portrait-1"), braille.spell("889")]
}

type Room = Int where 2 <= it <= 16

test "each line of braille spells the next part of the name by itself" (
  keys: List<u8>,
  room: Room,
) {
  name = keys.map(key => ["a", "z", "1", "8", ".", "-", "&", "(", " "][key % 9]).join("")
  var rest = name.trim()
  for line in set_lines(rest, room * sign_pitch, :braille).braille {
    expect line.size <= room
    starts = List.filled_by(min(rest.size, room) + 1, size => braille.spell(rest[..size]))
    size = starts.find(line) else panic("a line isn't the start of what's left")
    rest = rest[size..].strip_prefix(" ") else rest[size..]
  }

  expect rest == ""
}

test "readers who need a gap of 9 mm get one between the key's swatches" {
  var scene = seascape()
  scene.readers.gap = 6
  boxes = lay_out(scene, master.make(scene.plan()))[0].areas.map(box_of_swatch)
  expect boxes[1].top - boxes[0].bottom >= 90
}

test "every swatch has the readers' gap all round it, and all of them are in one column" {
  set_time_limit(120s)
  (style, format) = (each(Lettering.all), each(Format.all))
  made = master.make(sixteen_named("", format, style).plan())
  for name in ["Sky"[..], "&".repeat(60)] {
    var scene = sixteen_named(name, format, style)
    for gap in 1..=6 {
      scene.readers.gap = gap
      pages = lay_out(scene, made)
      expect Set.of(pages.flat_map(page => page.areas).map(it => box_of_swatch(it).left)).size == 1
      for page in pages {
        swatches = page.areas.map(box_of_swatch)
        boxes = swatches + page.strokes.map(box_of_stroke) + page.prints.map(box_of_print)
        for it in swatches {
          expect boxes.count(box => box.overlaps(it.grown(gap * 15))) == 1
        }

        expect boxes.all(
          box => box.right <= scene.paint.width * 15 and box.bottom <= scene.paint.height * 15
        )
      }
    }
  }
}
