import ../views/hands { picture_of }

test "sixteen labels run on over several pages, and each is there once" {
  blocks = List.filled_by(16, i => ("Tile"[..], grid.block_at(i % 4 * 40, i / 4 * 28, 40, 28)))
  scene = picture_of(blocks)
  made = master.make(scene.plan())
  pages = lay_out(scene, made)
  expect pages.map(page => page.areas.size) == [6, 7, 3]
  for i, area in pages.flat_map(page => page.areas) {
    expect area.id == i + 1 and area.texture == made.texture(i + 1)
  }

  name = lettering.draw_braille([30, 10, 7, 17], name_left, 13)
  expect pages[2].strokes[..3] == Lettering.both.draw(14, 0, 0) + [name]
}

test "a long name wraps, and loses nothing" {
  expect set_lines("an old oak woodland", 6 * letter_width, :both).print
    == ["an old", "oak", "woodla", "nd"]
}

test "a name that can't be spelled is in print alone" {
  expect set_lines("富士", 900, :both) == Lines { braille: [], print: ["富士"] }
}

test "the key's numbers follow the tour" {
  var scene =
    picture_of([("Sky", grid.block_at(0, 0, 160, 56)), ("Sea", grid.block_at(0, 56, 160, 56))])
  scene.readers.lettering = :numerals
  scene.move_region(2, 0)
  page = lay_out(scene, master.make(scene.plan()))[0]
  expect page.prints.map(line => line.text) == ["Key: Untitled", "Sea", "Sky"]
  expect page.areas.map(area => area.texture) == [:waves, :fine_dots]
  expect page.strokes == Lettering.numerals.draw(1, 0, 130) + Lettering.numerals.draw(2, 0, 370)
}
