import test_tabs { BrowserTab, css, open_tab }
import ../drawing/patterns
import ../rules/brushes { Position }
import ../rules/grid { block_at }
import ../rules/master
import ../rules/picture { Picture }
import ../rules/readers { Readers }
import ../rules/scenes {
  add_detail, picture_of, pin, seascape, sixteen_tiles, troubled_picture, troubles, with_spot,
}
import ../rules/textures { Texture }
import ./hands { open_with, painted_outline, problems }

with test_tabs

const sky = block_at(0, 0, 160, 56)
const sea = block_at(0, 56, 160, 56)
const all_clear = "Every region is raised, labeled and unlike its neighbors."

fn open_with_star(size: Int) -> BrowserTab {
  open_with(picture_of([("Sky", sky), ("Star", block_at(20, 20, size, size)), ("Sea", sea)]))
}

test "a region that a wider gap wears away is named, marked, and left out of the key" {
  tab = open_with_star(5)
  expect tab.is_visible(all_clear) and tab.texts(css("#key span")) == ["Sky", "Star", "Sea"]
  tab.click("Readers")
  tab.type("Smallest gap", "3")
  expect problems(tab) == ["Star disappears from the raised picture."]
  expect tab.texts(css("#warning-count")) == ["1 warning"] and not tab.is_visible(all_clear)
  expect tab.attribute(css(".lost"), "d") == "M 300 300 L 375 300 L 375 375 L 300 375 Z"
  expect tab.attribute(css(".lost"), "fill") == "#e5262b"
  expect tab.texts(css("#key strong")) == ["1", "2"]
    and tab.texts(css("#key span")) == ["Sky", "Sea"]
}

test "neighbors with alike textures, or the same one, get a warning" {
  tab = open_with(seascape())
  tab.type("Texture", "Always zigzags")
  tab.click("Paint Sea")
  tab.type("Texture", "Always wavy lines")
  expect problems(tab) == ["Sky touches Sea, and zigzags and wavy lines feel alike."]
  tab.type("Texture", "Always zigzags")
  expect problems(tab) == ["Sky touches Sea, and both are zigzags."]
  tab.type("Texture", "Choose for me")
  expect problems(tab) == []
}

test "the key shows the textures that the master has" {
  tab = open_with_star(3)
  for (row, region, texture) in [(1, 1, "fine_dots"), (2, 3, "waves")] {
    expect tab.attribute(css("#key li:nth-child({row}) svg"), "data-texture") == texture
    expect tab.attribute(css("#preview [data-region='{region}']"), "data-texture") == texture
    fill = patterns.cover(
      Texture.from_name(texture) else panic("no texture"),
      grid.square(-20, -20, 200),
    )
    expect tab.attribute(css("#key li:nth-child({row}) path"), "d") == fill.path
  }
}

test "a region that's painted over doesn't go silently" {
  tab = open_with(picture_of([("Star", block_at(20, 20, 9, 9)), ("Sky", sky)]))
  expect problems(tab) == ["Star has no paint."]
}

test "Thicken brings a region back, as one step to undo" {
  tab = open_with_star(2)
  tab.click("Thicken Star")
  expect tab.is_visible(all_clear) and tab.texts(css("#key span")) == ["Sky", "Star", "Sea"]
  tab.click("Undo")
  expect problems(tab) == ["Star disappears from the raised picture."]
}

test "Blend away clears the sample's spray" {
  tab = open_tab("/")
  expect problems(tab) == ["Parts of Foam are too thin to read."]
  tab.click("Blend away the thin parts of Foam")
  expect tab.is_visible(all_clear) and tab.attribute(css(".lost"), "d") == ""
}

test "several warnings are all listed and counted" {
  tab = open_with(troubled_picture())
  expect problems(tab) == troubles and not tab.is_visible(all_clear)
  expect tab.texts(css("#warning-count")) == ["6 warnings"]
  expect tab.texts(css("#checks .serious strong")) == troubles[..4]
}

test "the last of sixteen regions is in the key, and is named and marked if it disappears" {
  var scene = sixteen_tiles()
  tab = open_with(scene)
  expect tab.texts(css("#key strong")) == List.filled_by(16, i => "{i + 1}")
  expect tab.texts(css("#key span")) == List.filled_by(16, i => "Tile {i + 1}")
  scene.paint_cells(scene.paint.points_of(16)[1..], 15)
  other = open_with(scene)
  expect problems(other) == ["Tile 16 disappears from the raised picture."]
  expect other.attribute(css(".lost"), "d") == "M 1800 1260 L 1815 1260 L 1815 1275 L 1800 1275 Z"
}

test "a stub that's too thin is red and has a warning, until it's thickened or blended away" {
  set_time_limit(120s)
  (readers, length) = each((Readers {}, 4), (Readers { feature: 8, gap: 6 }, 11))
  var scene = picture_of([("Sky", block_at(0, 0, 160, 112)), ("Jug", block_at(20, 20, 60, 60))])
  scene.paint_cells(List.filled_by(4 * length, i => grid.Point { x: 80 + i / 4, y: 40 + i % 4 }), 2)
  scene.readers = readers
  tab = open_with(scene)
  expect problems(tab) == ["Parts of Jug are too thin to read."]
  tip = 1200 + length * 15
  expect tab.attribute(css(".lost"), "d") == "M 1200 600 L {tip} 600 L {tip} 660 L 1200 660 Z"
  for repair in ["Thicken Jug", "Blend away the thin parts of Jug"] {
    tab.click(repair)
    expect tab.is_visible(all_clear)
    tab.click("Undo")
  }
}

test "a slit through one region is red and has a warning, once the gap is wider than it" {
  var scene = picture_of([("Hand", block_at(20, 20, 100, 40))])
  scene.paint_cells(List.filled_by(40, i => grid.Point { x: 70, y: 20 + i }), grid.bare)
  scene.readers.gap = 1
  tab = open_with(scene)
  expect tab.is_visible(all_clear)
  tab.click("Readers")
  tab.type("Smallest gap", "4")
  expect problems(tab) == ["A slit in Hand is too narrow to feel."]
  expect tab.attribute(css(".lost"), "d") == "M 1050 300 L 1065 300 L 1065 900 L 1050 900 Z"
  tab.click("Export")
  expect tab.texts(css("#open-warnings li")) == problems(tab)
  expect tab.texts(css("#tour p")).last()
    == "Parts of Hand are so close that they may feel like one."
}

test "a slanting neck is red and has a warning, once the smallest feature is wider than it" {
  var scene = picture_of([("Vase", block_at(20, 20, 40, 40))])
  scene.paint_cells(List.filled_by(1600, i => grid.Point { x: 60 + i % 40, y: 57 + i / 40 }), 1)
  tab = open_with(scene)
  expect tab.is_visible(all_clear)
  tab.click("Readers")
  tab.type("Smallest feature", "4")
  expect problems(tab) == ["A neck in Vase is too narrow to feel."]
  expect tab.attribute(css(".lost"), "d")
    == "M 885 840 L 900 840 L 900 855 L 915 855 L 915 915 L 900 915 L 900 900 L 885 900 Z"
  tab.click("Export")
  expect tab.texts(css("#open-warnings li")) == problems(tab)
  expect tab.texts(css("#tour p")).last()
    == "Parts of Vase are so thinly joined that they may feel separate."
}

test "Blend away says why, if all of a neck is needed by the parts that it joins" {
  var scene = picture_of([("Sky", block_at(0, 0, 160, 112)), ("Stars", block_at(20, 20, 5, 5))])
  scene.paint_cells(List.filled_by(25, i => grid.Point { x: 25 + i % 5, y: 22 + i / 5 }), 2)
  tab = open_with(scene)
  tab.click("Blend away the thin parts of Stars")
  expect tab.is_visible(
    "That would wear away parts that can be felt. Thicken it, or repaint it by hand."
  )
  expect problems(tab) == ["Parts of Stars are too thin to read."] and tab.is_disabled("Undo")
}

const much_of_hat = "Labels take more than a quarter of Hat."

fn open_with_hat(width: Int, height: Int, trimmings: [(Str, grid.Block)]) -> BrowserTab {
  open_with(picture_of([("Hat", block_at(0, 0, width, height))][..] + trimmings))
}

test "labels that take most of a region have a warning, which the export and the tour repeat" {
  tab = open_with_hat(30, 24, [("Pin", block_at(0, 0, 8, 8)), ("Bead", block_at(0, 16, 8, 8))])
  expect problems(tab) == [much_of_hat] and not tab.is_visible(all_clear)
  expect tab.count(css("#checks .serious")) == 0
  tab.click("Export")
  expect tab.texts(css("#open-warnings li")) == [much_of_hat]
  expect tab.texts(css("#tour p")).last() == "Labels cover much of Hat."
}

test "what's under a region's own label doesn't count toward the quarter" {
  pin = [("Pin", block_at(0, 0, 8, 8))]
  expect problems(open_with_hat(24, 24, pin)) == [much_of_hat]
  expect open_with_hat(32, 30, pin).is_visible(all_clear)
}

test "Thicken stops short of the last of a neighbor's paint" {
  tab = open_with(picture_of([
    ("Face", block_at(0, 0, 160, 112)),
    ("Lashes", block_at(60, 50, 30, 1)),
    ("Pupil", block_at(74, 51, 2, 2)),
  ]))
  tab.click("Thicken Lashes")
  expect problems(tab).has("Pupil disappears from the raised picture.")
  expect tab.texts(css("#key span")) == ["Face", "Lashes"]
}

test "Thicken leaves a raised neighbor raised, and is still one step to undo" {
  tab = open_with(picture_of([
    ("Dress", block_at(0, 0, 160, 112)),
    ("Wire", block_at(60, 50, 30, 1)),
    ("Pearl", block_at(72, 51, 6, 6)),
  ]))
  first_painting = [1, 2, 3].map(id => painted_outline(tab, id))
  tab.click("Thicken Wire")
  expect tab.texts(css("#key span")) == ["Dress", "Wire", "Pearl"]
  tab.click("Undo")
  expect [1, 2, 3].map(id => painted_outline(tab, id)) == first_painting
  expect tab.is_disabled("Undo")
}

test "Thicken says why, if the last of other regions is all round it" {
  tab = open_with(picture_of([
    ("Speck", block_at(0, 0, 1, 1)),
    ("Right", block_at(1, 0, 1, 1)),
    ("Below", block_at(0, 1, 1, 1)),
    ("Across", block_at(1, 1, 1, 1)),
  ]))
  before = problems(tab)
  tab.click("Thicken Speck")
  expect tab.is_visible("That would wipe out another region. Make room, or repaint it by hand.")
  expect problems(tab) == before and tab.is_disabled("Undo")
}

fn red_outline(tab: BrowserTab) -> Text? { tab.attribute(css(".lost"), "d") }

// The export's warnings, and then the last passage of the tour.
fn exported_words(tab: BrowserTab) -> List<Text> {
  tab.click("Export")
  tab.texts(css("#open-warnings li")) + [tab.texts(css("#tour p")).last() else panic("no tour")]
}

fn open_with_lips(row: Int) -> BrowserTab {
  var scene = picture_of([])
  add_detail(edit scene, "Upper lip", [[(60, 60), (100, 60)]])
  add_detail(edit scene, "Lower lip", [[(60, row), (100, row)]])
  open_with(scene)
}

const lips_too_close = "Upper lip and Lower lip are too close to tell apart."

test "details with less than a gap between them are raised whole, and are red with a warning" {
  tab = open_with_lips(62)
  expect problems(tab) == [lips_too_close] and tab.count(css("#checks .muted")) == 0
  expect red_outline(tab)
    == "M 900 900 L 1515 900 L 1515 915 L 900 915 Z M 900 930 L 1515 930 L 1515 945 L 900 945 Z"
  for y in ["907.5", "937.5"] {
    expect tab.count(css("#preview path[d='M 907.5 {y} L 1507.5 {y}'][stroke-width='15']")) == 1
  }

  expect exported_words(tab)
    == [lips_too_close, "Upper lip and Lower lip are so close that they may feel like one."]
}

test "details that are a gap apart have no warning, until the gap is wider" {
  tab = open_with_lips(63)
  expect problems(tab) == [] and red_outline(tab) == ""
  tab.click("Readers")
  tab.type("Smallest gap", "3")
  expect problems(tab) == [lips_too_close]
}

fn open_with_rope(name: Str, block: grid.Block, row: Int) -> BrowserTab {
  var scene = picture_of([(name, block)])
  add_detail(edit scene, "Rope", [[(10, row), (50, row)]])
  open_with(scene)
}

test "a line may take half of a region, and has a warning if its slivers make that more" {
  sail = block_at(20, 20, 20, 10)
  expect problems(open_with_rope("Sail", sail, 22)) == []
  tab = open_with_rope("Sail", sail, 23)
  expect problems(tab) == ["Lines take more than half of Sail."] and red_outline(tab) == ""
  expect exported_words(tab) == ["Lines take more than half of Sail.", "Lines cover much of Sail."]
}

test "a region that a line takes all of disappears, and the advice is to erase the line" {
  tab = open_with_rope("Buoy", block_at(20, 20, 8, 8), 23)
  expect problems(tab) == ["Buoy disappears from the raised picture."] and red_outline(tab) == ""
  expect tab.texts(css("#checks small"))
    == ["Lines or dots take all of it. Erase the line or dot that's over it."]
  expect tab.count(css("#checks button")) == 0 and tab.count(css("#key li")) == 0
  expect painted_outline(tab, 1) == "M 300 300 L 420 300 L 420 420 L 300 420 Z"
  expect exported_words(tab)[1] == "Buoy is in the artwork, but lines leave no room to raise it."
}

test "a piece of line that's shorter than the smallest feature is raised, and red with a warning" {
  var scene = picture_of([])
  add_detail(edit scene, "Lash", [[(20, 20), (23, 20)], [(20, 30), (40, 30)]])
  tab = open_with(scene)
  tab.click("Readers")
  tab.type("Smallest feature", "4")
  expect problems(tab) == []
  tab.type("Smallest feature", "5")
  expect problems(tab) == ["Part of Lash is too short to feel."]
  expect red_outline(tab) == "M 300 300 L 360 300 L 360 315 L 300 315 Z"
  expect tab.count(css("#preview path[d^='M 307.5 307.5 L 352.5 307.5 M']")) == 1
  expect exported_words(tab)
    == ["Part of Lash is too short to feel.", "Part of Lash may be too short to feel."]
}

test "a detail with nothing drawn has a warning, which the tour leaves out" {
  var scene = picture_of([("Sky", sky)])
  add_detail(edit scene, "Mast", [])
  tab = open_with(scene)
  expect problems(tab) == ["Mast has nothing drawn."]
  expect exported_words(tab)[0] == "Mast has nothing drawn."
  expect tab.texts(css("#tour h3")) == ["Untitled", "Finding your way", "1. Sky"]
}

// Hat has 879 cells without details. With these, Pin's label takes 188 of them.
test "the labels' quarter is counted from what details leave" {
  var scene = picture_of([("Hat", block_at(0, 0, 32, 30)), ("Pin", block_at(0, 0, 8, 8))])

  // This leaves 762, and what it takes isn't put down to the labels.
  add_detail(edit scene, "Brim", [[(31, 29), (0, 29), (0, 22)]])
  expect problems(open_with(scene)) == []

  // This leaves 750.
  scene.draw(1, [Position { x: 0.5, y: 22.5 }, Position { x: 0.5, y: 18.5 }])
  expect problems(open_with(scene)) == [much_of_hat]
}

const part_of_boat = "A label covers part of Boat."

// Gull's lead runs up the whole of the mast, which stands on the hull from this row.
fn open_with_mast(top: Int) -> BrowserTab {
  var scene = picture_of([("Boat", block_at(30, 60, 70, 14)), ("Gull", block_at(54, 6, 12, 10))])
  scene.paint_cells(block_at(58, top, 4, 60 - top).points(), 1)
  scene.set_spot(2, grid.Point { x: 59, y: 54 })
  open_with(scene)
}

test "a label that erases a limb has a warning, which the export and the tour repeat" {
  tab = open_with_mast(30)
  expect problems(tab) == [part_of_boat]
  expect tab.texts(css("#checks small")) == ["Move the label with Place label."]
  expect exported_words(tab) == [part_of_boat, part_of_boat]
}

test "a label may take a limb that ends 15 mm from the rest, and no farther" {
  expect problems(open_with_mast(49)) == [part_of_boat]
  expect open_with_mast(50).is_visible(all_clear)
}

test "a region's own label has that warning too, until Place for me" {
  var scene = picture_of([("Boat", block_at(20, 40, 20, 10))])
  scene.paint_cells(block_at(60, 43, 4, 4).points(), 1)
  scene.set_spot(1, grid.Point { x: 28, y: 44 })
  tab = open_with(scene)
  expect problems(tab) == [part_of_boat]
  tab.click("Place for me")
  expect tab.is_visible(all_clear)
}

// There are three birds, and a dot at each of these columns.
fn birds(columns: [Int]) -> Picture {
  var scene = picture_of([("Birds", block_at(20, 20, 10, 8))])
  for left in [50, 80] { scene.paint_cells(block_at(left, 20, 10, 8).points(), 1) }
  add_detail(edit scene, "Eyes", columns.map(x => List.filled(1, (x, 23))))
  scene
}

test "a dot that takes a whole piece of a region has a warning, in the export and the tour too" {
  tab = open_with(birds([each(84, 85)]))
  expect problems(tab) == ["Lines take a whole piece of Birds."]
  expect exported_words(tab)
    == ["Lines take a whole piece of Birds.", "Lines cover a whole piece of Birds."]
}

test "there's no such warning if some of the piece is left, or none of the region" {
  expect open_with(birds([86])).is_visible(all_clear)
  expect master.make(birds([86]).plan()).sheet.raised.count_in(block_at(80, 20, 10, 8), 1) == 24
  expect problems(open_with(birds([24, 54, 84]))) == ["Birds disappears from the raised picture."]
}

test "the warning comes once for a region, beside the one about half of it" {
  expect problems(open_with(birds([54, 84])))
    == ["Lines take more than half of Birds.", "Lines take a whole piece of Birds."]
}

test "warnings of many kinds come in their order" {
  var scene = picture_of([
    ("Pole", block_at(140, 20, 5, 70)),
    ("Boat", block_at(30, 60, 70, 14)),
    ("Gull", block_at(54, 6, 12, 10)),
    ("Birds", block_at(20, 90, 10, 8)),
    ("Star", block_at(110, 10, 2, 2)),
    ("Ghost", block_at(0, 0, 0, 0)),
  ])
  scene.paint_cells(block_at(58, 30, 4, 30).points() + block_at(5, 5, 1, 1).points(), 2)
  scene.paint_cells(block_at(50, 90, 10, 8).points(), 4)
  pin(edit scene, 1, :upright_lines)
  add_detail(edit scene, "Eye", [[(24, 93)]])
  add_detail(edit scene, "Wing", [[(50, 90), (59, 90)]])
  add_detail(edit scene, "Tail", [])
  expect problems(open_with(with_spot(with_spot(scene, 0, 0), 59, 54, region: 3))) == [
    "Star disappears from the raised picture.",
    "Pole is too narrow for its texture.",
    "Pole's label isn't where you put it.",
    "Parts of Boat are too thin to read.",
    "Ghost has no paint.",
    "A label covers part of Boat.",
    "Lines take more than half of Birds.",
    "Lines take a whole piece of Birds.",
    "Tail has nothing drawn.",
  ]
}

test "if a line may be why a region has no label, the advice says so" {
  var scene = picture_of([("Pearl", block_at(76, 52, 8, 8))])
  add_detail(edit scene, "Ring", [[(72, 48), (87, 48), (87, 63), (72, 63), (72, 48)]])
  tab = open_with(scene)
  expect problems(tab) == ["There's no room to label Pearl."]
  expect tab.texts(css("#checks small"))
    == ["Paint it larger, choose smaller labels under Readers, or erase any line in the way."]
}
