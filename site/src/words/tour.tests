import ../rules/brushes
import ../rules/grid { block_at }
import ../rules/plan { Part, Plan }
import ../rules/scenes { add_detail, picture_of, pin, with_spot }
import ../rules/sketches { Patch, patchwork }
import ../rules/thin

test "the tour follows the key, and says what's left out" {
  var scene = picture_of([
    ("Sky", block_at(0, 0, 160, 56)),
    ("Star", block_at(20, 20, 3, 3)),
    ("Sea", block_at(0, 56, 80, 56)),
    ("Buoy", block_at(156, 96, 4, 4)),
  ])
  scene.caption = Caption { title: "Night", artist: "A. Painter" }
  scene.update_region(Region { id: 3, name: "Sea", color: 0, story: " It's calm! " })

  expect as_text(write(scene, master.make(scene.plan()))) == """
    Night
    A. Painter.

    Finding your way
    Turn the sheet so that the thick corner of the frame is at the top right. The picture is 240 mm wide and 168 mm high. Each region has a raised edge and a texture, and smooth channels run between them.

    1. Sky
    Its label is inside it, at the top. Its texture is fine dots, and it covers about 48% of the picture. It borders Sea.

    2. Sea
    Its label is inside it, at the bottom left. Its texture is wavy lines, and it covers about 24% of the picture. It borders Sky. It's calm!

    3. Buoy
    Find its label at the bottom right, and follow the line to the right. Its texture is solid, and it covers less than 1% of the picture. It stands by itself.

    Good to know
    Star is in the artwork, but is too small to raise.

    """
}

test "directions are as a reader's hand moves on the sheet" {
  ends = Point { x: 5, y: 5 }.sides()
  expect ends.map(to => direction(Point { x: 5, y: 5 }, to))
    == ["to the right", "down", "to the left", "up"]
}

test "a raised region has a stop even if it has no label" {
  scene = picture_of([("Dot", block_at(2, 2, 4, 4))])

  // No label fits on a grid this small.
  paint = Grid.filled_by(8, 8, (x, y) => scene.paint.at(x, y))
  made = master.make(Plan { ..scene.plan(), paint })
  expect made.warnings == [:unlabeled(1)]
  expect write(scene, made)[2..] == [
    Passage {
      heading: "Dot",
      text: "It has no label, but you can find it on the left. Its texture is solid, and it covers about 25% of the picture. It stands by itself.",
    },
  ]
}

test "the visitor is told when a label cuts through a region" {
  scene = picture_of([("Sky", block_at(0, 0, 160, 56))])
  expect caution(:cut_by_label(1), scene, master.make(scene.plan())) == "A label interrupts Sky."
}

test "a speck that isn't raised doesn't make neighbors of two regions" {
  var scene = picture_of([("Sun", block_at(0, 0, 40, 40)), ("Sea", block_at(0, 80, 160, 32))])
  scene.paint_cells([Point { x: 40, y: 10 }], 2)
  for id in [1, 2] { pin(edit scene, id, :waves) }
  passages = write(scene, master.make(scene.plan()))
  expect passages[2..4].all(stop => stop.text.ends_with("It stands by itself."))
  expect passages[4].text == "The finest details of Sea are left out."
}

// In cells, across or down, whichever is more. It's none unless both regions are raised.
fn distance_between(a: RegionId, b: RegionId, raised: Grid) -> Int? {
  others = raised.points_of(b)
  raised.points_of(a)
    .filter_map(from => others.map(to => max((from.x - to.x).abs(), (from.y - to.y).abs())).min())
    .min()
}

test "the tour names each border that a finger meets, and none that's out of its reach" (
  patches: List<Patch>,
  threads: List<Patch>,
  readers: Readers,
) {
  set_time_limit(120s)
  var scene = picture_of(["A", "B", "C", "D", "E"].map(name => (name, block_at(0, 0, 0, 0))))
  scene.readers = readers
  paint = patchwork(patches + threads.map(it => Patch { ..it, height: 1 }))
  parts = List.filled_by(5, i => Part { region: i + 1, pinned: :waves })
  made = master.make(Plan { paint, parts, readers })
  passages = write(scene, made)
  for a in 1..=5 {
    stop = passages.first_where(it => it.heading.ends_with(scene.title_of(a)))?.text else ""
    for b in (a + 1)..=5 {
      is_named = (stop.cut_text("It borders").1 else "").contains(scene.title_of(b))
      caution = "{scene.title_of(a)} and {scene.title_of(b)} may feel alike"
      expect as_text(passages).contains(caution) == is_named

      distance = distance_between(a, b, made.sheet.raised) else 48
      if distance <= readers.gap + 1 { expect is_named }
      if distance > readers.gap + 1 + 2 * readers.feature { expect not is_named }
    }
  }
}

fn stops_of(scene: Picture) -> List<(Text, Text)> {
  write(scene, master.make(scene.plan()))[2..].map(it => (it.heading, it.text))
}

test "each detail that's drawn has an unnumbered stop, after the regions" {
  var scene = picture_of([("Face", block_at(40, 16, 80, 80))])
  add_detail(edit scene, "Mouth", [[(65, 80), (95, 80)]])
  add_detail(edit scene, "Nose", [])
  add_detail(edit scene, "Eyes", [[(65, 35)], [(95, 35)]])
  scene.update_detail(Detail { ..scene.details[2], story: " She looks at us" })
  scene.move_detail(3, 0)
  expect stops_of(scene)[0].0 == "1. Face"
  expect stops_of(scene)[1..] == [
    ("Eyes", "Feel for 2 dots at the top, on Face. She looks at us."),
    ("Mouth", "Feel for 1 line at the bottom, on Face."),
  ]
}

test "a stop names the raised regions that are painted under it, in the tour's order" {
  var scene = picture_of([
    ("Sky", block_at(0, 0, 160, 56)),
    ("Sea", block_at(0, 56, 160, 56)),
    ("Buoy", block_at(78, 60, 5, 5)),
    ("Sun", block_at(120, 10, 30, 30)),
  ])
  add_detail(edit scene, "Mast", [[(80, 20), (80, 70)]])
  stop = stops_of(scene)[3]
  expect stop == ("Mast", "Feel for 1 line in the middle, on Sky and Sea.")

  // Only the corner of this dot's square is on Sun.
  scene.draw(1, [brushes.middle_of(Point { x: 119, y: 9 })])
  scene.move_region(1, 3)
  expect stops_of(scene)[3].1
    == "Feel for 1 line and 1 dot at the top right and in the middle, on Sea, Sun and Sky."
}

fn directions_to(strokes: [List<(Int, Int)>]) -> Text {
  var scene = picture_of([])
  add_detail(edit scene, "It", strokes)
  stops_of(scene)[0].1
}

test "lines that touch count as one, and so do dots in the same place" {
  corners = [(72, 48), (87, 48), (87, 63), (72, 63)]
  ring: List<List<(Int, Int)>> = List.filled_by(4, i => [corners[i], corners[(i + 1) % 4]])
  expect directions_to(ring) == "Feel for 1 line in the middle."
  expect directions_to([[(60, 63), (100, 63)]]) == "Feel for 1 line in the middle."
  expect directions_to([[(0, 0), (9, 0)], [(10, 1), (19, 1)]]) == "Feel for 1 line at the top left."
  expect directions_to([[(0, 0), (9, 0)], [(11, 0), (19, 0)]])
    == "Feel for 2 lines at the top left."
  expect directions_to([[(159, 111)], [(158, 110)]]) == "Feel for 1 dot at the bottom right."
}

// The first third ends 53.3 cells across, and 37.3 down.
test "a line's place is that of the middle of its extent" {
  expect directions_to([[(0, 0), (105, 0), (105, 73)]]) == "Feel for 1 line at the top left."
  expect directions_to([[(0, 0), (106, 0), (106, 74)]]) == "Feel for 1 line in the middle."
}

test "two regions still border with a line between them" {
  set_time_limit(120s)
  var scene = picture_of([
    ("Sky", block_at(0, 0, 48, 24)),
    ("Sea", block_at(0, 24, 48, 24)),
  ])
  scene.readers = Readers { feature: each(2, 8), gap: each(1..=6) }
  for id in [1, 2] { pin(edit scene, id, :waves) }
  add_detail(edit scene, "Horizon", [[(0, 24), (47, 24)]])
  tour = as_text(write(scene, master.make(scene.plan())))
  expect tour.contains("It borders Sea.") and tour.contains("Sky and Sea may feel alike")
}

test "a region that lines take all of is nobody's neighbor" {
  var scene = picture_of([("Sky", block_at(0, 0, 160, 56)), ("Buoy", block_at(20, 56, 8, 8))])
  add_detail(edit scene, "Rope", [[(10, 60), (50, 60)]])
  expect stops_of(scene)[0].1.ends_with("It stands by itself.")
}

fn directions_on_sky(strokes: [List<(Int, Int)>]) -> Text {
  var scene = picture_of([("Sky", block_at(0, 0, 160, 112))])
  add_detail(edit scene, "Stars", strokes)
  stops_of(scene)[1].1
}

test "a stop names the place of each line and dot, once and in reading order" {
  expect directions_on_sky([[(10, 10)], [(150, 100)]])
    == "Feel for 2 dots at the top left and at the bottom right, on Sky."
  expect directions_on_sky([[(10, 100), (40, 100)], [(150, 10)], [(140, 20)], [(80, 100)]])
    == "Feel for 1 line and 3 dots at the top right, at the bottom left and at the bottom, on Sky."
  expect directions_on_sky([[(70, 20)], [(90, 20)]]) == "Feel for 2 dots at the top, on Sky."
}

type Column = Int where 0 <= it < 160
type Row = Int where 0 <= it < 112
type Strokes = List<((Column, Row), (Column, Row)?)> where 1 <= it.size <= 6

// The ninths of a landscape sheet, in reading order.
const ninths: List<Str> = [
  "at the top left", "at the top", "at the top right",
  "on the left", "in the middle", "on the right",
  "at the bottom left", "at the bottom", "at the bottom right",
]

// Lengths are in sixths of a cell, so that halves and thirds are exact.
fn has_middle_in(cells: [Point], ninth: Int) -> Bool {
  extent = grid.extent_of(cells)
  (x, y) = (3 * (extent.left + extent.right), 3 * (extent.top + extent.bottom))
  block_at(ninth % 3 * 320, ninth / 3 * 224, 320, 224).has(x, y)
}

test "a stop names a place just if a line or a dot has its middle there" (
  strokes: Strokes,
  feature: thin.Feature,
) {
  set_time_limit(120s)
  var scene = picture_of([])
  scene.readers.feature = feature
  add_detail(edit scene, "It", [])
  for (start, end) in strokes {
    scene.draw(1, [start, end else start].map(((x, y)) => brushes.middle_of(Point { x, y })))
  }

  detail = scene.details[0]
  things = detail.pieces(scene.paint)
    + detail.dots.map(dot => details.dot_square(dot, scene.paint, feature).points())

  // What's said after the count, as a list.
  said = stops_of(scene)[0].1.replace(".", "").replace(" and ", ", ").split_text(", ").list()
  named = said.filter_map(words => ninths.find_where(place => words.ends_with(place)))
  expect named
    == List.filled_by(9, i => i).filter(ninth => things.any(it => has_middle_in(it, ninth)))
}

// The first third ends 53.3 cells across. A label is placed by its cell, and a line by its middle.
test "in column 53, a label is on the left and a line is in the middle third" {
  var scene = with_spot(picture_of([("Sky", block_at(0, 0, 160, 112))]), 53, 56)
  add_detail(edit scene, "Mast", [[(53, 10), (53, 20)]])
  stops = stops_of(scene)
  expect stops[0].1.starts_with("Its label is inside it, on the left.")
  expect stops[1].1 == "Feel for 1 line at the top, on Sky."
}
