import json
import ./gaps { Gap }
import ./grid { block_at }
import ./scenes { add_detail, picture_of }
import ./thin { Feature }
import ./readers

// Two sails that are joined by a thin spar, and a thin mast that hangs from one.
fn ship() -> Picture {
  var scene = picture_of([("Sky", block_at(0, 0, 160, 112)), ("Ship", block_at(10, 10, 40, 40))])
  scene.paint_cells(List.filled_by(1600, i => Point { x: 80 + i % 40, y: 10 + i / 40 }), 2)
  scene.paint_cells(List.filled_by(30, i => Point { x: 50 + i, y: 30 }), 2)
  scene.paint_cells(List.filled_by(40, i => Point { x: 30, y: 50 + i }), 2)
  scene
}

test "thickening raises a neck and a tail" {
  var scene = ship()
  expect master.make(scene.plan()).warnings == [:thin(2)]
  thicken(edit scene, 2)
  made = master.make(scene.plan())
  expect made.warnings == []
    and made.sheet.raised.at(65, 30) == 2
    and made.sheet.raised.at(30, 88) == 2
}

test "blending gives a neck and a tail to the region round them" {
  var scene = ship()
  blend_away(edit scene, 2)
  made = master.make(scene.plan())
  expect made.warnings == []
    and made.sheet.raised.at(65, 30) == 1
    and made.sheet.raised.at(30, 88) == 1
}

test "blending the bridge from a pair of spectacles leaves both lenses" {
  var scene = picture_of([("Face", block_at(0, 0, 160, 112)), ("Lenses", block_at(20, 20, 25, 5))])
  scene.paint_cells(List.filled_by(30, i => Point { x: 25 + i / 2, y: 20 + i % 2 * 4 }), 1)
  expect master.make(scene.plan()).warnings == [:thin(2)]
  blend_away(edit scene, 2)
  made = master.make(scene.plan())
  expect made.warnings == [] and made.sheet.raised.count(2) == 2 * 3 * 3
}

type Spare = Int where 0 <= it <= 2
type Length = Int where 1 <= it <= 12

test "blending a neck ends its warning, and takes nothing from the parts that it joined" (
  feature: Feature,
  gap: Gap,
  spare: Spare,
  length: Length,
  is_upright: Bool,
) {
  set_time_limit(120s)
  (size, neck) = (feature + gap + spare, feature + gap - 1)
  var scene = Picture(:square, readers: readers.Readers { feature, gap })
  for (block, id) in [
    (block_at(0, 0, 56, 56), 1),
    (grid.square(8, 8, size), 2),
    (block_at(8 + size, 8, length, neck), 2),
    (grid.square(8 + size + length, 8, size), 2),
  ] {
    if scene.region(id) is none { _ = scene.add_region() }
    for y in block.top..block.bottom {
      for x in block.left..block.right {
        scene.paint_cells([if is_upright { Point { x: y, y: x } } else { Point { x, y } }], id)
      }
    }
  }

  before = readable_of(scene).points_of(2)
  expect not before.is_empty() and not Draft(scene).lost_points(2).is_empty()
  blend_away(edit scene, 2)
  expect readable_of(scene).points_of(2) == before and Draft(scene).lost_points(2).is_empty()
}

// The bare column beside the buoy counts as its own beside the mast, but as the sky's beside that.
test "blending a mast into the sky doesn't wipe out the buoy beside it" {
  var scene = picture_of([
    ("Ship", block_at(13, 20, 20, 20)),
    ("Buoy", block_at(10, 4, 3, 5)),
    ("Sky", block_at(15, 0, 40, 18)),
  ])
  scene.paint_cells(List.filled_by(20, y => Point { x: 14, y }), 1)
  expect master.make(scene.plan()).warnings == [:thin(1)]
  blend_away(edit scene, 1)
  expect readable_of(scene).has(2) and scene.paint.at(14, 12) == 3
}

type Offset = Int where 0 <= it <= 11
type Extent = Int where 0 <= it <= 3

// A small neighbor, which is `extra` cells larger than either a speck or a fingertip.
data Crumb { left: Offset, top: Offset, is_wide: Bool, extra: (Extent, Extent) }
type Crumbs = List<Crumb> where it.size <= 4

// Region 1 is a wire among the crumbs, and a speck that's far from them at (4, 44). They're on
// region 6, or on bare paper. The grid is small, so that many can be tried.
fn crowded_wire(crumbs: [Crumb], has_ground: Bool, settings: readers.Readers) -> Picture {
  var scene = Picture(:square, readers: settings)
  for _ in 1..=6 { _ = scene.add_region() }
  paint = Grid.filled_by(32, 48, (x, y) => {
    if (y == 11 and x < 20) or (x, y) == (4, 44) { return 1 }
    at = crumbs.find_where(it => {
      size = if it.is_wide { settings.feature } else { 1 }
      block_at(it.left, it.top + 4, size + it.extra.0, size + it.extra.1).has(x, y)
    })

    at.map(it => it + 2) else if has_ground { 6 } else { bare }
  })

  saved = json.encode(scene).replace(json.encode(scene.paint), json.encode(paint))
  json.try_decode<Picture>(saved) else panic("the picture can't be read")
}

test "Thicken wipes out no region, and still thickens where none is in the way" (
  crumbs: Crumbs,
  has_ground: Bool,
  feature: Feature,
  gap: Gap,
) {
  set_time_limit(120s)
  before = crowded_wire(crumbs, has_ground, readers.Readers { feature, gap })
  var after = copy before
  thicken(edit after, 1)
  (was_raised, is_raised) = (readable_of(before), readable_of(after))
  for id in 1..=6 {
    expect after.paint.has(id) == before.paint.has(id)
    expect is_raised.has(id) or not was_raised.has(id)
  }

  expect is_raised.at(4, 44) == 1
}

test "Thicken carries on when sparing one neighbor puts another at risk" {
  crumbs = [
    Crumb { left: 10, top: 11, is_wide: true, extra: (2, 3) },
    Crumb { left: 8, top: 8, is_wide: false, extra: (0, 1) },
  ]

  var scene = crowded_wire(crumbs, false, readers.Readers { feature: 4, gap: 6 })
  thicken(edit scene, 1)
  expect readable_of(scene).at(4, 44) == 1 and readable_of(scene).has(2) and scene.paint.has(3)
}

test "Thicken spares the part of a neighbor that a line has left raised" {
  var scene = picture_of([
    ("Dress", block_at(0, 0, 160, 112)),
    ("Wire", block_at(60, 50, 30, 1)),
    ("Pearl", block_at(72, 40, 6, 10)),
  ])
  add_detail(edit scene, "Chain", [[(60, 42), (90, 42)]])
  expect master.make(scene.plan()).sheet.raised.has(3)
  thicken(edit scene, 2)
  raised = master.make(scene.plan()).sheet.raised
  expect raised.has(3) and raised.at(62, 50) == 2
}

test "with a line through the crowd, neither repair wipes out a region or alters the line" (
  crumbs: Crumbs,
  has_ground: Bool,
  feature: Feature,
  gap: Gap,
  line: (Offset, Offset),
  is_thickened: Bool,
) {
  set_time_limit(120s)
  var before = crowded_wire(crumbs, has_ground, readers.Readers { feature, gap })
  add_detail(edit before, "Line", [[(0, 2 * line.0), (24, 2 * line.1)]])
  var after = copy before
  if is_thickened { thicken(edit after, 1) } else { blend_away(edit after, 1) }
  (was_raised, is_raised) =
    (master.make(before.plan()).sheet.raised, master.make(after.plan()).sheet.raised)
  for id in 1..=6 {
    expect after.paint.has(id) == before.paint.has(id)
    expect is_raised.has(id) or not was_raised.has(id)
  }

  expect after.details == before.details

  // This is before the labels take their room, since one may be put on the speck.
  if is_thickened { expect Draft(after).remaining.at(4, 44) == 1 }
}
