import ../views/hands { picture_of }
import ./gaps { Gap }
import ./grid { block_at }
import ./thin { Feature }
import ./readers

// Two sails that are joined by a thin spar, and a thin mast that hangs from one.
fn ship() -> Picture {
  var scene = picture_of([("Sky", block_at(0, 0, 160, 112)), ("Ship", block_at(10, 10, 40, 40))])
  scene.paint_cells(List.filled_by(1600, i => Point { x: 80 + i % 40, y: 10 + i / 40 }), 2)
  scene.paint_cells(List.filled_by(30, i => Point { x: 50 + i, y: 30 }), 2)
  scene.paint_cells(List.filled_by(40, i => Point { x: 30, y: 50 + i }), 2)
  scene
}

test "thickening raises a neck and a tail" {
  var scene = ship()
  expect master.make(scene.plan()).warnings == [:thin(2)]
  thicken(edit scene, 2)
  made = master.make(scene.plan())
  expect made.warnings == []
    and made.sheet.raised.at(65, 30) == 2
    and made.sheet.raised.at(30, 88) == 2
}

test "blending gives a neck and a tail to the region round them" {
  var scene = ship()
  blend_away(edit scene, 2)
  made = master.make(scene.plan())
  expect made.warnings == []
    and made.sheet.raised.at(65, 30) == 1
    and made.sheet.raised.at(30, 88) == 1
}

test "blending the bridge from a pair of spectacles leaves both lenses" {
  var scene = picture_of([("Face", block_at(0, 0, 160, 112)), ("Lenses", block_at(20, 20, 25, 5))])
  scene.paint_cells(List.filled_by(30, i => Point { x: 25 + i / 2, y: 20 + i % 2 * 4 }), 1)
  expect master.make(scene.plan()).warnings == [:thin(2)]
  blend_away(edit scene, 2)
  made = master.make(scene.plan())
  expect made.warnings == [] and made.sheet.raised.count(2) == 2 * 3 * 3
}

type Spare = Int where 0 <= it <= 2
type Length = Int where 1 <= it <= 12

test "blending a neck ends its warning, and takes nothing from the parts that it joined" (
  feature: Feature,
  gap: Gap,
  spare: Spare,
  length: Length,
  is_upright: Bool,
) {
  set_time_limit(120s)
  (size, neck) = (feature + gap + spare, feature + gap - 1)
  var scene = Picture(:square, readers: readers.Readers { feature, gap })
  for (block, id) in [
    (block_at(0, 0, 56, 56), 1),
    (grid.square(8, 8, size), 2),
    (block_at(8 + size, 8, length, neck), 2),
    (grid.square(8 + size + length, 8, size), 2),
  ] {
    if scene.region(id) is none { _ = scene.add_region() }
    for y in block.top..block.bottom {
      for x in block.left..block.right {
        scene.paint_cells([if is_upright { Point { x: y, y: x } } else { Point { x, y } }], id)
      }
    }
  }

  before = shapes_of(scene).points_of(2)
  expect not before.is_empty() and not lost_points(scene, 2).is_empty()
  blend_away(edit scene, 2)
  expect shapes_of(scene).points_of(2) == before and lost_points(scene, 2).is_empty()
}

// The bare column beside the buoy counts as its own beside the mast, but as the sky's beside that.
test "blending a mast into the sky doesn't wipe out the buoy beside it" {
  var scene = picture_of([
    ("Ship", block_at(13, 20, 20, 20)),
    ("Buoy", block_at(10, 4, 3, 5)),
    ("Sky", block_at(15, 0, 40, 18)),
  ])
  scene.paint_cells(List.filled_by(20, y => Point { x: 14, y }), 1)
  expect master.make(scene.plan()).warnings == [:thin(1)]
  blend_away(edit scene, 1)
  expect shapes_of(scene).has(2) and scene.paint.at(14, 12) == 3
}
