import ../samples/pearl_earring
import ../words/advice
import ./grid { Point, block_at }
import ./master
import ./plan { Part, Plan }
import ./scenes { add_detail, picture_of, pin, seascape }
import ./sketches { Patch, Scribbles, patchwork, scribbled }

test "a mast clears a gap all round it, and the label that was in its way moves" {
  var scene = seascape()
  expect master.make(scene.plan()).sheet.labels[0].plate == block_at(71, 22, 17, 10)
  add_detail(edit scene, "Mast", [[(80, 20), (80, 70)]])
  made = master.make(scene.plan())
  clearing = block_at(78, 18, 5, 55)
  expect made.sheet.raised.is_filled(clearing, bare) and made.warnings == []
  expect made.cleared.count(1) == 5 * 37 and made.cleared.count(2) == 5 * 16
  expect made.sheet.labels.map(it => (it.region, it.overlaps(clearing))) == [(1, false), (2, false)]
}

test "no lead crosses a ring, until it has an opening" {
  var scene = picture_of([("Pearl", block_at(76, 52, 8, 8))])
  corners = [(72, 48), (87, 48), (87, 63), (72, 63)]
  add_detail(edit scene, "Ring", List.filled_by(4, i => [corners[i], corners[(i + 1) % 4]]))
  expect master.make(scene.plan()).warnings == [:unlabeled(1)]
  scene.rub_out(1, block_at(87, 51, 1, 10).points())
  made = master.make(scene.plan())
  lead = made.sheet.labels[0].lead else panic("no lead")
  expect made.warnings == [] and lead.to.x == 84 and lead.from.x >= 87 and 53 <= lead.to.y <= 58
}

test "a line between two regions doesn't stop them touching" {
  var scene = seascape()
  add_detail(edit scene, "Horizon", [[(0, 56), (159, 56)]])
  for id in [1, 2] { pin(edit scene, id, :waves) }
  expect master.make(scene.plan()).warnings == [:alike(1, 2)]
}

test "a sliver that's cleared isn't red, even if it leaves a slit" {
  var scene = pearl_earring.paint()
  (scene.readers.feature, scene.readers.gap) = each((4, 6), (5, 5))
  made = master.make(scene.plan())
  expect made.slits.outside(made.cleared) == made.slits
}

test "a neck between two clearings is still raised, so it has its warning" {
  var scene = picture_of([("Face", block_at(40, 16, 80, 80))])
  add_detail(edit scene, "Moles", [[(60, 30)], [(68, 38)]])
  made = master.make(scene.plan())
  expect made.warnings == [:neck(1)] and made.cleared.count(1) == 2 * 7 * 7
  expect advice.remedy(:neck(1), made).ends_with("or move any line or dot beside it.")
}

test "details take just their gap and the slivers, none of it is red, and no label is on them" (
  patches: List<Patch>,
  scribbles: Scribbles,
  readers: Readers,
) {
  set_time_limit(120s)
  (feature, gap) = (readers.feature, readers.gap)
  plain = Plan {
    paint: patchwork(patches),
    parts: List.filled_by(5, i => Part { region: i + 1 }),
    readers,
  }

  drawn = scribbled(scribbles, feature)
  made = master.make(Plan { ..plain, details: drawn })
  cells = drawn.flat_map(it => it.cells(plain.paint, feature))

  // What's left is every square of a region that's a gap from all the details.
  shapes = master.readable_shapes(plain.paint, readers)
  var left = Grid.blank(48, 48)
  for corner in block_at(0, 0, 48, 48).points() {
    (region, fingertip) = (shapes.at(corner.x, corner.y), grid.square(corner.x, corner.y, feature))
    if region == bare or not shapes.is_filled(fingertip, region) { continue }
    if cells.any(it => fingertip.grown(gap).has(it.x, it.y)) { continue }
    for point in fingertip.points() { left.set(point, region) }
  }

  expect leave(shapes, drawn, readers) == left and made.cleared == shapes.outside(left)
  expect made.lost == master.make(plain).lost
  for red in [made.lost, made.necks, made.slits] { expect red.outside(made.cleared) == red }
  for cell in cells {
    square = grid.square(cell.x, cell.y, 1)
    expect made.sheet.raised.is_filled(square.grown(gap), bare)
    expect not made.sheet.labels.any(it => it.overlaps(square))
  }
}
