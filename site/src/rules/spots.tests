// Labels on the spots that the educator chooses, from the picture to its master and its tour.
import ../words/advice
import ../words/tour
import ./grid { Block, Point, RegionId, block_at }
import ./master { Master }
import ./picture { Picture }
import ./plan { Part, Plan }
import ./scenes { add_detail, picture_of, seascape, with_spot }
import ./sheet { Label }

fn boat_of(blocks: [Block]) -> Picture {
  var scene = picture_of([("Boat", blocks[0])])
  for block in blocks { scene.paint_cells(block.points(), 1) }
  scene
}

const hull = block_at(20, 40, 12, 12)

fn master_of(scene: Picture) -> Master { master.make(scene.plan()) }

fn label_of(scene: Picture, region: RegionId = 1) -> Label {
  master_of(scene).sheet.labels.first_where(it => it.region == region) else panic("no label")
}

fn lead_of(scene: Picture) -> Text {
  lead = label_of(scene).lead else return "none"
  "({lead.from.x}, {lead.from.y}) to ({lead.to.x}, {lead.to.y})"
}

fn first_stop(scene: Picture) -> Text { tour.write(scene, master_of(scene))[2].text }

fn problems(scene: Picture) -> List<Text> { advice.before_export(scene, master_of(scene)) }

test "a label moves to its spot, and its old place has texture again" {
  (before, scene) = (master_of(seascape()), with_spot(seascape(), 30, 20))
  expect before.sheet.labels.map(it => it.plate)
    == [block_at(71, 22, 17, 10), block_at(71, 79, 17, 10)]

  made = master_of(scene)
  expect made.sheet.labels == [
    Label { region: 1, plate: block_at(22, 16, 17, 10) },
    Label { region: 2, plate: block_at(71, 79, 17, 10) },
  ]
  expect made.sheet.raised.is_filled(block_at(71, 22, 17, 10), 1)
  expect first_stop(scene).starts_with("Its label is inside it, at the top left.")
  expect scene.paint == seascape().paint and made.sheet.key() == before.sheet.key()
  expect made.warnings == []
}

test "a plate that grows with the gap stays centered on its spot" {
  var scene = with_spot(seascape(), 30, 20)
  scene.readers.gap = 6
  expect label_of(scene).plate == block_at(18, 12, 25, 18)
}

test "a plate needs no lead if its region is the smallest feature deep all round it" {
  expect label_of(with_spot(seascape(), 11, 7))
    == Label { region: 1, plate: block_at(3, 3, 17, 10) }
  (x, y) = each((3, 3), (10, 7), (11, 6))
  scene = with_spot(seascape(), x, y)
  expect label_of(scene).plate == block_at(71, 22, 17, 10)
  expect problems(scene) == ["Sky's label isn't where you put it."]
}

test "a lead runs along the spot's row or column, however far it has to" {
  beside = with_spot(boat_of([hull]), 100, 45)
  expect label_of(beside).plate == block_at(92, 41, 17, 10)
  expect lead_of(beside) == "(91, 45) to (32, 45)"
  expect first_stop(beside)
    .starts_with("Find its label in the middle, and follow the line to the left.")

  below = with_spot(boat_of([hull]), 25, 90)
  expect label_of(below).plate == block_at(17, 86, 17, 10)
  expect lead_of(below) == "(25, 85) to (25, 52)"
  expect first_stop(below).starts_with("Find its label at the bottom left, and follow the line up.")

  expect lead_of(with_spot(boat_of([block_at(0, 40, 3, 3)]), 151, 41)) == "(142, 41) to (3, 41)"
}

test "a lead can arrive at a region's first row or its last" {
  y = each(40, 51)
  expect lead_of(with_spot(boat_of([hull]), 100, y)) == "(91, {y}) to (32, {y})"
}

test "a lead is never shorter than one that the page would draw" {
  expect lead_of(with_spot(boat_of([hull]), 44, 45)) == "(35, 45) to (32, 45)"
  expect label_of(with_spot(boat_of([hull]), 43, 45)) == label_of(boat_of([hull]))
  expect lead_of(with_spot(boat_of([hull, block_at(88, 40, 12, 12)]), 43, 45))
    == "(52, 45) to (87, 45)"
}

test "the shortest lead wins, and ties go left, right, up, then down" {
  (right, above, below) =
    (block_at(89, 40, 12, 12), block_at(55, 9, 12, 12), block_at(55, 71, 12, 12))
  (blocks, lead): (List<Block>, Text) = each(
    ([hull, right], "(51, 45) to (32, 45)"),
    ([hull, block_at(88, 40, 12, 12)], "(69, 45) to (87, 45)"),
    ([hull, right, above, below], "(51, 45) to (32, 45)"),
    ([right, above, below], "(69, 45) to (88, 45)"),
    ([above, below], "(60, 40) to (60, 21)"),
    ([below], "(60, 51) to (60, 70)"),
  )

  scene = with_spot(boat_of(blocks), 60, 45)
  expect label_of(scene).plate == block_at(52, 41, 17, 10) and lead_of(scene) == lead
}

test "a lead takes a longer way if a line or the last of another region is on the shortest" {
  var scene = picture_of([("Boat", hull), ("Buoy", block_at(0, 0, 0, 0))])
  scene.paint_cells(block_at(100, 40, 12, 12).points(), 1)
  if each(true, false) {
    add_detail(edit scene, "Mast", [[(40, 30), (40, 43)]])
  } else {
    scene.paint_cells(block_at(40, 44, 3, 3).points(), 2)
  }

  expect lead_of(with_spot(scene, 60, 45)) == "(69, 45) to (99, 45)"
}

test "a label that the page places makes way for a chosen one, and keeps its number" {
  scene = with_spot(seascape(), 79, 26, region: 2)
  labels = master_of(scene).sheet.labels
  expect labels.map(it => it.region) == [1, 2] and labels[1].plate == block_at(71, 22, 17, 10)
  expect labels[0].lead is none and problems(scene) == []
}

test "of two spots that clash, the earlier in the tour is used" {
  var scene = with_spot(with_spot(seascape(), 30, 20), 35, 20, region: 2)
  expect master_of(scene).sheet.labels.map(it => it.plate)
    == [block_at(22, 16, 17, 10), block_at(71, 79, 17, 10)]
  expect problems(scene) == ["Sea's label isn't where you put it."]

  scene.move_region(2, 0)
  expect label_of(scene, region: 2).plate == block_at(27, 16, 17, 10)
  expect problems(scene).filter(it => it.contains("put it"))
    == ["Sky's label isn't where you put it."]
}

test "a spot that no lead reaches has a warning, and is kept for when it can be used" {
  var scene = with_spot(boat_of([hull]), 100, 90)
  expect label_of(scene).plate == block_at(17, 26, 17, 10)
  expect problems(scene) == ["Boat's label isn't where you put it."]
  expect tour.write(scene, master_of(scene))
    == tour.write(boat_of([hull]), master_of(boat_of([hull])))

  scene.paint_cells(block_at(20, 84, 12, 12).points(), 1)
  expect problems(scene) == [] and label_of(scene).plate == block_at(92, 86, 17, 10)
  expect lead_of(scene) == "(91, 90) to (32, 90)"

  scene.paint_cells(scene.paint.points_of(1), grid.bare)
  expect problems(scene) == ["Boat has no paint."]
  scene.paint_cells(block_at(20, 40, 2, 2).points(), 1)
  expect problems(scene) == ["Boat disappears from the raised picture."]
}

test "a label isn't put over a dot, or over all of another region" {
  is_dot = each(true, false)
  var scene = seascape()
  if is_dot {
    add_detail(edit scene, "Star", [[(30, 20)]])
  } else {
    _ = scene.add_region()
    scene.paint_cells(block_at(28, 18, 5, 5).points(), 3)
  }

  chosen = with_spot(scene, 30, 20)
  expect master_of(chosen).sheet == master_of(scene).sheet
  expect problems(chosen) == ["Sky's label isn't where you put it."]
}

test "a chosen label can take much of another region, with the usual warning" {
  scene = with_spot(picture_of([("Boat", hull), ("Rock", block_at(92, 37, 24, 18))]), 100, 45)
  expect label_of(scene).plate == block_at(92, 41, 17, 10)
  expect problems(scene) == ["Labels take more than a quarter of Rock."]
}

test "a region with a spot and no room for any label has both warnings" {
  parts = [Part { region: 1, spot: Point { x: 4, y: 4 } }]
  plan = Plan { paint: grid.Grid.filled_by(8, 8, (_, _) => 1), parts }
  expect master.make(plan).warnings == [:unlabeled(1), :misplaced(1)]
}

// Ten regions, of which the last is a wide shore. The first has no room for a label in the corner.
fn ten_regions(is_first_cornered: Bool) -> Picture {
  first = if is_first_cornered { block_at(0, 0, 3, 3) } else { block_at(140, 4, 8, 8) }
  isles = List.filled_by(8, i => ("Isle", block_at(8 + 19 * i, 40, 8, 8)))
  picture_of([("Speck", first)][..] + isles + [("Shore", block_at(0, 80, 160, 32))])
}

test "a chosen plate is as wide as its own number needs" {
  expect label_of(with_spot(ten_regions(false), 30, 95, region: 10), region: 10).plate
    == block_at(18, 91, 25, 10)

  // Here the shore's label is number 9, and only a plate for one digit fits on the second spot.
  x = each(30, 11)
  scene = with_spot(ten_regions(true), x, 95, region: 10)
  expect master_of(scene).sheet.number_of(10) == 9
  expect label_of(scene, region: 10).plate == block_at(x - 8, 91, 17, 10)
  expect problems(scene) == ["There's no room to label Speck."]
}
