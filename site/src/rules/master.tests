import ./grid { bare }
import ./lettering { Lettering }
import ./pieces
import ./plan { Part }
import ./sketches { Patch, patchwork }

fn plan_of(patches: [Patch], readers: Readers = Readers {}) -> Plan {
  paint = patchwork(patches)
  parts = List.filled_by(5, i => Part { region: i + 1 }).filter(part => paint.has(part.region))
  Plan { paint, parts, readers }
}

const sky = Patch { left: 0, top: 0, width: 40, height: 24, cell: 1 }
const sea = Patch { left: 0, top: 24, width: 40, height: 24, cell: 2 }

test "two large regions are labeled in order, with no warnings" {
  made = make(plan_of([sky, sea]))
  expect made.warnings == []
  expect made.sheet.key().map(entry => (entry.number, entry.region)) == [(1, 1), (2, 2)]
}

test "a region that a wider gap wears away is reported, and gets no number" {
  patches = [sky, Patch { ..sea, cell: 3 }, Patch { ..sea, height: 5 }]
  expect not make(plan_of(patches)).warnings.has(:vanished(2))
  made = make(plan_of(patches, readers: Readers { gap: 3 }))
  expect made.warnings == [:vanished(2)]
  expect made.sheet.number_of(2) is none and made.sheet.number_of(3) == 2
}

test "neighbors that are pinned to alike textures are reported" {
  parts = [Part { region: 2, pinned: :waves }, Part { region: 1, pinned: :zigzags }]
  expect make(Plan { paint: patchwork([sky, sea]), parts }).warnings == [:alike(1, 2)]
}

test "a region with no room for its label is reported" {
  paint = Grid.filled_by(8, 8, (_, _) => 1)
  expect make(Plan { paint, parts: [Part { region: 1 }] }).warnings == [:unlabeled(1)]
}

test "a region that hasn't been painted is reported" {
  expect make(Plan { paint: patchwork([]), parts: [Part { region: 3 }] }).warnings
    == [:unpainted(3)]
}

test "every label is ringed by its own region, or has a lead that ends at it" (
  patches: List<Patch>,
  readers: Readers,
) {
  labeled = make(plan_of(patches, readers: readers)).sheet
  for label in labeled.labels {
    if label.lead is some(lead) {
      (dx, dy) = ((lead.to.x - lead.from.x).clamp(-1, 1), (lead.to.y - lead.from.y).clamp(-1, 1))
      expect labeled.raised.at(lead.to.x + dx, lead.to.y + dy) == label.region
      expect label.plate.has(lead.from.x - dx, lead.from.y - dy)
    } else {
      ring = label.plate.grown(1)
      own = labeled.raised.points_of(label.region).count(point => ring.has(point.x, point.y))
      expect own == ring.area() - label.plate.area()
    }
  }
}

test "no painted piece goes missing without a warning about its region" (
  patches: List<Patch>,
  readers: Readers,
) {
  plan = plan_of(patches, readers: readers)
  made = make(plan)
  for piece in pieces.all(plan.paint) {
    if piece.any(point => made.sheet.raised.at(point.x, point.y) != bare) { continue }
    region = plan.paint.at(piece[0].x, piece[0].y)
    expect made.warnings.any(
      it => it == :vanished(region) or it == :thin(region) or it == :cut_by_label(region)
    )
  }
}

test "a label that has to cut through another region is reported" {
  // The dot's only way out is down, across the bar.
  paint = Grid.filled_by(21, 60, (x, y) => {
    if 9 <= x < 12 and y < 3 { 2 } else if 5 <= y < 8 or y >= 30 { 1 } else { bare }
  })

  parts = [Part { region: 1 }, Part { region: 2 }]
  readers = Readers { lettering: :braille }  // Two larger labels wouldn't fit on this grid.
  expect make(Plan { paint, parts, readers }).warnings == [:cut_by_label(1)]
}

test "a neck of one cell between two wide parts is reported" {
  upper = Patch { left: 0, top: 0, width: 24, height: 24, cell: 1 }
  readers = Readers { feature: 8, lettering: :braille }
  made = make(plan_of([upper, Patch { ..upper, left: 24, top: 23 }], readers: readers))
  expect made.warnings == [:neck(1)]
}

type Overlap = Int where 0 <= it <= 8

// Two squares overlap at a corner, so the neck between them is the overlap's diagonal.
test "a neck is reported exactly when it's narrower than the smallest feature, to the nearest cell" (
  feature: thin.Feature,
  across: Overlap,
  down: Overlap,
  is_mirrored: Bool,
) {
  upper = Patch { left: 0, top: 0, width: 24, height: 24, cell: 1 }
  squares = patchwork([upper, Patch { ..upper, left: 24 - across, top: 24 - down }])
  paint = Grid.filled_by(48, 48, (x, y) => squares.at(if is_mirrored { 47 - x } else { x }, y))
  readers = Readers { feature, gap: 1, lettering: :numerals }
  made = make(Plan { paint, parts: [Part { region: 1 }], readers })
  is_narrow = F64(across).hypot(F64(down)).round() < F64(feature)
  expect made.warnings == if is_narrow { [:neck(1)] } else { [] }
}

// A fingertip fits on each of this band's steps, but it's narrower between them.
test "a slanting band of 2 mm is reported when the smallest feature is 3 mm" {
  paint = Grid.filled_by(48, 48, (x, y) => if (x - y).abs() <= 1 or y >= 24 { 1 } else { bare })
  readers = Readers { feature: 2, lettering: :numerals }
  expect make(Plan { paint, parts: [Part { region: 1 }], readers }).warnings == [:neck(1)]
}

test "one star's label doesn't wipe out another star" {
  stars = [(14, 18), (9, 6), (32, 11), (0, 22)]
  paint = Grid.filled_by(40, 40, (x, y) => {
    (stars.find_where(((left, top)) => grid.square(left, top, 5).has(x, y)) else 4) + 1
  })

  made = make(Plan { paint, parts: List.filled_by(5, i => Part { region: i + 1 }) })
  for star in 1..=4 { expect made.sheet.raised.has(star) }
}

// The `ring` is so many cells thick, round a dot that's too small to hold its own label.
fn haloed_dot(ring: Int, radius: Int) -> Grid {
  Grid.filled_by(64, 64, (x, y) => {
    distance = max((x - 32).abs(), (y - 32).abs())
    if distance < radius { 2 } else if 0 <= distance - radius - 2 < ring { 1 } else { bare }
  })
}

test "a label that cuts a ring open is reported, though the ring is still one piece" {
  made = make(Plan { paint: haloed_dot(3, 5), parts: [Part { region: 1 }, Part { region: 2 }] })
  expect made.warnings == [:cut_by_label(1)]
}

type Thickness = Int where 3 <= it <= 26
type Radius = Int where 2 <= it <= 12

test "there's a warning exactly when a finger can get out of a ring without crossing it" (
  ring: Thickness,
  radius: Radius,
  lettering: Lettering,
  is_dot_first: Bool,
) {
  first: RegionId = if is_dot_first { 2 } else { 1 }
  parts = [Part { region: first }, Part { region: 3 - first }]
  paint = haloed_dot(min(ring, 29 - radius), radius)
  made = make(Plan { paint, parts, readers: Readers { lettering } })
  wall = Grid.filled_by(64, 64, (x, y) => if made.sheet.raised.at(x, y) == 1 { 1 } else { bare })
  is_open = pieces.piece_at(wall, grid.Point { x: 32, y: 32 }).has(grid.Point { x: 0, y: 0 })
  expect made.warnings.has(:cut_by_label(1)) == is_open
}

test "labels can both cut through a region and take more than a quarter of it" {
  // The dot's only way out is down, across the short bar.
  paint = Grid.filled_by(21, 60, (x, y) => {
    if 9 <= x < 12 and y < 3 { 2 } else if 5 <= y < 8 and 2 <= x < 19 { 1 } else { bare }
  })

  parts = [Part { region: 2 }, Part { region: 1 }]
  made = make(Plan { paint, parts, readers: Readers { lettering: :braille } })
  expect made.warnings.has(:cut_by_label(1)) and made.warnings.has(:covered_by_labels(1))
}
