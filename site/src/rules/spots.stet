// Puts a label on the spot that the educator chose for it, with a lead if it needs one.
import ./grid { Block, Grid, Point, RegionId, bare }
import ./layout { Layout, Placement, is_free, is_usable }
import ./plates { Needs, Way }
import ./sheet { Label }
import ./thin { Feature }

// Does nothing if the spot can't be used.
pub fn place(edit layout: Layout, spot: Point, region: RegionId, needs: Needs) {
  proved require needs.feature == layout.feature
  claim layout.follows(old layout)

  label = Label { region, plate: needs.plate_on(spot) }
  if not is_free(label, layout.sheet, layout.anchors) { return }
  if is_surrounded(label, layout.sheet.raised, layout.feature) {
    _ = layout.try_add(Placement { label, anchor: label.plate.grown(layout.feature) })
    return
  }

  options = Way.all.filter_map(way => lead_from(layout, spot, way, region, needs))
  for option in options.sorted_by(it => it.label.lead.map(lead => lead.length()) else 0) {
    if layout.try_add(option) { return }
  }
}

// The label's region is all round its plate, for `rim` cells. Anything may be under the plate.
fn is_surrounded(label: Label, raised: Grid, rim: Feature) -> Bool {
  proved require label.plate.left < label.plate.right and label.plate.top < label.plate.bottom
  claim result == sheet.is_ringed(label, raised, rim)

  around = label.plate.grown(rim)
  for y in around.top..around.bottom {
    for x in around.left..around.right {
      if not label.plate.has(x, y) and raised.at(x, y) != label.region { return false }
    }
  }

  true
}

// The label on this spot that has the shortest lead in one direction. If something is in that
// lead's way, it's in the way of any longer one too.
fn lead_from(layout: Layout, spot: Point, way: Way, region: RegionId, needs: Needs) -> Placement? {
  proved require needs.feature == layout.feature
  claim if result is some(found) {
    is_usable(found, layout.sheet, layout.anchors, layout.feature)
  }

  // The lead begins beside this cell of the plate.
  (plate, dx, dy) = (needs.plate_on(spot), way.dx, way.dy)
  x = if dx == 0 { spot.x } else if dx < 0 { plate.left } else { plate.right - 1 }
  y = if dy == 0 { spot.y } else if dy < 0 { plate.top } else { plate.bottom - 1 }
  for length in needs.least_lead()..grid.max_side {
    if layout.sheet.raised.at(x + dx * length, y + dy * length) != bare { continue }
    edge = Point { x: x + dx * (length + 1), y: y + dy * (length + 1) }
    anchor = fingertip_near(edge, way, region, layout.sheet.raised, layout.feature) else continue
    label = needs.led_label(region, edge, way, length)
    return if is_free(label, layout.sheet, layout.anchors) {
      Placement { label, anchor }
    } else {
      none
    }
  }

  none
}

// A chosen lead can arrive at a corner, so its region's fingertip may have to be off to one side.
fn fingertip_near(
  edge: Point,
  way: Way,
  region: RegionId,
  raised: Grid,
  feature: Feature,
) -> Block? {
  if raised.at(edge.x, edge.y) != region { return none }
  for shift in List.filled_by(feature, i => i - feature / 2).sorted_by(it => it.abs()) {
    start = if way.dx == 0 {
      Point { ..edge, x: edge.x + shift }
    } else {
      Point { ..edge, y: edge.y + shift }
    }

    if plates.fingertip_from(start, way, region, raised, feature) is some(block) { return block }
  }

  none
}
