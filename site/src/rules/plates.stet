// The shape of a label: how large its plate is, and where its lead and its lane go.
import ./grid { Block, Grid, Point, RegionId, block_at, cell_length }
import ./readers { Readers }
import ./sheet { Label, Lead }
import ./thin { Feature }

// Braille needs 3 mm of smooth paper round it, however narrow the readers' gap is.
const least_margin = 2

// The way that a lead runs, from its plate to its region. In a tie, the earlier one wins.
pub table Way | dx: Int | dy: Int {
  left        | -1      | 0
  right       | 1       | 0
  up          | 0       | -1
  down        | 0       | 1
}

// What one label needs, in cells.
pub data Needs { width: Int, height: Int, margin: Int, feature: Feature }
  where width > 0 and height > 0 and margin > 0

pub fn Needs.new(number: Int, readers: Readers) -> Needs {
  margin = max(readers.gap, least_margin)
  Needs {
    width: readers.lettering.width(number).ceil_div(cell_length) + 2 * margin,
    height: readers.lettering.height().ceil_div(cell_length) + 2 * margin,
    margin,
    feature: readers.feature,
  }
}

pub fn Needs.least_lead(self) -> Int { 2 * @margin }

pub fn Needs.plate_on(self, spot: Point) -> Block { block_from(spot, 0, 0, @width, @height) }

// A label whose lead runs this way for `length` cells, up to the region's cell at `edge`.
pub fn Needs.led_label(self, region: RegionId, edge: Point, way: Way, length: Int) -> Label {
  // The label is built backward from the edge.
  (dx, dy) = (-way.dx, -way.dy)
  to = Point { x: edge.x + dx, y: edge.y + dy }
  from = Point { x: edge.x + dx * length, y: edge.y + dy * length }
  breadth = 2 * @margin + 1
  lane = if dx == 0 {
    block_from(to, dx, dy, breadth, length)
  } else {
    block_from(to, dx, dy, length, breadth)
  }

  plate = block_from(Point { x: from.x + dx, y: from.y + dy }, dx, dy, @width, @height)
  Label { region, plate, lead: Lead { from, to, lane } }
}

// A fingertip's worth of the region, where a lead that ran this way to `start` would bring a
// reader.
pub fn fingertip_from(
  start: Point,
  way: Way,
  region: RegionId,
  raised: Grid,
  feature: Feature,
) -> Block? {
  block = block_from(start, way.dx, way.dy, feature, feature)
  if raised.is_filled(block, region) { block } else { none }
}

// A block that has `start` in the middle of one side, and goes from there in the given direction.
// With no direction it's centered on `start`. Any extra cell is on the right or below.
fn block_from(start: Point, dx: Int, dy: Int, width: Int, height: Int) -> Block {
  block_at(
    start.x - (width - 1) * (1 - dx) / 2,
    start.y - (height - 1) * (1 - dy) / 2,
    width,
    height,
  )
}
