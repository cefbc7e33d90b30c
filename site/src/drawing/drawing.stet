// A black-and-white page. The screen and the exported files are both drawn from one of these.
// Lengths are in tenths of a millimeter.
import ../rules/grid { Block, Point, RegionId, cell_length }
import ../rules/lettering { Lettering, Stroke }
import ../rules/master { Master }
import ../rules/readers { Readers }
import ../rules/sheet { Label }
import ../rules/textures { Texture }
import ./detail_ink
import ./outlines
import ./patterns

// This leaves room round the picture for the widest gap, the frame and the corner mark.
const margin = 120

// An area's edge is drawn this wide and then clipped to the area, so half of it shows.
pub const edge_width = 20

pub const print_size = 48

const line_width = 8
const corner_mark_width = 28
const corner_mark_length = 150

// A shape that's filled with a texture, and has a raised `edge` along some or all of its outline.
pub data Area { key id: Int, outline: Text, edge: Text, texture: Texture, fill: Stroke }

// A line of ordinary type, for sighted readers.
pub data Print { text: Text, left: Int, baseline: Int }

pub data Drawing {
  bounds: Block,
  areas: List<Area> = [],
  strokes: List<Stroke> = [],
  prints: List<Print> = [],
}

pub fn view_box(bounds: Block) -> Text {
  "{bounds.left} {bounds.top} {bounds.right - bounds.left} {bounds.bottom - bounds.top}"
}

// The page for a grid, whose top left corner is at zero.
pub fn page_for(cells: grid.Grid) -> Block { extent(cells).grown(margin) }

pub fn extent(cells: grid.Grid) -> Block {
  grid.block_at(0, 0, cells.width * cell_length, cells.height * cell_length)
}

pub fn of_master(made: Master, readers: Readers) -> Drawing {
  // A region is drawn exactly when it's raised, and in the texture that the warnings are about.
  claim every region: RegionId {
    result.areas.any(area => area.id == region) == made.sheet.raised.has(region)
  }

  claim every area in result.areas { is_true_to(area, made, readers) }

  // Every label is drawn, with the number that it has in the key.
  claim every i in 0..made.sheet.labels.size {
    every stroke in label_ink(made.sheet.labels[i], i + 1, readers.lettering) {
      result.strokes.has(stroke)
    }
  }

  // So is every line and dot, with nothing to clip it.
  claim every detail in made.details {
    every stroke in detail_ink.strokes(detail, made.sheet.raised, readers.feature) {
      result.strokes.has(stroke)
    }
  }

  raised = made.sheet.raised
  var page = Drawing {
    bounds: page_for(raised),
    strokes: frame(extent(raised).grown(readers.gap * cell_length)),
  }

  for region in 1..=grid.max_regions {
    if raised.has(region) { page.areas.push(area_of(made, region, readers)) }
  }

  for index, label in made.sheet.labels {
    page.strokes.append(label_ink(label, index + 1, readers.lettering))
  }

  for detail in made.details {
    page.strokes.append(detail_ink.strokes(detail, raised, readers.feature))
  }

  page
}

// The area has its region's outline, and is filled with that region's texture.
spec fn is_true_to(area: Area, made: Master, readers: Readers) -> Bool {
  1 <= area.id <= grid.max_regions
    and area.texture == made.texture(area.id)
    and outlines.Outline { whole: area.outline, edge: area.edge }
      == outlines.smooth(made.sheet.raised, area.id, readers.feature, made.cleared)
    and area.fill == patterns.cover(area.texture, bounds_of(made.sheet.raised.points_of(area.id)))
}

fn area_of(made: Master, region: RegionId, readers: Readers) -> Area {
  texture = made.texture(region)
  fill = patterns.cover(texture, bounds_of(made.sheet.raised.points_of(region)))
  outline = outlines.smooth(made.sheet.raised, region, readers.feature, made.cleared)
  Area { id: region, outline: outline.whole, edge: outline.edge, texture, fill }
}

// The points are in reading order, and there's at least one.
fn bounds_of(points: [Point]) -> Block {
  var left = points[0].x, right = points[0].x
  for point in points { (left, right) = (min(left, point.x), max(right, point.x)) }
  Block {
    left: left * cell_length,
    top: points[0].y * cell_length,
    right: (right + 1) * cell_length,
    bottom: (points[points.size - 1].y + 1) * cell_length,
  }
}

// A line just outside `inner`, with a thick top right corner that tells a reader which way is up.
fn frame(inner: Block) -> List<Stroke> {
  line = inner.grown(line_width / 2)
  mark = inner.grown(corner_mark_width / 2)
  [
    Stroke {
      path: "M{line.left} {line.top}H{line.right}V{line.bottom}H{line.left}Z",
      width: line_width,
    },
    Stroke {
      path: "M{mark.right - corner_mark_length} {mark.top}H{mark.right}v{corner_mark_length}",
      width: corner_mark_width,
    },
  ]
}

fn label_ink(label: Label, number: Int, style: Lettering) -> List<Stroke> {
  left = ((label.plate.left + label.plate.right) * cell_length - style.width(number)) / 2
  top = ((label.plate.top + label.plate.bottom) * cell_length - style.height()) / 2
  var strokes = style.draw(number, left, top)
  if label.lead is some(lead) {
    strokes.push(Stroke { path: "M {middle(lead.from)} L {middle(lead.to)}", width: line_width })
  }

  strokes
}

fn middle(cell: Point) -> Text {
  "{cell.x * cell_length + cell_length / 2} {cell.y * cell_length + cell_length / 2}"
}
