// Traces the edge of a region as an SVG path, in tenths of a millimeter.
import ../rules/grid { Cell, Grid, Point, cell_length }

// One straight line replaces at most this many corners of a staircase.
const longest_shortcut = 48

// A rounded corner begins at most this far from its tip.
const widest_rounding = 45.0

// A closed path through corners of cells, which has its region on the right.
type Loop = List<Point>

// Follows the cells exactly.
pub fn stepped(cells: Grid, region: Cell) -> Text {
  trace_loops(cells, region).map(corners => "M {corners.map(position).join(" L ")} Z").join(" ")
}

// A finger would feel the grid's steps, so this straightens them and rounds the corners. It only
// ever cuts into the region, so gaps and labels keep all their room.
pub fn smooth(cells: Grid, region: Cell) -> Text {
  trace_loops(cells, region).map(corners => rounded(straightened(corners))).join(" ")
}

fn position(corner: Point) -> Text { "{corner.x * cell_length} {corner.y * cell_length}" }

fn trace_loops(cells: Grid, region: Cell) -> List<Loop> {
  var loops = List<Loop>(), followed = Set<Point>()
  for point in cells.points_of(region) {
    has_top_edge = cells.at(point.x, point.y - 1) != region
    if has_top_edge and not followed.has(point) {
      loops.push(trace_loop(cells, point, edit followed))
    }
  }

  loops
}

// Sets out along the top of the cell at `start`, and notes each cell whose top it follows.
fn trace_loop(cells: Grid, start: Point, edit followed: Set<Point>) -> Loop {
  region = cells.at(start.x, start.y)
  var corners: Loop = [start], at = start, dx = 1, dy = 0
  loop {
    if dx == 1 { followed.add(at) }
    at = Point { x: at.x + dx, y: at.y + dy }
    ahead_right = cells.at(at.x + (dx - dy - 1) / 2, at.y + (dy + dx - 1) / 2)
    ahead_left = cells.at(at.x + (dx + dy - 1) / 2, at.y + (dy - dx - 1) / 2)
    if ahead_right == region and ahead_left != region { continue }
    (dx, dy) = if ahead_right == region { (dy, -dx) } else { (-dy, dx) }
    if at == start and dx == 1 { return corners }
    corners.push(at)
  }
}

// This is positive if `middle` sticks out of the region, beyond the line from `from` to `to`.
fn bulge(from: Point, middle: Point, to: Point) -> Int {
  (middle.x - from.x) * (to.y - from.y) - (middle.y - from.y) * (to.x - from.x)
}

fn corner_at(corners: [Point], index: Int) -> Point { corners[index.floor_mod(corners.size)] }

// Whether this corner is just the tip of a step in a staircase.
fn is_step(corners: [Point], index: Int) -> Bool {
  (before, here, after) =
    (corner_at(corners, index - 1), corner_at(corners, index), corner_at(corners, index + 1))
  bulge(before, here, after) > 0 and min(here.steps_to(before), here.steps_to(after)) == 1
}

fn straightened(corners: [Point]) -> Loop {
  var first = 0
  while first < corners.size and is_step(corners, first) { first += 1 }
  var kept = Loop(), from = first
  while from < first + corners.size {
    kept.push(corner_at(corners, from))
    var to = min(from + longest_shortcut, first + corners.size)
    while to > from + 1 and (is_step(corners, to) or not is_shortcut(corners, from, to)) { to -= 1 }
    from = to
  }

  kept
}

// Whether a straight line between two corners only shaves the tips off the steps between them.
fn is_shortcut(corners: [Point], from: Int, to: Int) -> Bool {
  (start, end) = (corner_at(corners, from), corner_at(corners, to))
  for index in from + 1..to {
    if not (0 <= bulge(start, corner_at(corners, index), end) < start.steps_to(end)) {
      return false
    }
  }

  true
}

// Only the corners that stick out are rounded, since rounding the others would add to the region.
fn rounded(corners: [Point]) -> Text {
  var parts = List<Text>()
  for index, here in corners {
    (before, after) = (corner_at(corners, index - 1), corner_at(corners, index + 1))
    if bulge(before, here, after) > 0 {
      parts.push("{partway(here, before)} Q {position(here)} {partway(here, after)}")
    } else {
      parts.push(position(here))
    }
  }

  "M {parts.join(" L ")} Z"
}

fn partway(from: Point, to: Point) -> Text {
  (run, rise) = (F64((to.x - from.x) * cell_length), F64((to.y - from.y) * cell_length))
  share = min(0.5, widest_rounding / run.hypot(rise))
  (x, y) = (F64(from.x * cell_length) + share * run, F64(from.y * cell_length) + share * rise)
  "{x.to_fixed(1)} {y.to_fixed(1)}"
}
