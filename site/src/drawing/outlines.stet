// Traces the edge of a region as an SVG path, in tenths of a millimeter.
import ../rules/brushes { Position }
import ../rules/grid { Cell, Grid, Point, cell_length }
import ../rules/thin { Feature }
import ./notches { Notch, Notches }

// One straight line replaces at most this many corners of a staircase.
const longest_shortcut = 48

// A rounded corner begins at most this far from its tip, or nearer if the shape can't spare that.
const roundings = [45.0, 30.0, 15.0, 7.5]

// A curve is measured as this many straight lines.
const lines_in_curve = 8

// A closed path through corners of cells, which has its region on the right.
type Loop = List<Point>

// The `whole` way round a shape, and the parts of that which have a raised `edge`.
pub data Outline { whole: Text, edge: Text }

// Part of a loop, which either runs beside a detail's clearing all the way, or never does.
type Stretch { corners: List<Point>, is_cleared: Bool }

// Follows the cells exactly.
pub fn stepped(cells: Grid, region: Cell) -> Text {
  trace_loops(cells, region)
    .map(corners => "M {corners.map(written_corner).join(" L ")} Z")
    .join(" ")
}

// A finger would feel the grid's steps, so this straightens them and rounds the corners. It only
// ever cuts into the region, so gaps and labels keep all their room. Where a cut would leave a band
// too narrow for the smallest `feature`, it keeps the steps. There's no edge beside the cells that
// details have `cleared` of the region.
pub fn smooth(cells: Grid, region: Cell, feature: Feature, cleared: Grid) -> Outline {
  loops = trace_loops(cells, region)
  notches = Notches(loops.flat_map(corners => notches_in(corners)), feature)
  var whole = List<Text>(), edge = List<Text>()
  for corners in loops {
    stretches = stretches_of(corners, cleared, region)
    if stretches is [only] {
      path = rounded(straightened(corners, notches), notches)
      whole.push(path)
      if not only.is_cleared { edge.push(path) }
      continue
    }

    paths = stretches.map(it => smooth_between_ends(it.corners, corners, notches))
    whole.push("M {paths.join(" L ")} Z")
    for i, path in paths {
      if not stretches[i].is_cleared { edge.push("M {path}") }
    }
  }

  Outline { whole: whole.join(" "), edge: edge.join(" ") }
}

// Each stretch ends at the point where the next begins.
fn stretches_of(corners: [Point], cleared: Grid, region: Cell) -> List<Stretch> {
  var stretches = List<Stretch>()
  for index, from in corners {
    to = corner_at(corners, index + 1)
    (dx, dy) = ((to.x - from.x).clamp(-1, 1), (to.y - from.y).clamp(-1, 1))
    for step in 0..from.steps_to(to) {
      at = Point { x: from.x + step * dx, y: from.y + step * dy }
      is_cleared = cleared.at(at.x + (dx + dy - 1) / 2, at.y + (dy - dx - 1) / 2) == region
      is_new = stretches.last()?.is_cleared != is_cleared
      if not stretches.is_empty() and (is_new or step == 0) {
        stretches[stretches.size - 1].corners.push(at)
      }

      if is_new { stretches.push(Stretch { corners: [at], is_cleared }) }
    }
  }

  // The loop may have begun partway along one.
  is_parted = stretches.size > 1 and stretches.size % 2 == 1
  rest: List<Point> = if is_parted { stretches.remove(0).corners } else { [corners[0]] }
  stretches[stretches.size - 1].corners.append(rest)
  stretches
}

// The ends stay where they are, so that a region's own edge runs right up to a clearing.
fn smooth_between_ends(corners: [Point], whole_loop: [Point], notches: Notches) -> Text {
  // An end that's partway along a side would make the next corner look like a step to shave.
  first = if whole_loop.has(corners[0]) { 0 } else { 1 }
  last = max(first, corners.size - if whole_loop.has(corners[corners.size - 1]) { 1 } else { 2 })
  kept = corners[..first] + straightened_between(corners, first, last, notches) + corners[last..]
  List
    .filled_by(kept.size, i => {
      if 0 < i < kept.size - 1 { turn_at(kept, i, notches) } else { written_corner(kept[i]) }
    })
    .join(" L ")
}

fn on_paper(corner: Point) -> Position {
  Position { x: F64(corner.x * cell_length), y: F64(corner.y * cell_length) }
}

fn written_corner(corner: Point) -> Text { "{corner.x * cell_length} {corner.y * cell_length}" }

fn trace_loops(cells: Grid, region: Cell) -> List<Loop> {
  var loops = List<Loop>(), followed = Set<Point>()
  for point in cells.points_of(region) {
    has_top_edge = cells.at(point.x, point.y - 1) != region
    if has_top_edge and not followed.has(point) {
      loops.push(trace_loop(cells, point, edit followed))
    }
  }

  loops
}

// Sets out along the top of the cell at `start`, and notes each cell whose top it follows.
fn trace_loop(cells: Grid, start: Point, edit followed: Set<Point>) -> Loop {
  region = cells.at(start.x, start.y)
  var corners: Loop = [start], at = start, dx = 1, dy = 0
  loop {
    if dx == 1 { followed.add(at) }
    at = Point { x: at.x + dx, y: at.y + dy }
    ahead_right = cells.at(at.x + (dx - dy - 1) / 2, at.y + (dy + dx - 1) / 2)
    ahead_left = cells.at(at.x + (dx + dy - 1) / 2, at.y + (dy - dx - 1) / 2)
    if ahead_right == region and ahead_left != region { continue }
    (dx, dy) = if ahead_right == region { (dy, -dx) } else { (-dy, dx) }
    if at == start and dx == 1 { return corners }
    corners.push(at)
  }
}

// This is positive if `middle` sticks out of the region, beyond the line from `from` to `to`.
fn bulge(from: Point, middle: Point, to: Point) -> Int {
  (middle.x - from.x) * (to.y - from.y) - (middle.y - from.y) * (to.x - from.x)
}

fn corner_at(corners: [Point], index: Int) -> Point { corners[index.floor_mod(corners.size)] }

// Whether this corner is just the tip of a step in a staircase.
fn is_step(corners: [Point], index: Int) -> Bool {
  (before, here, after) =
    (corner_at(corners, index - 1), corner_at(corners, index), corner_at(corners, index + 1))
  bulge(before, here, after) > 0 and min(here.steps_to(before), here.steps_to(after)) == 1
}

fn notches_in(corners: [Point]) -> List<Notch> {
  var found = List<Notch>()
  for index, here in corners {
    (before, after) = (corner_at(corners, index - 1), corner_at(corners, index + 1))
    if bulge(before, here, after) >= 0 { continue }
    heading = F64(after.y - before.y).sign().atan2(F64(after.x - before.x).sign())
    found.push(Notch { at: on_paper(here), heading })
  }

  found
}

fn straightened(corners: [Point], notches: Notches) -> Loop {
  var first = 0
  while first < corners.size and is_step(corners, first) { first += 1 }
  straightened_between(corners, first, first + corners.size, notches)
}

// The corners to keep, from `first` until just before `last`.
fn straightened_between(corners: [Point], first: Int, last: Int, notches: Notches) -> List<Point> {
  var kept = List<Point>(), from = first
  while from < last {
    kept.push(corner_at(corners, from))
    var to = min(from + longest_shortcut, last)
    while to > from + 1 {
      if (to == last or not is_step(corners, to)) and is_shortcut(corners, from, to, notches) {
        break
      }

      to -= 1
    }

    from = to
  }

  kept
}

// Whether a straight line between two corners only shaves the tips off the steps between them,
// and leaves the shape wide enough.
fn is_shortcut(corners: [Point], from: Int, to: Int, notches: Notches) -> Bool {
  (start, end) = (corner_at(corners, from), corner_at(corners, to))
  for index in from + 1..to {
    if not (0 <= bulge(start, corner_at(corners, index), end) < start.steps_to(end)) {
      return false
    }
  }

  not notches.pinch_line(on_paper(start), on_paper(end))
}

fn rounded(corners: [Point], notches: Notches) -> Text {
  "M {List.filled_by(corners.size, index => turn_at(corners, index, notches)).join(" L ")} Z"
}

// Only the corners that stick out are rounded, since rounding the others would add to the region.
fn turn_at(corners: [Point], index: Int, notches: Notches) -> Text {
  (before, here, after) =
    (corner_at(corners, index - 1), corner_at(corners, index), corner_at(corners, index + 1))
  if bulge(before, here, after) > 0 and curve_round(before, here, after, notches) is some(curve) {
    "{written(curve.from)} Q {written_corner(here)} {written(curve.to)}"
  } else {
    written_corner(here)
  }
}

// A quadratic curve, which bends toward `tip`.
type Curve { from: Position, tip: Position, to: Position }

fn Curve.positions(self) -> List<Position> {
  List.filled_by(lines_in_curve + 1, step => {
    share = F64(step) / F64(lines_in_curve)
    between(between(@from, @tip, share), between(@tip, @to, share), share)
  })
}

// The widest curve that leaves the shape wide enough, if any does.
fn curve_round(before: Point, here: Point, after: Point, notches: Notches) -> Curve? {
  tip = on_paper(here)
  for reach in roundings {
    curve = Curve {
      from: partway(tip, on_paper(before), reach),
      tip,
      to: partway(tip, on_paper(after), reach),
    }

    if not notches.pinch_curve(curve.positions()) { return curve }
  }

  none
}

fn partway(from: Position, to: Position, reach: F64) -> Position {
  between(from, to, min(0.5, reach / (to.x - from.x).hypot(to.y - from.y)))
}

fn between(from: Position, to: Position, share: F64) -> Position {
  Position { x: from.x + share * (to.x - from.x), y: from.y + share * (to.y - from.y) }
}

fn written(position: Position) -> Text { "{position.x.to_fixed(1)} {position.y.to_fixed(1)}" }
