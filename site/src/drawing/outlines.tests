import ../rules/brushes { Position }
import ../rules/clearings
import ../rules/necks
import ../rules/pieces
import ../rules/readers { Readers }
import ../rules/sketches { Offset, Patch, Scribbles, patchwork, scribbled, sketch }
import ../rules/thin { Feature }
import ./rulers { mix, positions_along }

// The cleared cells of a picture that has no details.
fn blank_like(cells: Grid) -> Grid { Grid.blank(cells.width, cells.height) }

fn smooth_path(cells: Grid, region: Cell, feature: Feature) -> Text {
  smooth(cells, region, feature, blank_like(cells)).whole
}

test "a stepped outline goes round a region, and the other way round its hole" {
  ring = sketch(["111", "1.1", "111"])
  expect stepped(ring, 1) == "M 0 0 L 45 0 L 45 45 L 0 45 Z M 15 30 L 30 30 L 30 15 L 15 15 Z"
  expect stepped(ring, 2) == ""
}

test "a staircase becomes one line" {
  stairs = sketch(["11....", "11....", "111...", "1111..", "111111", "111111"])
  steps = trace_loops(stairs, 1)[0]
  corners = straightened(steps, Notches(notches_in(steps), 2)).map(it => (it.x, it.y))
  expect corners == [(0, 0), (2, 0), (2, 2), (4, 4), (6, 4), (6, 6), (0, 6)]
}

test "a smooth outline never strays out of its region's cells" (
  patches: List<Patch>,
  strokes: List<Patch>,
  feature: Feature,
) {
  cells = shapes_of(patches, strokes)
  for region in 1..=5 {
    for position in positions_along(smooth_path(cells, region, feature)) {
      expect is_on(cells, region, position)
    }
  }
}

// A texture shows wherever its outline winds round. So a hole that was left out, or that ran the
// wrong way, would put texture on a label.
test "a smooth outline goes round all of its region but the edge, and round nothing else" (
  patches: List<Patch>,
  strokes: List<Patch>,
  feature: Feature,
) {
  cells = shapes_of(patches, strokes)
  var enclosed = Set<Point>()
  for region in 1..=5 {
    positions = smooth_path(cells, region, feature)
      .split('Z')
      .list()
      .map(loop_path => positions_along("{loop_path} Z"))
    for y in 0..cells.height {
      crossings = crossings_at(positions, F64(y * 15) + 7.5)
      for x in 0..cells.width {
        winding = crossings.sum(((at, way)) => if at < F64(x * 15) + 7.5 { way } else { 0 })
        if cells.at(x, y) != region { expect winding == 0 }
        if cells.is_filled(grid.square(x - 1, y - 1, 3), region) { expect winding == 1 }
        if winding == 1 { enclosed.add(Point { x, y }) }
      }
    }
  }

  // Smoothing shaves a small piece, but never away.
  for piece in pieces.all(cells) { expect piece.any(point => enclosed.has(point)) }
}

type Spare = Int where 0 <= it <= 2
type Turns = List<(Offset, Offset)> where it.size <= 3

// A band that's `spare` cells wider than the smallest feature, from a square nib or a round one.
data Band { start: (Offset, Offset), turns: Turns, spare: Spare, is_round: Bool }
type Bands = List<Band> where it.size <= 2

fn painted_bands(bands: [Band], feature: Feature) -> Grid {
  var paint = Grid.blank(56, 56)
  for band in bands {
    size = feature + band.spare
    path = ([band.start][..] + band.turns).map(((x, y)) => brushes.middle_of(Point { x, y }))
    nib = List.filled_by(size * size, i => Point { x: i % size, y: i / size })
    covered = if band.is_round {
      brushes.along(path, F64(size) * 1.3)
    } else {
      brushes.along(path, 1.0)
        .flat_map(at => nib.map(it => Point { x: at.x + it.x, y: at.y + it.y }))
    }

    for point in covered { paint.set(point, 1) }
  }

  thin.trim(paint, feature)
}

test "no band is drawn more than 0.75 mm under the smallest feature, except at a marked neck" (
  first: Band,
  others: Bands,
  feature: Feature,
) {
  set_time_limit(120s)
  cells = painted_bands([first][..] + others, feature)
  expect_wide_enough(cells, feature, blank_like(cells))
}

type Radius = Int where 4 <= it <= 26
type Tenths = Int where 0 <= it <= 9

// A thin ring slants every way, and has necks with short bands between them.
test "nor is a curved one" (radius: Radius, feature: Feature, extra: Tenths, shift: Tenths) {
  set_time_limit(120s)
  (middle, width) = (32.0 + F64(shift) / 10.0, F64(feature) * (1.0 + F64(extra) / 20.0))
  ring = Grid.filled_by(64, 64, (x, y) => {
    from_middle = (F64(x) - middle).hypot(F64(y) - 32.0)
    if (from_middle - F64(radius)).abs() < width / 2.0 { 1 } else { grid.bare }
  })

  expect_wide_enough(thin.trim(ring, feature), feature, blank_like(ring))
}

test "a neck doesn't excuse the band that leads to it" {
  cells = sketch(["111111111111....", "1111111111111111", "............1111"])
  expect_wide_enough(cells, 2, blank_like(cells))
}

fn expect_wide_enough(cells: Grid, feature: Feature, cleared: Grid) {
  marked = necks.find(cells, feature)
  for (from, to) in rulers.narrow_places(
    smooth(cells, 1, feature, cleared).whole,
    F64(feature * 15) - 7.5,
  ) {
    across = List.filled_by(19, i => mix(from, to, F64(i + 1) / 20.0))

    // Two edges can also have a slit between them.
    if not across.all(position => is_on(cells, 1, position)) { continue }

    // The mouth of a neck is narrow too.
    middle = Position { x: across[9].x / 15.0, y: across[9].y / 15.0 }.cell()
    expect marked.count_in(grid.square(middle.x, middle.y, 1).grown(feature / 2), 1) > 0
  }
}

type Run = Int where 1 <= it <= 30

test "a band that has a cell to spare is as smooth as it can be" (run: Run, feature: Feature) {
  nibs = List.filled_by(60, i => grid.square(i, i / run, feature + 1))
  cells = Grid.filled_by(70, 70, (x, y) => if nibs.any(it => it.has(x, y)) { 1 } else { grid.bare })

  unhindered = Notches([], feature)
  steps = trace_loops(cells, 1)[0]
  expect smooth_path(cells, 1, feature) == rounded(straightened(steps, unhindered), unhindered)
}

test "an edge stops square at a clearing, and doesn't go round one" {
  cells = sketch(["111..", "111..", "111..", ".....", "....."])
  cleared = sketch(["...11", "...11", ".....", ".....", "....."])
  expect smooth(cells, 1, 2, cleared).edge
    == "M 45 30 L 45.0 37.5 Q 45 45 22.5 45.0 L 22.5 45.0 Q 0 45 0.0 22.5 L 0.0 22.5 Q 0 0 22.5 0.0 L 45 0"

  ring = Grid.filled_by(9, 9, (x, y) => if grid.square(3, 3, 3).has(x, y) { grid.bare } else { 1 })
  solid = Grid.filled_by(9, 9, (_, _) => 1)
  expect smooth(ring, 1, 3, solid.outside(ring)).edge == smooth_path(solid, 1, 3)
}

test "a band keeps its width when a clearing takes only some of its end" {
  band = Grid.filled_by(42, 3, (x, _) => if x < 40 { 1 } else { grid.bare })
  row = each(0..3)
  cleared = Grid.filled_by(42, 3, (x, y) => if x >= 40 and y != row { 1 } else { grid.bare })
  expect rulers.narrow_places(smooth(band, 1, 3, cleared).whole, 44.9).is_empty()
}

test "among details, an outline stays in its cells, and has an edge just where it had one" (
  patches: List<Patch>,
  strokes: List<Patch>,
  scribbles: Scribbles,
  readers: Readers,
) {
  set_time_limit(120s)
  shapes = thin.trim(shapes_of(patches, strokes), readers.feature)
  cells = clearings.leave(shapes, scribbled(scribbles, readers.feature), readers)
  cleared = shapes.outside(cells)
  for region in 1..=5 {
    outline = smooth(cells, region, readers.feature, cleared)
    edge = positions_along(outline.edge)
    on_edge = Set.of(edge.map(written))

    // Smoothing moves an outline by up to a cell and a half.
    for position in edge { expect not shapes.is_filled(cells_round(position), region) }

    for position in positions_along(outline.whole) {
      expect is_on(cells, region, position)
      if cleared.count_in(cells_round(position), region) == 0 {
        expect on_edge.has(written(position))
      }
    }
  }
}

fn cells_round(position: Position) -> grid.Block {
  cell = Position { x: position.x / 15.0, y: position.y / 15.0 }.cell()
  grid.square(cell.x, cell.y, 1).grown(2)
}

test "a band beside a clearing is drawn wide enough too" (
  first: Band,
  scribbles: Scribbles,
  readers: Readers,
) {
  set_time_limit(120s)
  shapes = painted_bands([first], 8)
  cells = clearings.leave(shapes, scribbled(scribbles, readers.feature), readers)
  expect_wide_enough(cells, readers.feature, shapes.outside(cells))
}

// Where loops cross a level line, and whether each is going up (1) or down (-1) there.
fn crossings_at(loops: [List<Position>], y: F64) -> List<(F64, Int)> {
  var found = List<(F64, Int)>()
  for positions in loops {
    for i, from in positions {
      to = positions[(i + 1) % positions.size]
      if (from.y <= y) == (to.y <= y) { continue }
      found.push(
        (mix(from, to, (y - from.y) / (to.y - from.y)).x, if to.y < from.y { 1 } else { -1 })
      )
    }
  }

  found
}

// Rectangles, and then slanting strokes of a round brush.
fn shapes_of(patches: [Patch], strokes: [Patch]) -> Grid {
  var paint = patchwork(patches)
  for it in strokes {
    ends = [
      Position { x: F64(it.left), y: F64(it.top) },
      Position { x: F64(it.width), y: F64(it.height) },
    ]
    for point in brushes.along(ends, F64(it.cell * 3 + 3)) { paint.set(point, it.cell) }
  }

  thin.trim(paint, 2)
}

// The path's numbers are rounded to a hundredth of a millimeter, so this allows that much.
fn is_on(cells: Grid, region: Cell, position: Position) -> Bool {
  [(-0.1, -0.1), (0.1, -0.1), (-0.1, 0.1), (0.1, 0.1)].any(((dx, dy)) => {
    point = Position { x: (position.x + dx) / 15.0, y: (position.y + dy) / 15.0 }.cell()
    cells.at(point.x, point.y) == region
  })
}
