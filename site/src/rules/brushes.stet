// Works out which cells a gesture covers. A cell is covered if its middle is.
import ./grid { Point }

// A position on the grid, in cells, which can be anywhere within a cell.
pub data Position { x: F64, y: F64 }

pub fn Position.cell(self) -> Point { Point { x: whole(@x), y: whole(@y) } }

pub fn middle_of(point: Point) -> Position {
  Position { x: F64(point.x) + 0.5, y: F64(point.y) + 0.5 }
}

// A pointer can be dragged far off the grid, where there's nothing to paint.
fn whole(coordinate: F64) -> Int { coordinate.floor().to_int_clamped(-1, grid.max_side) }

// The cells under a round brush that follows a path. A cell may be listed more than once.
pub fn along(path: [Position], width: F64) -> List<Point> {
  radius = width / 2.0
  var covered = List<Point>()
  for i, to in path {
    from = path[max(i - 1, 0)]
    for y in whole(min(from.y, to.y) - radius)..=whole(max(from.y, to.y) + radius) {
      for x in whole(min(from.x, to.x) - radius)..=whole(max(from.x, to.x) + radius) {
        point = Point { x, y }
        if distance_to_segment(middle_of(point), from, to) <= radius { covered.push(point) }
      }
    }
  }

  covered
}

pub fn distance_to_segment(position: Position, from: Position, to: Position) -> F64 {
  (run, rise) = (to.x - from.x, to.y - from.y)
  (x, y) = (position.x - from.x, position.y - from.y)
  squared_length = run * run + rise * rise
  share = if squared_length == 0.0 {
    0.0
  } else {
    ((x * run + y * rise) / squared_length).clamp(0.0, 1.0)
  }

  (x - share * run).hypot(y - share * rise)
}

// The cells inside an outline, whose last corner is joined to its first.
pub fn inside(corners: [Position]) -> List<Point> {
  var covered = List<Point>()
  for y in 0..grid.max_side {
    for span in crossings(corners, F64(y) + 0.5).chunks(2) {
      for x in whole(span[0] + 0.5)..whole(span[1] + 0.5) { covered.push(Point { x, y }) }
    }
  }

  covered
}

// Where an outline crosses a level line, from left to right. There's always an even number.
fn crossings(corners: [Position], y: F64) -> List<F64> {
  var found = List<F64>()
  for i, from in corners {
    to = corners[(i + 1) % corners.size]
    if (from.y <= y) != (to.y <= y) {
      found.push(from.x + (y - from.y) / (to.y - from.y) * (to.x - from.x))
    }
  }

  found.sort_with((a, b) => a < b)
  found
}
