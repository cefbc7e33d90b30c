// Finds the connected pieces of a grid. Cells are connected if they share an edge, or with
// `by_corners`, if they meet at all.
import ./grid { Grid, Point, Cell, RegionId, bare }

// These cells make up whole pieces of a region: it has no other cell that shares a side with one.
spec fn is_whole(points: [Point], cell: Cell, cells: Grid) -> Bool {
  every point in points {
    cells.at(point.x, point.y) == cell and every other: Point {
      if are_beside(point, other) and cells.at(other.x, other.y) == cell { points.has(other) }
    }
  }
}

spec fn are_beside(a: Point, b: Point) -> Bool { (a.x - b.x).abs() + (a.y - b.y).abs() == 1 }

// The region had a piece `before` of which nothing is left `after`.
pub spec fn has_lost_piece(region: RegionId, before: Grid, after: Grid) -> Bool {
  any points: List<Point> {
    points.size > 0
      and is_whole(points, region, before)
      and every point in points { after.at(point.x, point.y) != region }
  }
}

// The cells that can be reached from `start` without leaving its region, or its bare paper.
pub fn piece_at(cells: Grid, start: Point) -> List<Point> {
  if not cells.covers(start.x, start.y) { return [] }
  var seen = List.filled(cells.height, List.filled(cells.width, false))
  flood(cells, start, false, edit seen)
}

// Every piece of every region. None of them is empty.
pub fn all(cells: Grid, by_corners: Bool = false) -> List<List<Point>> {
  claim every piece in result {
    every point in piece { cells.at(point.x, point.y) != bare }
  }

  var seen = List.filled(cells.height, List.filled(cells.width, false))
  var found = List<List<Point>>()
  for y, row in cells.rows {
    for x, cell in row {
      if cell != bare and not seen[y][x] {
        found.push(flood(cells, Point { x, y }, by_corners, edit seen))
      }
    }
  }

  found
}

fn flood(cells: Grid, start: Point, by_corners: Bool, edit seen: List<List<Bool>>) -> List<Point> {
  claim every point in result { cells.at(point.x, point.y) == cells.at(start.x, start.y) }

  cell = cells.at(start.x, start.y)
  var piece: List<Point> = [start], next = 0
  seen[start.y][start.x] = true
  while next < piece.size {
    for side in if by_corners { piece[next].surroundings() } else { piece[next].sides() } {
      if not cells.covers(side.x, side.y) or seen[side.y][side.x] { continue }
      if cells.at(side.x, side.y) == cell {
        seen[side.y][side.x] = true
        piece.push(side)
      }
    }

    next += 1
  }

  piece
}
