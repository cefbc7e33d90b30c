// Finds the connected pieces of a grid. Cells are connected if they share an edge, or with
// `by_corners`, if they meet at all.
import ./grid { Cell, Grid, Point, RegionId, bare }

// The cells that can be reached from `start` without leaving its region, or its bare paper.
pub fn piece_at(cells: Grid, start: Point) -> List<Point> {
  if not cells.covers(start.x, start.y) { return [] }
  var seen = List.filled(cells.height, List.filled(cells.width, false))
  flood(cells, start, false, edit seen)
}

// Every piece of every region. None of them is empty.
pub fn all(cells: Grid, by_corners: Bool = false) -> List<List<Point>> {
  claim every piece in result {
    every point in piece { cells.at(point.x, point.y) != bare }
  }

  claim by_corners or every piece in result { is_piece(piece, cells) }
  claim every point: Point {
    cells.at(point.x, point.y) == bare or any piece in result { piece.has(point) }
  }

  var seen = List.filled(cells.height, List.filled(cells.width, false))
  var found = List<List<Point>>()
  for y, row in cells.rows {
    invariant fits(seen, cells)
    invariant every point: Point {
      is_seen(seen, point) == any piece in found { piece.has(point) }
    }

    invariant by_corners or every piece in found { is_piece(piece, cells) }

    for x, cell in row {
      if cell != bare and not seen[y][x] {
        found.push(flood(cells, Point { x, y }, by_corners, edit seen))
      }
    }
  }

  found
}

fn flood(cells: Grid, start: Point, by_corners: Bool, edit seen: List<List<Bool>>) -> List<Point> {
  proved require fits(seen, cells) and cells.covers(start.x, start.y) and not is_seen(seen, start)
  claim every point in result { cells.at(point.x, point.y) == cells.at(start.x, start.y) }
  claim result.size > 0 and result[0] == start
  claim fits(seen, cells) and has_just_seen(result, old seen, seen)
  claim by_corners or is_joined(result)
  claim by_corners or every point in result { has_seen_round(point, cells, seen) }

  cell = cells.at(start.x, start.y)
  var piece: List<Point> = [start], next = 0
  seen[start.y][start.x] = true
  while next < piece.size {
    // The piece is whole once this is true of all its cells.
    invariant by_corners or every i in 0..next { has_seen_round(piece[i], cells, seen) }

    around = if by_corners { piece[next].surroundings() } else { piece[next].sides() }

    // Without this, the proof takes much longer.
    prove by_corners or every other: Point { around.has(other) == are_beside(piece[next], other) }
    piece.append(visit(around, cell, cells, edit seen))
    next += 1
  }

  piece
}

// Those of the points that hold `cell`, and hadn't been seen yet.
fn visit(points: [Point], cell: Cell, cells: Grid, edit seen: List<List<Bool>>) -> List<Point> {
  proved require fits(seen, cells)
  claim fits(seen, cells) and has_just_seen(result, old seen, seen)
  claim every point in result { points.has(point) and holds(cells, point, cell) }
  claim every point in points { is_seen(seen, point) or not holds(cells, point, cell) }

  var found = List<Point>()
  for point in points {
    if not cells.covers(point.x, point.y) or seen[point.y][point.x] { continue }
    if cells.at(point.x, point.y) == cell {
      seen[point.y][point.x] = true
      found.push(point)
    }
  }

  found
}

// These cells make up whole pieces of a region: it has no other cell that shares a side with one.
pub spec fn is_whole(points: [Point], cell: Cell, cells: Grid) -> Bool {
  every point in points {
    cells.at(point.x, point.y) == cell and every other: Point {
      if are_beside(point, other) and cells.at(other.x, other.y) == cell { points.has(other) }
    }
  }
}

spec fn are_beside(a: Point, b: Point) -> Bool { (a.x - b.x).abs() + (a.y - b.y).abs() == 1 }

// Each cell after the first is beside an earlier one.
spec fn is_joined(points: [Point]) -> Bool {
  every later in 1..points.size {
    any earlier in 0..later { are_beside(points[earlier], points[later]) }
  }
}

spec fn is_piece(points: [Point], cells: Grid) -> Bool {
  first = points.first() else return false
  is_whole(points, cells.at(first.x, first.y), cells) and is_joined(points)
}

// Cells that make up whole pieces have all of any one piece, or none of it. This goes as far as
// `end`.
pub proof fn all_or_nothing(
  piece: [Point],
  points: [Point],
  region: RegionId,
  cells: Grid,
  end: Int,
) {
  require is_joined(piece) and every point in piece { cells.at(point.x, point.y) == region }
  require is_whole(points, region, cells) and 1 <= end <= piece.size
  claim every i in 0..end { points.has(piece[i]) == points.has(piece[0]) }
  decreases end

  if end > 1 { all_or_nothing(piece, points, region, cells, end - 1) }
}

spec fn holds(cells: Grid, point: Point, cell: Cell) -> Bool {
  cells.covers(point.x, point.y) and cells.at(point.x, point.y) == cell
}

spec fn fits(seen: [List<Bool>], cells: Grid) -> Bool {
  seen.size == cells.height and every y in 0..seen.size { seen[y].size == cells.width }
}

spec fn is_seen(seen: [List<Bool>], point: Point) -> Bool {
  0 <= point.y < seen.size and 0 <= point.x < seen[point.y].size and seen[point.y][point.x]
}

// These are the cells that have been seen since `before`.
spec fn has_just_seen(points: [Point], before: [List<Bool>], seen: [List<Bool>]) -> Bool {
  every point: Point {
    is_seen(seen, point) == (is_seen(before, point) or points.has(point))
      and not (is_seen(before, point) and points.has(point))
  }
}

spec fn has_seen_round(point: Point, cells: Grid, seen: [List<Bool>]) -> Bool {
  every other: Point {
    is_neighbor = are_beside(point, other) and holds(cells, other, cells.at(point.x, point.y))
    if is_neighbor { is_seen(seen, other) }
  }
}
