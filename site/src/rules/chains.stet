// Turns a stroke into the cells of a line.
import ./brushes { Position, middle_of }
import ./grid { Point }

// The cells of a line, in the order that it's drawn. It can come back to a cell.
pub type Chain = List<Point>
  where it.size > 0 and every i in 1..it.size { it[i - 1].is_within(1, it[i]) }

// The cells that a path passes through, on the grid or off it. It begins and ends in the middle of
// a cell, as its ink will, so the cells of a straight path have room for straight ink.
pub fn along(path: [Position]) -> List<Point> {
  require path.size > 0

  var from = middle_of(cell_of(path[0])), cells: List<Point> = [cell_of(path[0])]
  for i in 1..path.size {
    to = if i == path.size - 1 { middle_of(cell_of(path[i])) } else { path[i] }
    var at = cell_of(from)
    while at != cell_of(to) {
      at = next_cell(at, from, to)
      cells.push(at)
    }

    from = to
  }

  cells
}

// `Position.cell` stops at the edge of the grid, which would turn a line that's dragged past it.
fn cell_of(position: Position) -> Point {
  Point {
    x: position.x.floor().to_int() else panic("a position is in no cell"),
    y: position.y.floor().to_int() else panic("a position is in no cell"),
  }
}

// Leaves a cell by whichever side the path reaches first, or by the corner if it's both at once.
fn next_cell(at: Point, from: Position, to: Position) -> Point {
  (dx, dy) = ((cell_of(to).x - at.x).clamp(-1, 1), (cell_of(to).y - at.y).clamp(-1, 1))
  until_side = ((F64(at.x + max(dx, 0)) - from.x) * (to.y - from.y)).abs()
  until_end = ((F64(at.y + max(dy, 0)) - from.y) * (to.x - from.x)).abs()
  Point {
    x: if dy == 0 or until_side <= until_end { at.x + dx } else { at.x },
    y: if dx == 0 or until_end <= until_side { at.y + dy } else { at.y },
  }
}

// The stretches of a line that are left when only some of its cells are kept.
pub fn kept(cells: [Point], is_kept: fn(Point) -> Bool) -> List<Chain> {
  var stretches = List<Chain>(), from = 0
  for to in 0..=cells.size {
    if to < cells.size and is_kept(cells[to]) { continue }
    if from < to { stretches.push(cells[from..to]) }
    from = to + 1
  }

  stretches
}
