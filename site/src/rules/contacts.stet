// Finds which regions touch. Two that are painted no more than a gap apart count as touching, since
// on the raised sheet they feel just as close as two that share an edge.
import ./gaps { Gap }
import ./grid { Cell, Grid, bare, max_regions }

// There's a row for each region, with a flag for each other region that it touches.
pub type Contacts { rows: List<List<Bool>> }

pub fn Contacts.touch(self, a: Cell, b: Cell) -> Bool { a != b and b != bare and @rows[a][b] }

pub spec fn are_touching(paint: Grid, a: Cell, b: Cell, gap: Gap) -> Bool {
  a != b and b != bare and any y in 0..paint.height {
    any x in 0..paint.width { meet_at(paint, x, y, a, b, gap) }
  }
}

// This cell is `a`'s, and `b` has one with at most `gap` cells between them.
spec fn meet_at(paint: Grid, x: Int, y: Int, a: Cell, b: Cell, gap: Gap) -> Bool {
  a != bare and paint.at(x, y) == a and any near_y in y - gap - 1..=y + gap + 1 {
    any near_x in x - gap - 1..=x + gap + 1 { paint.at(near_x, near_y) == b }
  }
}

pub fn find(paint: Grid, gap: Gap) -> Contacts {
  claim every a: Cell {
    every b: Cell { result.touch(a, b) == are_touching(paint, a, b, gap) }
  }

  Contacts { rows: List.filled_by(max_regions + 1, region => neighbors(paint, region, gap)) }
}

fn neighbors(paint: Grid, a: Cell, gap: Gap) -> List<Bool> {
  claim result.size == max_regions + 1
  claim every b: Cell {
    result[b] == any y in 0..paint.height {
      any x in 0..paint.width { meet_at(paint, x, y, a, b, gap) }
    }
  }

  var seen = List.filled(max_regions + 1, false)
  for y in 0..paint.height {
    spec above = seen
    for x in 0..paint.width {
      invariant every b: Cell {
        seen[b] == (above[b] or any column in 0..x { meet_at(paint, column, y, a, b, gap) })
      }

      if a != bare and paint.at(x, y) == a {
        flag_cells(paint, grid.square(x - gap - 1, y - gap - 1, 2 * gap + 3), edit seen)
      }
    }
  }

  seen
}

fn flag_cells(paint: Grid, block: grid.Block, edit seen: List<Bool>) {
  require seen.size == max_regions + 1
  claim seen.size == max_regions + 1
  claim every b: Cell {
    seen[b]
      == ((old seen)[b] or any y in block.top..block.bottom {
        any x in block.left..block.right { paint.at(x, y) == b }
      })
  }

  for y in block.top..block.bottom {
    spec above = seen
    for x in block.left..block.right {
      invariant every b: Cell {
        seen[b] == (above[b] or any column in block.left..x { paint.at(column, y) == b })
      }

      seen[paint.at(x, y)] = true
    }
  }
}
