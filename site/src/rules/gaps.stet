// Opens a smooth channel wherever two regions meet or come close.
import ./grid { Block, Cell, Grid, Point, bare }

// The narrowest smooth channel that the readers can feel, in cells.
pub type Gap = Int where 1 <= it <= 6

// No cell of a region is within `gap` steps of another region, whether across, down or diagonally.
pub spec fn has_gaps(cells: Grid, gap: Gap) -> Bool {
  every y in 0..cells.height {
    every x in 0..cells.width {
      every near_y in y - gap..=y + gap {
        every near_x in x - gap..=x + gap { can_meet(cells.at(x, y), cells.at(near_x, near_y)) }
      }
    }
  }
}

spec fn can_meet(a: Cell, b: Cell) -> Bool { a == bare or b == bare or a == b }

// Wears each region back from its neighbors. The two sides share the cost of a channel, and bare
// paper that's already between them counts toward it.
pub fn open(paint: Grid, gap: Gap) -> Grid {
  claim has_gaps(result, gap)
  claim grid.is_part_of(result, paint)

  territory = paint.spread(gap + 1)
  opened = Grid.filled_by(paint.width, paint.height, (x, y) => {
    cell = paint.at(x, y)
    if territory.is_filled(window(paint, x, y, gap), cell) { cell } else { bare }
  })

  // The windows of two cells that are too close have a corner in common, and that can't be in the
  // territory of two regions.
  prove every y in 0..paint.height {
    every x in 0..paint.width {
      every near_y in y - gap..=y + gap {
        every near_x in x - gap..=x + gap {
          shared = territory.at(max(max(x, near_x) - gap / 2, 0), max(max(y, near_y) - gap / 2, 0))
          (here, near) = (opened.at(x, y), opened.at(near_x, near_y))
          here == bare or near == bare or (here == shared and near == shared)
        }
      }
    }
  }

  opened
}

// The block round a cell that has to be its region's own territory, for the cell to stay raised.
fn window(paint: Grid, x: Int, y: Int, gap: Gap) -> Block {
  (left, top) = (x - gap / 2, y - gap / 2)
  Block {
    left: max(left, 0),
    top: max(top, 0),
    right: min(left + gap + 1, paint.width),
    bottom: min(top + gap + 1, paint.height),
  }
}

// The cells that a region gives up if another is painted at `point`, since it's in their windows.
pub fn worn_by(point: Point, gap: Gap) -> Block {
  grid.square(point.x + gap / 2 - gap, point.y + gap / 2 - gap, gap + 1)
}

// The cells that decide whether the gaps wear into a raised block. They're those in its windows,
// and all round any bare one as far as the nearest paint, whose territory it is.
pub fn relied_on(paint: Grid, block: Block, gap: Gap) -> List<Point> {
  first = window(paint, block.left, block.top, gap)
  last = window(paint, block.right - 1, block.bottom - 1, gap)
  var found = List<Point>()
  for y in first.top..last.bottom {
    for x in first.left..last.right {
      for steps in 0..=gap + 1 {
        ring = Point { x, y }.ring(steps)
        found.extend(ring)
        if ring.any(it => paint.at(it.x, it.y) != bare) { break }
      }
    }
  }

  found
}
