// Finds where a raised shape is pinched. A fingertip can fit on both sides of a slanting neck, so
// trimming leaves it alone, however narrow it is.
import ./grid { Block, Grid, Point, bare }
import ./thin { Feature }

// Marks the raised cells round each neck that's narrower than `feature`, to the nearest cell.
pub fn find(raised: Grid, feature: Feature) -> Grid {
  var marked = Grid.blank(raised.width, raised.height)
  for y in 0..raised.height {
    for x in 0..raised.width {
      region = raised.at(x, y + 1)
      if region == bare or raised.at(x, y) == region { continue }
      for way in [-1, 1] {
        neck = neck_from(raised, Point { x, y }, way, feature) else continue
        for row in neck.top..neck.bottom {
          for column in neck.left..neck.right {
            if raised.at(column, row) == region { marked.set(Point { x: column, y: row }, region) }
          }
        }
      }
    }
  }

  marked
}

// A block that's all the region below `notch`, but for `notch` and the opposite corner. It goes
// down, and to the right if `way` is 1 or the left if it's -1.
fn neck_from(raised: Grid, notch: Point, way: Int, feature: Feature) -> Block? {
  region = raised.at(notch.x, notch.y + 1)
  if raised.at(notch.x + way, notch.y) != region { return none }
  for down in 0..feature {
    for across in 0..feature {
      // From here on, the distance between the two corners would round to `feature` or more.
      if across * across + down * down > feature * (feature - 1) { break }
      far = Point { x: notch.x + way * (across + 1), y: notch.y + down + 1 }
      if raised.at(far.x, far.y) == region { continue }
      block = grid.block_at(min(notch.x, far.x), notch.y, across + 2, down + 2)
      if raised.count_in(block, region) == block.area() - 2 { return block }
    }
  }

  none
}
