// The grid that a picture is painted on, and that its raised version is worked out on.
import json { Json }

// Lengths on paper are in tenths of a millimeter. A cell is 1.5 mm wide, so that two of them make
// the 3 mm gap that's usual in tactile graphics.
pub const cell_length = 15

pub const max_side = 160
pub const max_regions = 16

// What a cell holds when no region is on it.
pub const bare = 0

// What a cell holds in a grid that only says yes or no.
pub const marked = 1

pub type Side = Int where 1 <= it <= max_side
pub type RegionId = Int where 1 <= it <= max_regions

pub fn region_ids() -> List<RegionId> {
  claim every region: RegionId { result.has(region) }

  List.filled_by(max_regions, i => RegionId(i + 1))
}

// A region's id, or `bare`.
pub type Cell = Int where 0 <= it <= max_regions

pub data Point { x: Int, y: Int }

pub Point is Json

// The four cells that share an edge with this one.
pub fn Point.sides(self) -> List<Point> {
  [
    Point { x: @x + 1, y: @y },
    Point { x: @x, y: @y + 1 },
    Point { x: @x - 1, y: @y },
    Point { x: @x, y: @y - 1 },
  ]
}

// This cell and the eight round it.
pub fn Point.surroundings(self) -> List<Point> {
  List.filled_by(9, i => Point { x: @x + i % 3 - 1, y: @y + i / 3 - 1 })
}

// The cells that are exactly so many steps from this one, across and down. Two are listed twice.
pub fn Point.ring(self, steps: Int) -> List<Point> {
  List.filled_by(2 * steps + 1, i => i - steps).flat_map(across => {
    down = steps - across.abs()
    [Point { x: @x + across, y: @y - down }, Point { x: @x + across, y: @y + down }]
  })
}

pub fn Point.steps_to(self, other: Point) -> Int { (@x - other.x).abs() + (@y - other.y).abs() }

// No more than so many cells away, whether across, down or diagonally.
pub fn Point.is_within(self, reach: Int, other: Point) -> Bool {
  (@x - other.x).abs() <= reach and (@y - other.y).abs() <= reach
}

pub fn center_of(points: [Point]) -> Point {
  require points.size > 0

  Point { x: points.sum(it => it.x) / points.size, y: points.sum(it => it.y) / points.size }
}

// A block of cells, which stops short of `right` and `bottom`.
pub data Block { left: Int, top: Int, right: Int, bottom: Int }

pub fn block_at(left: Int, top: Int, width: Int, height: Int) -> Block {
  Block { left, top, right: left + width, bottom: top + height }
}

pub fn square(left: Int, top: Int, size: Int) -> Block { block_at(left, top, size, size) }

// The smallest block that has all the points.
pub fn extent_of(points: [Point]) -> Block {
  require points.size > 0

  var extent = square(points[0].x, points[0].y, 1)
  for point in points {
    extent = Block {
      left: min(extent.left, point.x),
      top: min(extent.top, point.y),
      right: max(extent.right, point.x + 1),
      bottom: max(extent.bottom, point.y + 1),
    }
  }

  extent
}

pub fn Block.points(self) -> List<Point> {
  claim every point: Point { result.has(point) == @has(point.x, point.y) }

  var points = List<Point>()
  for y in @top..@bottom {
    for x in @left..@right { points.push(Point { x, y }) }
  }

  points
}

pub fn Block.has(self, x: Int, y: Int) -> Bool { @left <= x < @right and @top <= y < @bottom }

pub fn Block.area(self) -> Int { (@right - @left) * (@bottom - @top) }

pub fn Block.center(self) -> Point { Point { x: (@left + @right) / 2, y: (@top + @bottom) / 2 } }

pub fn Block.grown(self, margin: Int) -> Block {
  Block {
    left: @left - margin,
    top: @top - margin,
    right: @right + margin,
    bottom: @bottom + margin,
  }
}

pub fn Block.overlaps(self, other: Block) -> Bool {
  max(@left, other.left) < min(@right, other.right)
    and max(@top, other.top) < min(@bottom, other.bottom)
}

pub type Grid {
  pub readonly width: Side,
  pub readonly height: Side,
  pub readonly rows: List<List<Cell>>,
}
  claim @rows.size == @height
  claim every y in 0..@height { @rows[y].size == @width }

pub Grid is Json

pub fn Grid.filled_by(width: Side, height: Side, cell_at: pure fn(Int, Int) -> Cell) -> Grid {
  claim result.width == width and result.height == height
  claim every y in 0..height {
    every x in 0..width { result.at(x, y) == cell_at(x, y) }
  }

  Grid {
    width,
    height,
    rows: List.filled_by(height, y => List.filled_by(width, x => cell_at(x, y))),
  }
}

pub fn Grid.blank(width: Side, height: Side) -> Grid {
  Grid.filled_by(width, height, (_, _) => bare)
}

pub fn Grid.covers(self, x: Int, y: Int) -> Bool { 0 <= x < @width and 0 <= y < @height }

// The paper round the grid is bare.
pub fn Grid.at(self, x: Int, y: Int) -> Cell {
  if @covers(x, y) { @rows[y][x] } else { bare }
}

// Does nothing if the point is off the grid.
pub fn Grid.set(edit self, point: Point, cell: Cell) {
  if @covers(point.x, point.y) { @rows[point.y][point.x] = cell }
}

pub fn Grid.has(self, cell: Cell) -> Bool {
  claim result == any y in 0..@height {
    any x in 0..@width { @at(x, y) == cell }
  }

  @rows.any(row => row.has(cell))
}

pub fn Grid.count(self, cell: Cell) -> Int { @rows.sum(row => row.count(it => it == cell)) }

pub fn Grid.count_in(self, block: Block, cell: Cell) -> Int {
  var count = 0
  for y in block.top..block.bottom {
    for x in block.left..block.right {
      if @at(x, y) == cell { count += 1 }
    }
  }

  count
}

// The cells that hold `cell`, in reading order.
pub fn Grid.points_of(self, cell: Cell) -> List<Point> {
  var points = List<Point>()
  for y, row in @rows {
    for x, found in row {
      if found == cell { points.push(Point { x, y }) }
    }
  }

  points
}

// This grid, with bare paper wherever `marks` isn't bare.
pub fn Grid.outside(self, marks: Grid) -> Grid {
  Grid.filled_by(@width, @height, (x, y) => if marks.at(x, y) == bare { @at(x, y) } else { bare })
}

// A grid of this size, which is `marked` within `reach` of any of the points, and otherwise bare.
pub fn Grid.marked_near(self, points: [Point], reach: Int) -> Grid {
  claim result.width == @width and result.height == @height
  claim every y in 0..@height {
    every x in 0..@width {
      (result.at(x, y) != bare) == any point in points { point.is_within(reach, Point { x, y }) }
    }
  }

  var marks = Grid.blank(@width, @height)
  for at, point in points {
    invariant marks.width == @width and marks.height == @height
    invariant every y in 0..@height {
      every x in 0..@width {
        (marks.at(x, y) != bare) == any i in 0..at { points[i].is_within(reach, Point { x, y }) }
      }
    }

    marks.fill(square(point.x, point.y, 1).grown(reach), marked)
  }

  marks
}

fn Grid.fill(edit self, block: Block, cell: Cell) {
  claim @width == old @width and @height == old @height
  claim every y in 0..@height {
    every x in 0..@width {
      @at(x, y) == if block.has(x, y) { cell } else { (old self).at(x, y) }
    }
  }

  for y in block.top..block.bottom {
    invariant is_filled_to(self, old self, block, cell, block.left, y)

    for x in block.left..block.right {
      invariant is_filled_to(self, old self, block, cell, x, y)

      @set(Point { x, y }, cell)
    }
  }
}

// In reading order, the block has been filled until just before this cell.
spec fn is_filled_to(
  after: Grid,
  before: Grid,
  block: Block,
  cell: Cell,
  end_x: Int,
  end_y: Int,
) -> Bool {
  after.width == before.width and after.height == before.height and every y in 0..after.height {
    every x in 0..after.width {
      is_done = block.has(x, y) and (y < end_y or (y == end_y and x < end_x))
      after.at(x, y) == if is_done { cell } else { before.at(x, y) }
    }
  }
}

// Extends each region over the bare cells that are nearest to it, for up to `reach` steps.
pub fn Grid.spread(self, reach: Int) -> Grid {
  var grown = self
  for _ in 0..reach {
    grown = Grid.filled_by(@width, @height, (x, y) => grown.at_or_beside(x, y))
  }

  grown
}

fn Grid.at_or_beside(self, x: Int, y: Int) -> Cell {
  if @at(x, y) != bare { return @at(x, y) }
  max(max(@at(x - 1, y), @at(x + 1, y)), max(@at(x, y - 1), @at(x, y + 1)))
}

pub fn Grid.has_in(self, block: Block, cell: Cell) -> Bool {
  claim result == any y in block.top..block.bottom {
    any x in block.left..block.right { @at(x, y) == cell }
  }

  for y in block.top..block.bottom {
    for x in block.left..block.right {
      if @at(x, y) == cell { return true }
    }
  }

  false
}

// Whether every cell of a block holds `cell`.
pub fn Grid.is_filled(self, block: Block, cell: Cell) -> Bool {
  claim result == every y in block.top..block.bottom {
    every x in block.left..block.right { @at(x, y) == cell }
  }

  for y in block.top..block.bottom {
    for x in block.left..block.right {
      if @at(x, y) != cell { return false }
    }
  }

  true
}

// `part` is `whole` with some cells made bare. Nothing has been moved or added.
pub spec fn is_part_of(part: Grid, whole: Grid) -> Bool {
  part.width == whole.width and part.height == whole.height and every y in 0..part.height {
    every x in 0..part.width { part.at(x, y) == bare or part.at(x, y) == whole.at(x, y) }
  }
}

pub fn in_millimeters(cells: Int) -> Text {
  tenths = cells * cell_length
  if tenths % 10 == 0 { "{tenths / 10} mm" } else { "{tenths / 10}.{tenths % 10} mm" }
}

expect in_millimeters(2) == "3 mm" and in_millimeters(3) == "4.5 mm"
