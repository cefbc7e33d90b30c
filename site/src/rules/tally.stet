// Adds up a weight over any block of cells in constant time, by a table of running sums.
import ./grid { Block, Grid }

// `sums[y][x]` is the weight of all the cells above and to the left of that corner.
pub type Tally { sums: List<List<Int>> }
  claim @sums.size > 0 and every row in @sums { row.size > 0 }

pub fn Tally.new(cells: Grid, weight: pure fn(Int, Int) -> Int) -> Tally {
  claim every y: Int {
    every x: Int {
      result.weight_at(x, y) == if cells.covers(x, y) { weight(x, y) } else { 0 }
    }
  }

  var sums: List<List<Int>> = [List.filled(cells.width + 1, 0)]
  for y in 0..cells.height {
    invariant sums.size == y + 1
    invariant every row in 0..=y { sums[row].size == cells.width + 1 and sums[row][0] == 0 }
    invariant every row in 0..y {
      every x in 0..cells.width {
        sums[row + 1][x + 1] - sums[row + 1][x] - sums[row][x + 1] + sums[row][x] == weight(x, row)
      }
    }

    var next: List<Int> = [0], so_far = 0
    for x in 0..cells.width {
      invariant next.size == x + 1 and next[x] == sums[y][x] + so_far
      invariant every column in 0..x {
        next[column + 1] - next[column] - sums[y][column + 1] + sums[y][column] == weight(column, y)
      }

      so_far += weight(x, y)
      next.push(sums[y][x + 1] + so_far)
    }

    sums.push(next)
  }

  Tally { sums }
}

// The part of a block that's off the grid weighs nothing.
pub fn Tally.within(self, block: Block) -> Int {
  claim result == @total(block.left, block.top, block.right, block.bottom)

  @before(block.right, block.bottom)
    - @before(block.left, block.bottom)
    - @before(block.right, block.top)
    + @before(block.left, block.top)
}

fn Tally.before(self, x: Int, y: Int) -> Int {
  row = @sums[y.clamp(0, @sums.size - 1)]
  row[x.clamp(0, row.size - 1)]
}

spec fn Tally.corner(self, x: Int, y: Int) -> Int {
  row = @sums[max(0, min(y, @sums.size - 1))]
  row[max(0, min(x, row.size - 1))]
}

pub spec fn Tally.total(self, left: Int, top: Int, right: Int, bottom: Int) -> Int {
  @corner(right, bottom) - @corner(left, bottom) - @corner(right, top) + @corner(left, top)
}

pub spec fn Tally.weight_at(self, x: Int, y: Int) -> Int { @total(x, y, x + 1, y + 1) }

// If no cell weighs more than 1, a block that weighs as much as its area has no cell that weighs
// less.
pub proof fn full_block(tally: Tally, left: Int, top: Int, right: Int, bottom: Int) {
  require left <= right and top <= bottom
  require every y in top..bottom {
    every x in left..right { tally.weight_at(x, y) <= 1 }
  }

  spec area = (right - left) * (bottom - top)
  claim tally.total(left, top, right, bottom) <= area
  claim if tally.total(left, top, right, bottom) == area {
    every y in top..bottom {
      every x in left..right { tally.weight_at(x, y) == 1 }
    }
  }

  decreases bottom - top

  if top < bottom {
    full_block(tally, left, top, right, bottom - 1)
    full_row(tally, left, right, bottom - 1)
  }
}

proof fn full_row(tally: Tally, left: Int, right: Int, y: Int) {
  require left <= right and every x in left..right { tally.weight_at(x, y) <= 1 }
  claim tally.total(left, y, right, y + 1) <= right - left
  claim if tally.total(left, y, right, y + 1) == right - left {
    every x in left..right { tally.weight_at(x, y) == 1 }
  }

  decreases right - left

  if left < right { full_row(tally, left, right - 1, y) }
}
