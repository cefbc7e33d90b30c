// Adds up a weight over any block of cells in constant time, by a table of running sums.
import ./grid { Block, Grid }

// `sums[y][x]` is the weight of all the cells above and to the left of that corner.
pub type Tally { sums: List<List<Int>> }

pub fn Tally.new(cells: Grid, weight: fn(Int, Int) -> Int) -> Tally {
  var sums: List<List<Int>> = [List.filled(cells.width + 1, 0)]
  for y in 0..cells.height {
    var next: List<Int> = [0], so_far = 0
    for x in 0..cells.width {
      so_far += weight(x, y)
      next.push(sums[y][x + 1] + so_far)
    }

    sums.push(next)
  }

  Tally { sums }
}

// The part of a block that's off the grid weighs nothing.
pub fn Tally.within(self, block: Block) -> Int {
  @before(block.right, block.bottom)
    - @before(block.left, block.bottom)
    - @before(block.right, block.top)
    + @before(block.left, block.top)
}

fn Tally.before(self, x: Int, y: Int) -> Int {
  row = @sums[y.clamp(0, @sums.size - 1)]
  row[x.clamp(0, row.size - 1)]
}
