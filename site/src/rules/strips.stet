// Finds narrow strips whose sides are parallel. The tip of a corner is narrow too, but it tapers.
import ./grid { Block, Cell, Grid, Point, bare, block_at }

// Cells in a row or a column that all hold the same thing. It stops short of `to`.
pub data Run { line: Int, from: Int, to: Int, is_upright: Bool }

pub fn Run.size(self) -> Int { @to - @from }

pub fn Run.block(self) -> Block {
  if @is_upright { block_at(@line, @from, 1, @size()) } else { block_at(@from, @line, @size(), 1) }
}

// What a grid holds at a position on this run's line.
pub fn Run.read(self, cells: Grid, at: Int) -> Cell {
  if @is_upright { cells.at(@line, at) } else { cells.at(at, @line) }
}

// The latest runs of a strip, which lie side by side.
type Strip { region: Cell, runs: List<Run> }

// Marks each strip that's as wide at the end of `length` cells as it is at the start. `region_of`
// says which region a run belongs to, or gives `bare` if it isn't a narrow one.
pub fn find(cells: Grid, length: Int, region_of: fn(Run) -> Cell) -> Grid {
  var marked = Grid.blank(cells.width, cells.height)
  for is_upright in [false, true] {
    var before = List<Strip>()
    for line in 0..if is_upright { cells.width } else { cells.height } {
      var strips = List<Strip>()
      for run in runs_along(cells, line, is_upright) {
        region = region_of(run)
        if region == bare { continue }
        runs = lengthened(before, region, run, length)
        if runs.size == length and runs[0].size() == run.size() { fill(edit marked, runs, region) }
        strips.push(Strip { region, runs })
      }

      before = strips
    }
  }

  marked
}

fn runs_along(cells: Grid, line: Int, is_upright: Bool) -> List<Run> {
  along = if is_upright { cells.rows.map(row => row[line]) } else { cells.rows[line] }
  var runs = List<Run>(), from = 0
  for to in 1..=along.size {
    if to < along.size and along[to] == along[from] { continue }
    runs.push(Run { line, from, to, is_upright })
    from = to
  }

  runs
}

// The last `length` runs of the strip that `run` carries on, which it may touch at only a corner.
fn lengthened(strips: [Strip], region: Cell, run: Run, length: Int) -> List<Run> {
  strip = strips.first_where(it => {
    last = it.runs[it.runs.size - 1]
    it.region == region and last.from <= run.to and run.from <= last.to
  }) else return [run]

  strip.runs[max(strip.runs.size + 1 - length, 0)..] + [run]
}

fn fill(edit marked: Grid, runs: [Run], region: Cell) {
  for run in runs {
    block = run.block()
    for y in block.top..block.bottom {
      for x in block.left..block.right { marked.set(Point { x, y }, region) }
    }
  }
}
