// Grids for tests, which are written as text or generated.
import ./grid { Cell, Grid, bare }

// Reads rows such as "11.2", in which a dot is bare paper.
pub fn sketch(rows: [Str]) -> Grid {
  Grid.filled_by(rows[0].size, rows.size, (x, y) => rows[y][x].to_digit(10) else bare)
}

pub fn rows_of(cells: Grid) -> List<Text> {
  cells.rows.map(row => row.map(cell => if cell == bare { "." } else { "{cell}" }).join(""))
}

pub type Offset = Int where 0 <= it < 48
pub type Extent = Int where 1 <= it <= 40
pub type FewCells = Int where 0 <= it <= 5
pub data Patch { left: Offset, top: Offset, width: Extent, height: Extent, cell: FewCells }

// Paints rectangles over each other, on a grid that's 48 cells each way.
pub fn patchwork(patches: [Patch]) -> Grid {
  Grid.filled_by(48, 48, (x, y) => {
    patches.last_where(it => 0 <= x - it.left < it.width and 0 <= y - it.top < it.height)?.cell
      else bare
  })
}
