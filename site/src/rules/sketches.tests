// Grids for tests, which are written as text or generated, and a count of their clashes.
import ./brushes { middle_of }
import ./contacts { Contacts }
import ./details { Detail }
import ./grid { Cell, Grid, Point, bare }
import ./sheet { Sheet }
import ./textures { Likeness, Texture }
import ./thin { Feature }

// Reads rows such as "11.2", in which a dot is bare paper.
pub fn sketch(rows: [Str]) -> Grid {
  Grid.filled_by(rows[0].size, rows.size, (x, y) => rows[y][x].to_digit(10) else bare)
}

pub fn rows_of(cells: Grid) -> List<Text> {
  cells.rows.map(row => row.map(cell => if cell == bare { "." } else { "{cell}" }).join(""))
}

pub type Offset = Int where 0 <= it < 48
pub type Extent = Int where 1 <= it <= 40
pub type FewCells = Int where 0 <= it <= 5
pub data Patch { left: Offset, top: Offset, width: Extent, height: Extent, cell: FewCells }

// Paints rectangles over each other, on a grid that's 48 cells each way.
pub fn patchwork(patches: [Patch]) -> Grid {
  Grid.filled_by(48, 48, (x, y) => {
    patches.last_where(it => 0 <= x - it.left < it.width and 0 <= y - it.top < it.height)?.cell
      else bare
  })
}

// A stroke for one of three details. With no turns, it's a click.
pub data Scribble { detail: FewDetails, start: (Offset, Offset), turns: Turns }
pub type FewDetails = Int where 1 <= it <= 3
pub type Turns = List<(Offset, Offset)> where it.size <= 2
pub type Scribbles = List<Scribble> where it.size <= 5

// Three details for a patchwork. They aren't in the order of their ids.
pub fn scribbled(scribbles: [Scribble], feature: Feature) -> List<Detail> {
  [2, 3, 1].map(id => {
    var detail = Detail { id }
    for it in scribbles.filter(it => it.detail == id) {
      path = ([it.start][..] + it.turns).map(((x, y)) => middle_of(Point { x, y }))
      detail.draw(path, Grid.blank(48, 48), feature)
    }

    detail
  })
}

// How many pairs of regions 1, 2 and 3 would touch and feel alike, with these textures.
pub fn clashes_among(chosen: [Texture], touching: Contacts, likeness: Likeness) -> Int {
  [(1, 2), (1, 3), (2, 3)].count(
    ((a, b)) => touching.touch(a, b) and likeness.are_alike(chosen[a - 1], chosen[b - 1])
  )
}

// A sheet that has no lines or dots, and no labels yet.
pub fn sheet_of(raised: Grid) -> Sheet { Sheet(raised, Grid.blank(raised.width, raised.height)) }
