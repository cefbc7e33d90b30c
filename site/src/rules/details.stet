// The lines and dots that are raised by themselves, with no texture and no label. A detail doesn't
// know how large its picture is, so it's given the `paper`: any of that picture's grids will do.
import json { Json }
import ./brushes { Position }
import ./chains { Chain }
import ./grid { Block, Grid, Point }
import ./pieces
import ./thin { Feature }

pub const max_details = 16

pub type DetailId = Int where 1 <= it <= max_details

// A dot is kept as the cell where it was made, since its width follows the readers' setting.
pub data Detail {
  key id: DetailId,
  name: Text = "",
  story: Text = "",
  lines: List<Chain> = [],
  dots: List<Point> = [],
}

pub Detail is Json

pub fn Detail.title(self) -> Text {
  if @name.is_blank() { "Detail {@id}" } else { @name.trim() }
}

pub fn Detail.is_drawn(self) -> Bool { not @lines.is_empty() or not @dots.is_empty() }

pub fn Detail.fits(self, paper: Grid) -> Bool {
  @lines.all(line => line.all(it => paper.covers(it.x, it.y)))
    and @dots.all(it => paper.covers(it.x, it.y))
}

// The cells of a dot, which are moved in to fit the sheet.
pub fn dot_square(dot: Point, paper: Grid, feature: Feature) -> Block {
  claim result.right == result.left + feature and result.bottom == result.top + feature
  claim if paper.covers(dot.x, dot.y) { result.has(dot.x, dot.y) }

  grid.square(
    max(min(dot.x - feature / 2, paper.width - feature), 0),
    max(min(dot.y - feature / 2, paper.height - feature), 0),
    feature,
  )
}

// The cells of the lines and the dots. One may be listed more than once.
pub fn Detail.cells(self, paper: Grid, feature: Feature) -> List<Point> {
  claim every cell: Point {
    is_in_line = any line in @lines { line.has(cell) }
    is_in_dot = any dot in @dots { dot_square(dot, paper, feature).has(cell.x, cell.y) }
    result.has(cell) == (paper.covers(cell.x, cell.y) and (is_in_line or is_in_dot))
  }

  var found = @line_cells()
  spec in_lines = found
  for at, dot in @dots {
    invariant every cell: Point {
      found.has(cell)
        == (in_lines.has(cell)
          or any i in 0..at { dot_square(@dots[i], paper, feature).has(cell.x, cell.y) })
    }

    found.append(dot_square(dot, paper, feature).points())
  }

  found.filter(it => paper.covers(it.x, it.y))
}

fn Detail.line_cells(self) -> List<Point> { @lines.flat_map(line => line) }

// The separate pieces of line. Lines that touch are in the same one.
pub fn Detail.pieces(self, paper: Grid) -> List<List<Point>> {
  pieces.all(paper.marked_near(@line_cells(), 0), by_corners: true)
}

// The cells of each piece of line that's too short to feel.
pub fn Detail.short_cells(self, paper: Grid, feature: Feature) -> List<Point> {
  @pieces(paper).filter(piece => is_short(piece, feature)).flat_map(piece => piece)
}

// Whether these cells span less than the smallest feature, both across and down.
fn is_short(cells: [Point], feature: Feature) -> Bool {
  extent = grid.extent_of(cells)
  extent.right - extent.left < feature and extent.bottom - extent.top < feature
}

// Adds a line, or a dot if the stroke is short. What's off the sheet is dropped.
pub fn Detail.draw(edit self, path: [Position], paper: Grid, feature: Feature) {
  cells = chains.along(path)
  if is_short(cells, feature) {
    if paper.covers(cells[0].x, cells[0].y) and not @dots.has(cells[0]) { @dots.push(cells[0]) }
    return
  }

  for line in chains.kept(cells, it => paper.covers(it.x, it.y)) {
    if not @lines.has(line) { @lines.push(line) }
  }
}

// Takes these cells out of the lines, and removes each dot that has one of them.
pub fn Detail.rub_out(edit self, cells: [Point], paper: Grid, feature: Feature) {
  rubbed = Set.of(cells)
  @lines = @lines.flat_map(line => chains.kept(line, it => not rubbed.has(it)))
  @dots.retain(dot => not dot_square(dot, paper, feature).points().any(it => rubbed.has(it)))
}
