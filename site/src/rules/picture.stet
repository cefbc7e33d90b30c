// The document that the educator works on, and that's saved.
import colors
import json { Json }
import ./brushes { Position }
import ./details { Detail, DetailId, max_details }
import ./grid { Cell, Grid, Point, RegionId, Side, bare, max_regions }
import ./plan { Part, Plan }
import ./readers { Readers }
import ./textures { Texture }

// Each fits on both A4 and Letter paper, with a margin.
pub table Format | label: Str  | width: Side | height: Side {
  landscape      | "Landscape" | 160         | 112
  portrait       | "Portrait"  | 112         | 160
  square         | "Square"    | 112         | 112
}

// Red, green and blue, as in 0x336699. It only tells regions apart on the screen.
pub type Color = Int where 0 <= it <= 0xffffff

const first_colors: List<Color> = [
  0xd9704a, 0x3f7cac, 0xe5b84b, 0x5b9a6b, 0x8d6bb0, 0xd98aa6, 0x4bb0b0, 0x8a6244,
  0x2b3f66, 0xa8c256, 0xb03a48, 0x9db7d5, 0x2f6048, 0xf0c9a0, 0x5c3566, 0x8c8c8c,
]

// The `spot` is the cell that the educator chose for the middle of its label.
pub data Region {
  key id: RegionId,
  name: Text = "",
  color: Color,
  story: Text = "",
  pinned: Texture? = none,
  spot: Point? = none,
}

pub Region is Json

pub fn Region.title(self) -> Text {
  if @name.is_blank() { "Region {@id}" } else { @name.trim() }
}

fn Region.fits(self, paper: Grid) -> Bool {
  spot = @spot else return true
  paper.covers(spot.x, spot.y)
}

pub fn Region.tint(self) -> colors.Color {
  colors.rgb(u8.wrap(@color >> 16), u8.wrap(@color >> 8), u8.wrap(@color))
}

pub data Caption { title: Text = "", artist: Text = "", introduction: Text = "" }

pub Caption is Json

pub fn Caption.heading(self) -> Text {
  if @title.is_blank() { "Untitled" } else { @title.trim() }
}

// The regions are in the order of the tour, and so are the details.
pub type Picture {
  pub caption: Caption,
  pub readers: Readers,
  pub readonly paint: Grid,
  pub readonly regions: List<Region>,
  pub readonly details: List<Detail> = [],
}
  // allow(slow-guard): There are only 16 ids, so a longer list fails by its 17th region.
  claim every later in 0..@regions.size {
    every earlier in 0..later { @regions[earlier].id != @regions[later].id }
  }
  // All the paint belongs to a region, so there's always a name for a warning to give.
  // allow(slow-guard): A grid has at most 160 cells each way.
  claim every row in @paint.rows {
    every cell in row { cell == bare or is_listed(cell, @regions) }
  }
  // allow(slow-guard): There are only 16 ids, so a longer list fails by its 17th detail.
  claim every later in 0..@details.size {
    every earlier in 0..later { @details[earlier].id != @details[later].id }
  }
  claim every detail in @details { detail.fits(@paint) }
  claim every region in @regions { region.fits(@paint) }

pub Picture is Json

fn is_listed(cell: Cell, regions: [Region]) -> Bool { regions.any(region => region.id == cell) }

pub fn Picture.new(format: Format, readers: Readers = Readers {}) -> Picture {
  Picture {
    caption: Caption {},
    readers,
    paint: Grid.blank(format.width, format.height),
    regions: [],
  }
}

pub fn Picture.plan(self) -> Plan {
  // The master is made from this paint and these settings, with every region, its pin and its spot.
  claim result.paint == @paint and result.readers == @readers
  claim result.parts.size == @regions.size
  claim every i in 0..@regions.size {
    (part, region) = (result.parts[i], @regions[i])
    part.region == region.id and part.pinned == region.pinned and part.spot == region.spot
  }

  // It has every line and dot too, but none of the words.
  claim result.details.size == @details.size
  claim every i in 0..@details.size {
    (planned, detail) = (result.details[i], @details[i])
    planned.id == detail.id and planned.lines == detail.lines and planned.dots == detail.dots
  }

  unnamed = @details.map(it => Detail { id: it.id, lines: it.lines, dots: it.dots })
  parts = @regions.map(it => Part { region: it.id, pinned: it.pinned, spot: it.spot })
  Plan { paint: @paint, parts, details: unnamed, readers: @readers }
}

pub fn Picture.region(self, id: Cell) -> Region? { @regions.first_where(region => region.id == id) }

pub fn Picture.title_of(self, id: RegionId) -> Text { @region(id)?.title() else "Region {id}" }

// Returns none if the picture already has all the regions that it can.
pub fn Picture.add_region(edit self) -> RegionId? {
  for id in 1..=max_regions {
    if is_listed(id, @regions) { continue }
    @regions.push(Region { id, color: first_colors[id - 1] })
    return id
  }

  none
}

// Replaces the region that has the same id.
pub fn Picture.update_region(edit self, region: Region) {
  require region.fits(@paint)

  at = @regions.find_where(it => it.id == region.id) else return
  @regions[at] = region
}

// Chooses where a region's label goes, or leaves that to the page. A spot off the sheet is ignored.
pub fn Picture.set_spot(edit self, id: RegionId, spot: Point?) {
  // It changes nothing but that region's spot.
  claim identical(self, Picture { ..old self, regions: @regions })
  claim @regions.size == old @regions.size
  claim every i in 0..@regions.size {
    before = (old @regions)[i]
    wanted = Region { ..before, spot }
    @regions[i] == if before.id == id and wanted.fits(@paint) { wanted } else { before }
  }

  at = @regions.find_where(it => it.id == id) else return
  region = Region { ..@regions[at], spot }
  if region.fits(@paint) { @regions[at] = region }
}

pub fn Picture.remove_region(edit self, id: RegionId) {
  at = @regions.find_where(it => it.id == id) else return
  @paint = without(@paint, id)
  _ = @regions.remove(at)
}

fn without(paint: Grid, id: RegionId) -> Grid {
  Grid.filled_by(paint.width, paint.height, (x, y) => if paint.at(x, y) == id {
    bare
  } else {
    paint.at(x, y)
  })
}

// Moves a region to another position in the tour.
pub fn Picture.move_region(edit self, id: RegionId, position: Size) {
  at = @regions.find_where(it => it.id == id) else return
  region = @regions.remove(at)
  @regions.insert(min(position, @regions.size), region)
}

// Paints with a region, or erases if `cell` is bare.
pub fn Picture.paint_cells(edit self, points: [Point], cell: Cell) {
  claim @details == old @details

  if cell != bare and not is_listed(cell, @regions) { return }
  for point in points { @paint.set(point, cell) }
}

pub fn Picture.detail(self, id: DetailId) -> Detail? { @details.first_where(it => it.id == id) }

pub fn Picture.detail_title(self, id: DetailId) -> Text { @detail(id)?.title() else "Detail {id}" }

// Returns none if the picture already has all the details that it can.
pub fn Picture.add_detail(edit self) -> DetailId? {
  for id in 1..=max_details {
    if @details.any(it => it.id == id) { continue }
    @details.push(Detail { id })
    return id
  }

  none
}

// Replaces the detail that has the same id.
pub fn Picture.update_detail(edit self, detail: Detail) {
  require detail.fits(@paint)
  claim @paint == old @paint

  at = @details.find_where(it => it.id == detail.id) else return
  @details[at] = detail
}

pub fn Picture.remove_detail(edit self, id: DetailId) {
  claim @paint == old @paint

  at = @details.find_where(it => it.id == id) else return
  _ = @details.remove(at)
}

// Moves a detail to another position among the details.
pub fn Picture.move_detail(edit self, id: DetailId, position: Size) {
  at = @details.find_where(it => it.id == id) else return
  detail = @details.remove(at)
  @details.insert(min(position, @details.size), detail)
}

pub fn Picture.draw(edit self, id: DetailId, path: [Position]) {
  claim @paint == old @paint

  var detail = @detail(id) else return
  detail.draw(path, @paint, @readers.feature)
  @update_detail(detail)
}

pub fn Picture.rub_out(edit self, id: DetailId, cells: [Point]) {
  claim @paint == old @paint

  var detail = @detail(id) else return
  detail.rub_out(cells, @paint, @readers.feature)
  @update_detail(detail)
}
