// Finds the parts of a shape that are too thin to read, and smooths them away.
import ./grid { Grid, bare, square }

// The narrowest raised shape that the readers can feel, in cells.
pub type Feature = Int where 2 <= it <= 8

// A fingertip that's `feature` cells square can rest on this cell and feel only its region.
pub spec fn is_readable(cells: Grid, x: Int, y: Int, feature: Feature) -> Bool {
  any top in y - feature + 1..=y {
    any left in x - feature + 1..=x { fingertip_fits(cells, left, top, feature) }
  }
}

pub spec fn fingertip_fits(cells: Grid, left: Int, top: Int, feature: Feature) -> Bool {
  every y in top..top + feature {
    every x in left..left + feature { cells.at(x, y) == cells.at(left, top) }
  }
}

pub spec fn has_nothing_thin(cells: Grid, feature: Feature) -> Bool {
  every y in 0..cells.height {
    every x in 0..cells.width { cells.at(x, y) == bare or is_readable(cells, x, y, feature) }
  }
}

// Wherever a fingertip could rest on one region, all of it still feels that region.
pub spec fn keeps_fingertips(before: Grid, after: Grid, feature: Feature) -> Bool {
  every y in 0..before.height {
    every x in 0..before.width {
      if is_readable(before, x, y, feature) { after.at(x, y) == before.at(x, y) }
    }
  }
}

// Makes bare exactly those cells that aren't readable.
pub fn trim(cells: Grid, feature: Feature) -> Grid {
  claim grid.is_part_of(result, cells)
  claim every y in 0..cells.height {
    every x in 0..cells.width {
      result.at(x, y) == if is_readable(cells, x, y, feature) { cells.at(x, y) } else { bare }
    }
  }

  claim has_nothing_thin(result, feature)
  claim keeps_fingertips(cells, result, feature)

  corners = fingertip_corners(cells, feature)
  trimmed = Grid.filled_by(cells.width, cells.height, (x, y) => {
    cell = cells.at(x, y)
    within_reach = square(x - feature + 1, y - feature + 1, feature)
    if cell == bare or corners.is_filled(within_reach, bare) { bare } else { cell }
  })

  // Every cell under a fingertip is readable, so trimming leaves the fingertip its place.
  prove every top in 0..cells.height {
    every left in 0..cells.width {
      if fingertip_fits(cells, left, top, feature) { fingertip_fits(trimmed, left, top, feature) }
    }
  }

  trimmed
}

// Keeps the cells where a fingertip's top left corner can go, with all of it on one region.
fn fingertip_corners(cells: Grid, feature: Feature) -> Grid {
  Grid.filled_by(cells.width, cells.height, (x, y) => {
    cell = cells.at(x, y)
    if cell != bare and cells.is_filled(square(x, y, feature), cell) { cell } else { bare }
  })
}
