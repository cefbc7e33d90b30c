// Clears the texture round the details, so that a finger meets each one on smooth paper.
import ./details { Detail }
import ./grid { Grid, bare }
import ./readers { Readers }
import ./thin

// Some detail has a cell that's within `reach` of this one.
pub spec fn is_near(
  x: Int,
  y: Int,
  reach: Int,
  details: [Detail],
  paper: Grid,
  readers: Readers,
) -> Bool {
  any detail in details {
    any cell in detail.cells(paper, readers.feature) { cell.is_within(reach, grid.Point { x, y }) }
  }
}

// Marks every cell that's within `reach` of a detail.
pub fn round(details: [Detail], reach: Int, paper: Grid, readers: Readers) -> Grid {
  claim every y in 0..paper.height {
    every x in 0..paper.width {
      (result.at(x, y) != bare) == is_near(x, y, reach, details, paper, readers)
    }
  }

  paper.marked_near(details.flat_map(it => it.cells(paper, readers.feature)), reach)
}

// What the details leave of the readable shapes.
pub fn leave(readable: Grid, details: [Detail], readers: Readers) -> Grid {
  claim grid.is_part_of(result, readable)
  claim if thin.has_nothing_thin(readable, readers.feature) {
    thin.has_nothing_thin(result, readers.feature)
  }

  claim every y in 0..readable.height {
    every x in 0..readable.width {
      if is_near(x, y, readers.gap, details, readable, readers) { result.at(x, y) == bare }
    }
  }

  // They take nothing more. A fingertip still fits wherever it did, if that's a gap from them all.
  claim every top in 0..readable.height {
    every left in 0..readable.width {
      if is_clear_fingertip(readable, left, top, details, readers) {
        thin.fingertip_fits(result, left, top, readers.feature)
          and result.at(left, top) == readable.at(left, top)
      }
    }
  }

  if details.is_empty() { return readable }
  untrimmed = readable.outside(round(details, readers.gap, readable, readers))
  trimmed = thin.trim(untrimmed, readers.feature)
  prove every top in 0..readable.height {
    every left in 0..readable.width {
      if is_clear_fingertip(readable, left, top, details, readers) {
        thin.fingertip_fits(untrimmed, left, top, readers.feature)
          and untrimmed.at(left, top) == readable.at(left, top)
      }
    }
  }

  trimmed
}

spec fn is_clear_fingertip(
  readable: Grid,
  left: Int,
  top: Int,
  details: [Detail],
  readers: Readers,
) -> Bool {
  thin.fingertip_fits(readable, left, top, readers.feature)
    and every y in top..top + readers.feature {
      every x in left..left + readers.feature {
        not is_near(x, y, readers.gap, details, readable, readers)
      }
    }
}
