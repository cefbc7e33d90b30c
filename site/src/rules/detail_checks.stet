// Finds the lines and dots that a reader would miss or mix up, and the regions that they overrun.
import ./details { Detail, DetailId }
import ./grid { Grid, Point, RegionId, bare }
import ./readers { Readers }
import ./warnings { Warning }

// `faults` marks the cells that are too close to another detail, or in a piece that's too short.
pub data Findings { warnings: List<Warning>, faults: Grid }

// Two details cross, or have less than a gap between them.
pub spec fn are_crowded(a: Detail, b: Detail, sheet: Grid, readers: Readers) -> Bool {
  any cell in a.cells(sheet, readers.feature) {
    any other in b.cells(sheet, readers.feature) { other.is_within(readers.gap, cell) }
  }
}

// Whether this warning is about the details themselves, and is true of them.
pub spec fn applies(warning: Warning, drawn: [Detail], sheet: Grid, readers: Readers) -> Bool {
  match warning {
    :crowded(a, b) => any first in 0..drawn.size {
      any second in first + 1..drawn.size {
        drawn[first].id == a
          and drawn[second].id == b
          and are_crowded(drawn[first], drawn[second], sheet, readers)
      }
    }
    :short(id) => any detail in drawn {
      detail.id == id
        and any piece in detail.pieces(sheet) { details.is_short(piece, readers.feature) }
    }
    :undrawn(id) => any detail in drawn {
      detail.id == id and detail.lines.size + detail.dots.size == 0
    }
    else => false
  }
}

pub fn check(drawn: [Detail], sheet: Grid, readers: Readers) -> Findings {
  claim every warning: Warning {
    result.warnings.has(warning) == applies(warning, drawn, sheet, readers)
  }

  cells = drawn.map(it => it.cells(sheet, readers.feature))
  zones = cells.map(it => sheet.marked_near(it, readers.gap))
  var found = List<Warning>(), faults = List<Point>()
  for at, detail in drawn {
    for later in at + 1..drawn.size {
      if cells[at].any(it => is_in(zones[later], it)) {
        found.push(:crowded(detail.id, drawn[later].id))
      }
    }

    short = detail.pieces(sheet).filter(piece => details.is_short(piece, readers.feature))
    if not short.is_empty() { found.push(:short(detail.id)) }
    if not detail.is_drawn() { found.push(:undrawn(detail.id)) }
    faults.append(short.flat_map(piece => piece))
    faults.append(cells[at].filter(it => is_in_another(zones, at, it)))
  }

  Findings { warnings: found, faults: sheet.marked_near(faults, 0) }
}

fn is_in(zone: Grid, cell: Point) -> Bool { zone.at(cell.x, cell.y) != bare }

fn is_in_another(zones: [Grid], own: Int, cell: Point) -> Bool {
  for at, zone in zones {
    if at != own and is_in(zone, cell) { return true }
  }

  false
}

// Details take more than half of what would be raised of a region, but they leave some.
pub fn is_overrun(region: RegionId, shapes: Grid, left: Grid) -> Bool {
  left.has(region) and 2 * left.count(region) < shapes.count(region)
}
