// Finds the lines and dots that a reader would miss or mix up.
import ./details { Detail }
import ./grid { Grid, Point, bare }
import ./readers { Readers }
import ./warnings { Warning }

// `faults` marks the cells that are too close to another detail, or in a piece that's too short.
pub data Findings { warnings: List<Warning>, faults: Grid }

// Two details cross, or have less than a gap between them.
pub spec fn are_crowded(a: Detail, b: Detail, sheet: Grid, readers: Readers) -> Bool {
  any cell in a.cells(sheet, readers.feature) {
    any other in b.cells(sheet, readers.feature) { other.is_within(readers.gap, cell) }
  }
}

// Whether this warning is about the details themselves, and is true of them.
pub spec fn applies(warning: Warning, drawn: [Detail], sheet: Grid, readers: Readers) -> Bool {
  opaque
  any at in 0..drawn.size { applies_to(warning, at, drawn, sheet, readers) }
}

spec fn applies_to(
  warning: Warning,
  at: Int,
  drawn: [Detail],
  sheet: Grid,
  readers: Readers,
) -> Bool {
  detail = drawn[at]
  is_crowding(warning, at, drawn.size, drawn, sheet, readers)
    or (warning == :short(detail.id) and not detail.short_cells(sheet, readers.feature).is_empty())
    or (warning == :undrawn(detail.id) and detail.lines.size + detail.dots.size == 0)
}

// The warning rightly says that this detail crowds a later one, which comes before `end`.
spec fn is_crowding(
  warning: Warning,
  at: Int,
  end: Int,
  drawn: [Detail],
  sheet: Grid,
  readers: Readers,
) -> Bool {
  any later in at + 1..end {
    warning == :crowded(drawn[at].id, drawn[later].id)
      and are_crowded(drawn[at], drawn[later], sheet, readers)
  }
}

pub fn check(drawn: [Detail], sheet: Grid, readers: Readers) -> Findings {
  claim every warning in result.warnings { warning is :crowded(_, _) | :short(_) | :undrawn(_) }
  claim every warning: Warning {
    result.warnings.has(warning) == applies(warning, drawn, sheet, readers)
  }

  cells = drawn.map(it => it.cells(sheet, readers.feature))
  zones = cells.map(it => sheet.marked_near(it, readers.gap))
  var found = List<Warning>(), faults = List<Point>()
  for at, detail in drawn {
    invariant every warning: Warning {
      found.has(warning) == any i in 0..at { applies_to(warning, i, drawn, sheet, readers) }
    }

    spec earlier = found
    for later in at + 1..drawn.size {
      invariant every warning: Warning {
        found.has(warning)
          == (earlier.has(warning) or is_crowding(warning, at, later, drawn, sheet, readers))
      }

      is_crowded = cells[at].any(it => is_in(zones[later], it))
      prove is_crowded == are_crowded(detail, drawn[later], sheet, readers)
      if is_crowded { found.push(:crowded(detail.id, drawn[later].id)) }
    }

    short = detail.short_cells(sheet, readers.feature)
    if not short.is_empty() { found.push(:short(detail.id)) }
    if not detail.is_drawn() { found.push(:undrawn(detail.id)) }
    faults.append(short)
    faults.append(cells[at].filter(it => is_in_another(zones, at, it)))
  }

  Findings { warnings: found, faults: sheet.marked_near(faults, 0) }
}

fn is_in(zone: Grid, cell: Point) -> Bool { zone.at(cell.x, cell.y) != bare }

fn is_in_another(zones: [Grid], own: Int, cell: Point) -> Bool {
  for at, zone in zones {
    if at != own and is_in(zone, cell) { return true }
  }

  false
}
