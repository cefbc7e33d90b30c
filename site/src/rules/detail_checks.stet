// Finds the lines and dots that a reader would miss or mix up.
import ./details { Detail }
import ./grid { Grid, Point, bare }
import ./readers { Readers }
import ./warnings { Warning }

// `faults` marks the cells that are too close to another detail, or in a piece that's too short.
pub data Findings { warnings: List<Warning>, faults: Grid }

// Two details cross, or have less than a gap between them.
pub spec fn are_crowded(a: Detail, b: Detail, paper: Grid, readers: Readers) -> Bool {
  any cell in a.cells(paper, readers.feature) {
    any other in b.cells(paper, readers.feature) { other.is_within(readers.gap, cell) }
  }
}

// Whether this warning is about the details themselves, and is true of them.
pub spec fn applies(warning: Warning, details: [Detail], paper: Grid, readers: Readers) -> Bool {
  opaque
  any at in 0..details.size { applies_to(warning, at, details, paper, readers) }
}

spec fn applies_to(
  warning: Warning,
  at: Int,
  details: [Detail],
  paper: Grid,
  readers: Readers,
) -> Bool {
  detail = details[at]
  is_crowding(warning, at, details.size, details, paper, readers)
    or (warning == :short(detail.id) and not detail.short_cells(paper, readers.feature).is_empty())
    or (warning == :undrawn(detail.id) and detail.lines.size + detail.dots.size == 0)
}

// The warning rightly says that this detail crowds a later one, which comes before `end`.
spec fn is_crowding(
  warning: Warning,
  at: Int,
  end: Int,
  details: [Detail],
  paper: Grid,
  readers: Readers,
) -> Bool {
  any later in at + 1..end {
    warning == :crowded(details[at].id, details[later].id)
      and are_crowded(details[at], details[later], paper, readers)
  }
}

pub fn check(details: [Detail], paper: Grid, readers: Readers) -> Findings {
  claim every warning in result.warnings { warning is :crowded(_, _) | :short(_) | :undrawn(_) }
  claim every warning: Warning {
    result.warnings.has(warning) == applies(warning, details, paper, readers)
  }

  cells = details.map(it => it.cells(paper, readers.feature))
  zones = cells.map(it => paper.marked_near(it, readers.gap))
  var found = List<Warning>(), faults = List<Point>()
  for at, detail in details {
    invariant every warning: Warning {
      found.has(warning) == any i in 0..at { applies_to(warning, i, details, paper, readers) }
    }

    spec earlier = found
    for later in at + 1..details.size {
      invariant every warning: Warning {
        found.has(warning)
          == (earlier.has(warning) or is_crowding(warning, at, later, details, paper, readers))
      }

      is_crowded = cells[at].any(it => is_in(zones[later], it))
      prove is_crowded == are_crowded(detail, details[later], paper, readers)
      if is_crowded { found.push(:crowded(detail.id, details[later].id)) }
    }

    short = detail.short_cells(paper, readers.feature)
    if not short.is_empty() { found.push(:short(detail.id)) }
    if not detail.is_drawn() { found.push(:undrawn(detail.id)) }
    faults.append(short)
    faults.append(cells[at].filter(it => is_in_another(zones, at, it)))
  }

  Findings { warnings: found, faults: paper.marked_near(faults, 0) }
}

fn is_in(zone: Grid, cell: Point) -> Bool { zone.at(cell.x, cell.y) != bare }

fn is_in_another(zones: [Grid], own: Int, cell: Point) -> Bool {
  for at, zone in zones {
    if at != own and is_in(zone, cell) { return true }
  }

  false
}
