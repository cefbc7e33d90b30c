// Turns a painted grid into its raised version, in three stages. Opening the gaps and smoothing
// away the thin parts gives the `readable` shapes. What the details leave of those is `remaining`.
// What the labels leave of that is `raised`. touch_check.stet then says what went wrong on the way.
import ./assignment { Wish }
import ./clearings
import ./contacts { Contacts }
import ./detail_checks
import ./details { Detail }
import ./gaps
import ./grid { Grid, RegionId, bare, max_regions }
import ./losses
import ./narrowness
import ./necks
import ./placing
import ./plan { Plan }
import ./readers { Readers }
import ./sheet { Sheet }
import ./textures { Texture }
import ./thin
import ./touch_check
import ./warnings { Warning }

// A region of fewer cells than this, which is about 15 square centimeters, is best made solid.
const small_area = 670

// `cleared` has the cells that would be raised if it weren't for the details, and `faults` has
// those of the details that have a warning.
pub type Master {
  pub readonly sheet: Sheet,
  pub readonly details: List<Detail>,
  pub readonly cleared: Grid,
  pub readonly faults: Grid,
  pub readonly contacts: Contacts,
  pub readonly lost: Grid,
  pub readonly necks: Grid,
  pub readonly slits: Grid,
  pub readonly warnings: List<Warning>,
  textures: List<Texture>,
}

pub fn Master.texture(self, region: RegionId) -> Texture { @textures[region] }

// Some of this region is wide enough to raise, but the details take all of that.
pub fn Master.is_under_details(self, region: RegionId) -> Bool {
  @cleared.has(region) and not @sheet.raised.has(region)
}

pub fn make(plan: Plan) -> Master {
  // There's a warning exactly when one is due.
  claim every warning: Warning {
    result.warnings.has(warning) == touch_check.is_due(warning, plan, result)
  }

  // A pinned texture is kept, even if that costs a warning.
  claim every part in plan.parts {
    if part.pinned is some(texture) { result.texture(part.region) == texture }
  }

  // A region only disappears by being too thin or under a detail, and never because of a label.
  claim every region: RegionId {
    result.sheet.raised.has(region) == remaining_shapes(plan).has(region)
  }

  // Every line and dot is kept, a gap from every texture, and no label covers any of its cells.
  claim result.details == plan.details and keeps_off_details(result.sheet, plan)

  // Wherever the labels are, they're numbered in the order of the tour.
  claim result.sheet.is_in_order_of(plan.parts.map(part => part.region))

  // However the later labels are placed, each one's region is still raised, and a finger can get
  // there from the label.
  claim every label in result.sheet.labels {
    result.sheet.raised.has(label.region) and sheet.finds_its_region(label, result.sheet.raised)
  }

  // Different regions are a gap apart, a fingertip fits over every raised cell, and no texture is
  // out of place.
  claim gaps.has_gaps(result.sheet.raised, plan.readers.gap)
  claim thin.has_nothing_thin(result.sheet.raised, plan.readers.feature)
  claim grid.is_part_of(result.sheet.raised, plan.paint)

  // Paint that isn't marked as lost is near a readable part of its region.
  claim losses.has_far_losses(
    result.lost,
    plan.paint,
    readable_shapes(plan.paint, plan.readers),
    plan.readers.gap + plan.readers.feature,
  )

  // Each neck and slit that's found is marked. What the details have cleared is never a slit.
  claim result.necks == necks.find(result.sheet.raised, plan.readers.feature)
  claim result.cleared == readable_shapes(plan.paint, plan.readers).outside(remaining_shapes(plan))
  claim result.slits == losses.slits(result.sheet.raised, plan.readers).outside(result.cleared)

  readable = readable_shapes(plan.paint, plan.readers)
  (remaining, labeled) = lay_out(plan, readable)
  prove identical(remaining, remaining_shapes(plan))
  cleared = readable.outside(remaining)
  touching = contacts.find(plan.paint, plan.readers.gap)
  narrow = narrowness.find(labeled.raised)
  checked = detail_checks.check(plan.details, plan.paint, plan.readers)
  var made = Master {
    textures: choose_textures(plan, touching, narrow),
    lost: losses.find(plan.paint, readable, plan.readers),
    necks: necks.find(labeled.raised, plan.readers.feature),
    slits: losses.slits(labeled.raised, plan.readers).outside(cleared),
    sheet: labeled,
    details: plan.details,
    cleared,
    faults: checked.faults,
    contacts: touching,
    warnings: [],
  }

  made.warnings = touch_check.find(plan, made, readable, remaining, narrow) + checked.warnings
  made
}

// What's left of the paint once the gaps are open and the thin parts are smoothed away.
pub fn readable_shapes(paint: Grid, readers: Readers) -> Grid {
  claim gaps.has_gaps(result, readers.gap) and grid.is_part_of(result, paint)
  claim thin.has_nothing_thin(result, readers.feature)

  thin.trim(gaps.open(paint, readers.gap), readers.feature)
}

// What would be raised if there were no labels.
pub spec fn remaining_shapes(plan: Plan) -> Grid {
  clearings.leave(readable_shapes(plan.paint, plan.readers), plan.details, plan.readers)
}

// Returns what the details leave of the readable shapes, and then that with its labels.
fn lay_out(plan: Plan, readable: Grid) -> (Grid, Sheet) {
  proved require grid.is_part_of(readable, plan.paint)
    and gaps.has_gaps(readable, plan.readers.gap)
    and thin.has_nothing_thin(readable, plan.readers.feature)
  claim identical(result.0, clearings.leave(readable, plan.details, plan.readers))
  claim keeps_off_details(result.1, plan)
  claim result.1.is_in_order_of(plan.parts.map(part => part.region))
  claim gaps.has_gaps(result.1.raised, plan.readers.gap)
  claim thin.has_nothing_thin(result.1.raised, plan.readers.feature)
  claim grid.is_part_of(result.1.raised, plan.paint)
  claim every label in result.1.labels {
    result.1.raised.has(label.region) and sheet.finds_its_region(label, result.1.raised)
  }

  claim every region: RegionId { result.1.raised.has(region) == result.0.has(region) }

  remaining = clearings.leave(readable, plan.details, plan.readers)
  detail_cells = clearings.round(plan.details, 0, plan.paint, plan.readers)
  labeled = placing.label_all(remaining, detail_cells, plan.parts, plan.readers)
  prove grid.is_part_of(labeled.raised, readable)
  prove every detail in plan.details {
    every cell in detail.cells(plan.paint, plan.readers.feature) {
      plan.paint.covers(cell.x, cell.y) and detail_cells.at(cell.x, cell.y) != bare
    }
  }

  (remaining, labeled)
}

// There's no texture within a gap of a detail's cell, and no label on one.
spec fn keeps_off_details(labeled: Sheet, plan: Plan) -> Bool {
  gap = plan.readers.gap
  every detail in plan.details {
    every cell in detail.cells(plan.paint, plan.readers.feature) {
      is_smooth = every y in cell.y - gap..=cell.y + gap {
        every x in cell.x - gap..=cell.x + gap { labeled.raised.at(x, y) == bare }
      }

      is_smooth and every label in labeled.labels { not sheet.occupies(label, cell.x, cell.y) }
    }
  }
}

// The result is indexed by a region's id. The ids that aren't in use are given a filler.
fn choose_textures(plan: Plan, touching: Contacts, narrow: [RegionId]) -> List<Texture> {
  claim result.size == max_regions + 1
  claim every part in plan.parts {
    if part.pinned is some(texture) { result[part.region] == texture }
  }

  wishes = plan.parts.map(part => {
    is_small = 0 < plan.paint.count(part.region) < small_area
    Wish { region: part.region, pinned: part.pinned, is_small, is_narrow: narrow.has(part.region) }
  })

  var chosen = List.filled(max_regions + 1, Texture.solid)
  choices = assignment.assign(wishes, touching, plan.readers.likeness)
  for at, choice in choices {
    invariant every part in plan.parts {
      if part.pinned is some(texture) and any i in 0..at { choices[i].region == part.region } {
        chosen[part.region] == texture
      }
    }

    chosen[choice.region] = choice.texture
  }

  chosen
}
