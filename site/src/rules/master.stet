// Turns a painted grid into its raised version, and says what went wrong on the way.
import ./assignment { Wish }
import ./bites
import ./clearings
import ./contacts { Contacts }
import ./detail_checks
import ./details { Detail }
import ./gaps
import ./grid { Grid, Point, RegionId, bare, max_regions }
import ./losses
import ./narrowness
import ./necks
import ./pieces
import ./placing { Request }
import ./readers { Readers }
import ./sheet { Sheet }
import ./textures { Likeness, Texture }
import ./thin
import ./warnings { Warning }

// A region of fewer cells than this, which is about 15 square centimeters, is best made solid.
const small_area = 670

pub data Part { region: RegionId, pinned: Texture? = none, spot: Point? = none }

// All that a master depends on. The parts and the details are in the order of the tour.
pub data Plan {
  paint: Grid,
  parts: List<Part>,
  details: List<Detail> = [],
  readers: Readers = Readers {},
}
  where every later in 0..parts.size {
    every earlier in 0..later { parts[earlier].region != parts[later].region }
  }

// `cleared` has the cells that would be raised if it weren't for the details, and `faults` has
// those of the details that have a warning.
pub type Master {
  pub readonly sheet: Sheet,
  pub readonly details: List<Detail>,
  pub readonly cleared: Grid,
  pub readonly faults: Grid,
  pub readonly contacts: Contacts,
  pub readonly lost: Grid,
  pub readonly necks: Grid,
  pub readonly slits: Grid,
  pub readonly warnings: List<Warning>,
  textures: List<Texture>,
}

pub fn Master.texture(self, region: RegionId) -> Texture { @textures[region] }

// Some of this region is wide enough to raise, but the details take all of that.
pub fn Master.is_under_details(self, region: RegionId) -> Bool {
  @cleared.has(region) and not @sheet.raised.has(region)
}

pub fn make(plan: Plan) -> Master {
  // There's a warning exactly when two regions touch and their textures feel alike.
  claim every a: RegionId {
    every b: RegionId {
      are_alike = plan.readers.likeness.are_alike(result.texture(a), result.texture(b))
      are_touching = contacts.are_touching(plan.paint, a, b, plan.readers.gap)
      result.warnings.has(:alike(a, b)) == (a < b and are_touching and are_alike)
    }
  }

  // A pinned texture is kept, even if that costs a warning.
  claim every part in plan.parts {
    if part.pinned is some(texture) { result.texture(part.region) == texture }
  }

  // There's a warning exactly when a region is too narrow to show a texture, and isn't solid.
  claim every region: RegionId {
    result.warnings.has(:narrow(region))
      == (narrowness.is_narrow(region, result.sheet.raised) and result.texture(region) != :solid)
  }

  // There's a warning exactly when a region is painted and nothing of it is raised.
  claim every region: RegionId {
    is_gone = plan.paint.has(region) and not result.sheet.raised.has(region)
    result.warnings.has(:vanished(region)) == is_gone
  }

  // A region only disappears by being too thin or under a detail, and never because of a label.
  claim every region: RegionId {
    result.sheet.raised.has(region) == left_shapes(plan).has(region)
  }

  // Every line and dot is kept, a gap from every texture, and no label covers any of its cells.
  claim result.details == plan.details and keeps_off_details(result.sheet, plan)

  // There's a warning exactly when details take more than half of a region that's still raised.
  claim every region: RegionId {
    whole = readable_shapes(plan.paint, plan.readers).count(region)
    taken = whole - left_shapes(plan).count(region)
    result.warnings.has(:covered_by_lines(region))
      == (2 * taken > whole and result.sheet.raised.has(region))
  }

  // There's one exactly when they take a whole piece of a region that's still raised.
  claim every region: RegionId {
    whole = readable_shapes(plan.paint, plan.readers)
    result.warnings.has(:piece_under_lines(region))
      == (pieces.has_lost_piece(region, whole, left_shapes(plan))
        and result.sheet.raised.has(region))
  }

  // There's one exactly when two details are too close, or one has a short piece or nothing drawn.
  claim every warning: Warning {
    if warning is :crowded(_, _) | :short(_) | :undrawn(_) {
      result.warnings.has(warning)
        == detail_checks.applies(warning, plan.details, plan.paint, plan.readers)
    }
  }

  // There's a warning exactly when labels take more than a quarter of what the details leave.
  claim every part in plan.parts {
    result.warnings.has(:covered_by_labels(part.region))
      == bites.is_covered(part.region, left_shapes(plan), result.sheet)
  }

  // There's one exactly when labels take a cell that's over 15 mm from the rest of its region.
  claim every region: RegionId {
    result.warnings.has(:part_under_label(region))
      == bites.has_lost_part(region, left_shapes(plan), result.sheet.raised)
  }

  // A reader never meets a region that has no label, unless there's a warning.
  claim every region: RegionId {
    is_labeled = result.sheet.labels.any(label => label.region == region)
    if result.sheet.raised.has(region) { is_labeled or result.warnings.has(:unlabeled(region)) }
  }

  // If a raised region has a spot, its label is centered there or there's a warning, and never
  // both.
  claim every part in plan.parts {
    is_elsewhere = part.spot is some(spot)
      and not any label in result.sheet.labels { label.region == part.region and label.is_on(spot) }
    result.warnings.has(:misplaced(part.region))
      == (is_elsewhere and result.sheet.raised.has(part.region))
  }

  // Wherever the labels are, they're numbered in the order of the tour.
  claim result.sheet.is_in_order_of(plan.parts.map(part => part.region))

  // However the later labels are placed, each one's region is still raised, and a finger can get
  // there from the label.
  claim every label in result.sheet.labels {
    result.sheet.raised.has(label.region) and sheet.finds_its_region(label, result.sheet.raised)
  }

  // Different regions are a gap apart, a fingertip fits over every raised cell, and no texture is
  // out of place.
  claim gaps.has_gaps(result.sheet.raised, plan.readers.gap)
  claim thin.has_nothing_thin(result.sheet.raised, plan.readers.feature)
  claim grid.is_part_of(result.sheet.raised, plan.paint)

  // Paint that isn't marked as lost is near a readable part of its region. A region that's marked
  // has a warning that it's thin, unless it has the one that it's gone.
  claim losses.has_far_losses(
    result.lost,
    plan.paint,
    readable_shapes(plan.paint, plan.readers),
    plan.readers.gap + plan.readers.feature,
  )
  claim every part in plan.parts {
    is_thin = result.lost.has(part.region) and result.sheet.raised.has(part.region)
    result.warnings.has(:thin(part.region)) == is_thin
  }

  // A slanting neck isn't widened, but each one that's found has a warning.
  claim result.necks == necks.find(result.sheet.raised, plan.readers.feature)
  claim every part in plan.parts {
    is_pinched = result.necks.has(part.region) and result.sheet.raised.has(part.region)
    result.warnings.has(:neck(part.region)) == is_pinched
  }

  // The same goes for a slit within one region. What the details have cleared is never one.
  claim result.cleared == readable_shapes(plan.paint, plan.readers).outside(left_shapes(plan))
  claim result.slits == losses.slits(result.sheet.raised, plan.readers).outside(result.cleared)
  claim every part in plan.parts {
    is_slit = result.slits.has(part.region) and result.sheet.raised.has(part.region)
    result.warnings.has(:slit(part.region)) == is_slit
  }

  shapes = readable_shapes(plan.paint, plan.readers)
  (left, labeled) = lay_out(plan, shapes)
  prove identical(left, left_shapes(plan))
  cleared = shapes.outside(left)
  touching = contacts.find(plan.paint, plan.readers.gap)
  narrow = narrowness.find(labeled.raised)
  chosen = choose_textures(plan, touching, narrow)
  lost = losses.find(plan.paint, shapes, plan.readers)
  pinched = necks.find(labeled.raised, plan.readers.feature)
  slits = losses.slits(labeled.raised, plan.readers).outside(cleared)
  checked = detail_checks.check(plan.details, plan.paint, plan.readers)
  missing = missing_warnings(plan.paint, labeled)
  alike = alike_warnings(touching, chosen, plan.readers.likeness)
  cramped = narrow_warnings(narrow, chosen)
  misshapen = shape_warnings(plan, left, labeled, lost, pinched, slits)
  misplaced = spot_warnings(plan.parts, labeled)
  bitten = lost_part_warnings(left, labeled.raised)
  overrun = overrun_warnings(shapes, left)
  erased = lost_piece_warnings(shapes, left)
  found = joined([
    missing,
    alike,
    cramped,
    misplaced,
    misshapen,
    bitten,
    overrun,
    erased,
    checked.warnings,
  ])

  // Each kind of warning comes from just one of those lists.
  prove every a: RegionId {
    every b: RegionId {
      found.has(:alike(a, b)) == clash(a, b, touching, chosen, plan.readers.likeness)
    }
  }

  prove every id: RegionId { found.has(:vanished(id)) == missing.has(:vanished(id)) }
  prove every part in plan.parts {
    found.has(:misplaced(part.region)) == is_misplaced(part, labeled)
  }

  Master {
    sheet: labeled,
    details: plan.details,
    cleared,
    faults: checked.faults,
    contacts: touching,
    lost,
    necks: pinched,
    slits,
    warnings: found,
    textures: chosen,
  }
}

fn joined(lists: [[Warning]]) -> List<Warning> {
  claim every warning: Warning {
    result.has(warning) == any list in lists { list.has(warning) }
  }

  lists.flat_map(list => list)
}

// What's left of the paint once the gaps are open and the thin parts are smoothed away.
pub fn readable_shapes(paint: Grid, readers: Readers) -> Grid {
  claim gaps.has_gaps(result, readers.gap) and grid.is_part_of(result, paint)
  claim thin.has_nothing_thin(result, readers.feature)

  thin.trim(gaps.open(paint, readers.gap), readers.feature)
}

// What would be raised if there were no labels.
pub spec fn left_shapes(plan: Plan) -> Grid {
  clearings.leave(readable_shapes(plan.paint, plan.readers), plan.details, plan.readers)
}

// Returns what the details leave of the readable shapes, and then that with its labels.
fn lay_out(plan: Plan, shapes: Grid) -> (Grid, Sheet) {
  proved require grid.is_part_of(shapes, plan.paint)
    and gaps.has_gaps(shapes, plan.readers.gap)
    and thin.has_nothing_thin(shapes, plan.readers.feature)
  claim identical(result.0, clearings.leave(shapes, plan.details, plan.readers))
  claim keeps_off_details(result.1, plan)
  claim result.1.is_in_order_of(plan.parts.map(part => part.region))
  claim gaps.has_gaps(result.1.raised, plan.readers.gap)
  claim thin.has_nothing_thin(result.1.raised, plan.readers.feature)
  claim grid.is_part_of(result.1.raised, plan.paint)
  claim every label in result.1.labels {
    result.1.raised.has(label.region) and sheet.finds_its_region(label, result.1.raised)
  }

  claim every region: RegionId { result.1.raised.has(region) == result.0.has(region) }

  left = clearings.leave(shapes, plan.details, plan.readers)
  detail_cells = clearings.round(plan.details, 0, plan.paint, plan.readers)
  requests = plan.parts.map(part => Request { region: part.region, spot: part.spot })
  labeled = placing.label_all(left, detail_cells, requests, plan.readers)
  prove grid.is_part_of(labeled.raised, shapes)
  prove every detail in plan.details {
    every cell in detail.cells(plan.paint, plan.readers.feature) {
      plan.paint.covers(cell.x, cell.y) and detail_cells.at(cell.x, cell.y) != bare
    }
  }

  (left, labeled)
}

// There's no texture within a gap of a detail's cell, and no label on one.
spec fn keeps_off_details(labeled: Sheet, plan: Plan) -> Bool {
  gap = plan.readers.gap
  every detail in plan.details {
    every cell in detail.cells(plan.paint, plan.readers.feature) {
      is_smooth = every y in cell.y - gap..=cell.y + gap {
        every x in cell.x - gap..=cell.x + gap { labeled.raised.at(x, y) == bare }
      }

      is_smooth and every label in labeled.labels { not sheet.occupies(label, cell.x, cell.y) }
    }
  }
}

// The result is indexed by a region's id. The ids that aren't in use are given a filler.
fn choose_textures(plan: Plan, touching: Contacts, narrow: [RegionId]) -> List<Texture> {
  claim result.size == max_regions + 1
  claim every part in plan.parts {
    if part.pinned is some(texture) { result[part.region] == texture }
  }

  wishes = plan.parts.map(part => {
    is_small = 0 < plan.paint.count(part.region) < small_area
    Wish { region: part.region, pinned: part.pinned, is_small, is_narrow: narrow.has(part.region) }
  })

  var chosen = List.filled(max_regions + 1, Texture.solid)
  choices = assignment.assign(wishes, touching, plan.readers.likeness)
  for at, choice in choices {
    invariant every part in plan.parts {
      if part.pinned is some(texture) and any i in 0..at { choices[i].region == part.region } {
        chosen[part.region] == texture
      }
    }

    chosen[choice.region] = choice.texture
  }

  chosen
}

fn missing_warnings(paint: Grid, labeled: Sheet) -> List<Warning> {
  claim every warning: Warning {
    result.has(warning) == is_missing(warning, paint, labeled, max_regions)
  }

  var found = List<Warning>()
  for region in 1..=max_regions {
    invariant every warning: Warning {
      found.has(warning) == is_missing(warning, paint, labeled, region - 1)
    }

    if not labeled.raised.has(region) {
      if paint.has(region) { found.push(:vanished(region)) }
    } else if not labeled.is_labeled(region) {
      found.push(:unlabeled(region))
    }
  }

  found
}

// Whether this warning rightly says that a region up to `last`, or its label, isn't on the sheet.
spec fn is_missing(warning: Warning, paint: Grid, labeled: Sheet, last: Int) -> Bool {
  match warning {
    :vanished(id) => id <= last and paint.has(id) and not labeled.raised.has(id)
    :unlabeled(id) =>
      id <= last and labeled.raised.has(id) and not labeled.labels.any(it => it.region == id)
    else => false
  }
}

fn spot_warnings(parts: [Part], labeled: Sheet) -> List<Warning> {
  claim every warning: Warning {
    result.has(warning)
      == (warning is :misplaced(id)
        and any part in parts { part.region == id and is_misplaced(part, labeled) })
  }

  parts.filter(part => is_misplaced(part, labeled)).map(part => Warning.misplaced(part.region))
}

fn is_misplaced(part: Part, labeled: Sheet) -> Bool {
  spot = part.spot else return false
  labeled.raised.has(part.region)
    and not labeled.labels.any(it => it.region == part.region and it.is_on(spot))
}

fn alike_warnings(touching: Contacts, chosen: [Texture], likeness: Likeness) -> List<Warning> {
  claim every warning: Warning {
    result.has(warning) == (warning is :alike(a, b) and clash(a, b, touching, chosen, likeness))
  }

  var found = List<Warning>()
  for a in 1..=max_regions {
    invariant every warning: Warning {
      found.has(warning)
        == (warning is :alike(i, j) and i < a and clash(i, j, touching, chosen, likeness))
    }

    for b in a + 1..=max_regions {
      invariant every warning: Warning {
        found.has(warning)
          == (warning is :alike(i, j)
            and (i, j) < (a, b)
            and clash(i, j, touching, chosen, likeness))
      }

      if clash(a, b, touching, chosen, likeness) { found.push(:alike(a, b)) }
    }
  }

  found
}

fn clash(
  a: RegionId,
  b: RegionId,
  touching: Contacts,
  chosen: [Texture],
  likeness: Likeness,
) -> Bool {
  a < b and touching.touch(a, b) and likeness.are_alike(chosen[a], chosen[b])
}

fn narrow_warnings(narrow: [RegionId], chosen: [Texture]) -> List<Warning> {
  claim every warning: Warning {
    result.has(warning) == (warning is :narrow(id) and narrow.has(id) and chosen[id] != :solid)
  }

  narrow.filter(id => chosen[id] != :solid).map(id => Warning.narrow(id))
}

fn shape_warnings(
  plan: Plan,
  shapes: Grid,
  labeled: Sheet,
  lost: Grid,
  pinched: Grid,
  slits: Grid,
) -> List<Warning> {
  claim every warning in result {
    warning is :unpainted(_)
      | :thin(_)
      | :neck(_)
      | :slit(_)
      | :cut_by_label(_)
      | :covered_by_labels(_)
  }

  claim every region: RegionId {
    is_shown = plan.parts.any(part => part.region == region) and labeled.raised.has(region)
    result.has(:thin(region)) == (is_shown and lost.has(region))
      and result.has(:neck(region)) == (is_shown and pinched.has(region))
      and result.has(:slit(region)) == (is_shown and slits.has(region))
      and result.has(:covered_by_labels(region))
        == (is_shown and bites.is_covered(region, shapes, labeled))
  }

  claim every region: RegionId {
    shapes.has(region) or not bites.is_covered(region, shapes, labeled)
  }

  raised = labeled.raised
  broken = losses.broken_regions(shapes, raised)
  covered = bites.find_covered(shapes, labeled)
  var found = List<Warning>()
  for at, part in plan.parts {
    invariant every id: RegionId {
      is_shown = raised.has(id) and any i in 0..at { plan.parts[i].region == id }
      found.has(:thin(id)) == (is_shown and lost.has(id))
        and found.has(:neck(id)) == (is_shown and pinched.has(id))
        and found.has(:slit(id)) == (is_shown and slits.has(id))
        and found.has(:covered_by_labels(id)) == (is_shown and covered[id])
    }

    region = part.region
    if not plan.paint.has(region) { found.push(:unpainted(region)) }
    if not raised.has(region) { continue }
    if lost.has(region) { found.push(:thin(region)) }
    if pinched.has(region) { found.push(:neck(region)) }
    if slits.has(region) { found.push(:slit(region)) }
    if broken.has(region) { found.push(:cut_by_label(region)) }
    if covered[region] { found.push(:covered_by_labels(region)) }
  }

  found
}

fn lost_part_warnings(left: Grid, raised: Grid) -> List<Warning> {
  claim every warning: Warning {
    result.has(warning)
      == (warning is :part_under_label(id) and bites.has_lost_part(id, left, raised))
  }

  bites.find_lost_parts(left, raised).map(id => Warning.part_under_label(id))
}

fn overrun_warnings(shapes: Grid, left: Grid) -> List<Warning> {
  claim every warning: Warning {
    result.has(warning) == (warning is :covered_by_lines(id) and is_overrun(id, shapes, left))
  }

  var found = List<Warning>()
  if left == shapes { return found }
  for region in 1..=max_regions {
    invariant every warning: Warning {
      found.has(warning)
        == (warning is :covered_by_lines(id) and id < region and is_overrun(id, shapes, left))
    }

    if is_overrun(region, shapes, left) { found.push(:covered_by_lines(region)) }
  }

  found
}

// Details take more than half of a region, but they leave some.
fn is_overrun(region: RegionId, shapes: Grid, left: Grid) -> Bool {
  left.has(region) and left.count(region) < shapes.count(region) - left.count(region)
}

fn lost_piece_warnings(shapes: Grid, left: Grid) -> List<Warning> {
  claim every warning: Warning {
    result.has(warning)
      == (warning is :piece_under_lines(id)
        and pieces.has_lost_piece(id, shapes, left)
        and left.has(id))
  }

  pieces.find_lost(shapes, left).filter(id => left.has(id)).map(id => Warning.piece_under_lines(id))
}
