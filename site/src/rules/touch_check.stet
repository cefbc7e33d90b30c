// Decides which warnings a master has. Each kind has a case in `is_due`, which is the claim that
// covers it, a case in `find`, which decides it, and a place in `candidates`, which orders it.
// Those about the details themselves come last, and are decided in detail_checks.stet.
import ./contacts
import ./detail_bites
import ./detail_checks
import ./grid { Grid, RegionId }
import ./label_bites
import ./master { Master }
import ./narrowness
import ./plan { Part, Plan }
import ./sheet { Sheet }
import ./warnings { Warning }

// `master.make` claims that a master has a warning exactly when this is true.
pub spec fn is_due(warning: Warning, plan: Plan, made: Master) -> Bool {
  (raised, labels) = (made.sheet.raised, made.sheet.labels)
  readable = master.readable_shapes(plan.paint, plan.readers)
  remaining = master.remaining_shapes(plan)
  match warning {
    :vanished(id) => plan.paint.has(id) and not raised.has(id)
    :unlabeled(id) => raised.has(id) and not any label in labels { label.region == id }
    :alike(a, b) => a < b
      and contacts.are_touching(plan.paint, a, b, plan.readers.gap)
      and plan.readers.likeness.are_alike(made.texture(a), made.texture(b))
    :narrow(id) => narrowness.is_narrow(id, raised) and made.texture(id) != :solid
    :misplaced(id) => raised.has(id) and any part in plan.parts {
      part.region == id
        and part.spot is some(spot)
        and not any label in labels { label.region == id and label.is_on(spot) }
    }
    :unpainted(id) => is_listed(id, plan) and not plan.paint.has(id)
    :thin(id) => is_listed(id, plan) and made.lost.has(id) and raised.has(id)
    :neck(id) => is_listed(id, plan) and made.necks.has(id) and raised.has(id)
    :slit(id) => is_listed(id, plan) and made.slits.has(id) and raised.has(id)

    // This has no definition but the code that finds it, which is only tested.
    :cut_by_label(id) => is_listed(id, plan) and label_bites.find_cut(remaining, raised).has(id)
    :covered_by_labels(id) =>
      is_listed(id, plan) and label_bites.is_covered(id, remaining, made.sheet)
    :part_under_label(id) => label_bites.has_lost_part(id, remaining, raised)
    :covered_by_lines(id) => detail_bites.is_covered(id, readable, remaining) and raised.has(id)
    :piece_under_lines(id) =>
      detail_bites.has_lost_piece(id, readable, remaining) and raised.has(id)
    :crowded(_, _) | :short(_) | :undrawn(_) =>
      detail_checks.applies(warning, plan.details, plan.paint, plan.readers)
  }
}

spec fn is_listed(id: RegionId, plan: Plan) -> Bool {
  any part in plan.parts { part.region == id }
}

// The warnings about the regions of a master that has none yet. The last three parameters are what
// was worked out on the way to it.
pub fn find(
  plan: Plan,
  made: Master,
  readable: Grid,
  remaining: Grid,
  narrow: [RegionId],
) -> List<Warning> {
  proved require identical(readable, master.readable_shapes(plan.paint, plan.readers))
  proved require identical(remaining, master.remaining_shapes(plan))
  proved require every id: RegionId {
    narrow.has(id) == narrowness.is_narrow(id, made.sheet.raised)
  }

  proved require every a: RegionId {
    every b: RegionId {
      made.contacts.touch(a, b) == contacts.are_touching(plan.paint, a, b, plan.readers.gap)
    }
  }

  claim every warning: Warning {
    is_about_details = warning is :crowded(_, _) | :short(_) | :undrawn(_)
    result.has(warning) == (not is_about_details and is_due(warning, plan, made))
  }

  labeled = made.sheet
  raised = grid.region_ids().filter(id => labeled.raised.has(id))
  cut_by_label = label_bites.find_cut(remaining, labeled.raised)
  covered_by_labels = label_bites.find_covered(remaining, labeled)
  part_under_label = label_bites.find_lost_parts(remaining, labeled.raised)
  covered_by_lines = detail_bites.find_covered(readable, remaining)
  piece_under_lines = detail_bites.find_lost_pieces(readable, remaining)
  candidates(plan).filter(warning => match warning {
    :vanished(id) => not raised.has(id) and plan.paint.has(id)
    :unlabeled(id) => raised.has(id) and not labeled.is_labeled(id)
    :alike(a, b) => made.contacts.touch(a, b)
      and plan.readers.likeness.are_alike(made.texture(a), made.texture(b))
    :narrow(id) => narrow.has(id) and made.texture(id) != :solid
    :misplaced(id) =>
      raised.has(id) and plan.parts.any(it => it.region == id and misses_its_spot(it, labeled))
    :unpainted(id) => not plan.paint.has(id)
    :thin(id) => raised.has(id) and made.lost.has(id)
    :neck(id) => raised.has(id) and made.necks.has(id)
    :slit(id) => raised.has(id) and made.slits.has(id)
    :cut_by_label(id) => cut_by_label.has(id)
    :covered_by_labels(id) => covered_by_labels.has(id)
    :part_under_label(id) => part_under_label.has(id)
    :covered_by_lines(id) => raised.has(id) and covered_by_lines.has(id)
    :piece_under_lines(id) => raised.has(id) and piece_under_lines.has(id)
    :crowded(_, _) | :short(_) | :undrawn(_) => false
  })
}

fn misses_its_spot(part: Part, labeled: Sheet) -> Bool {
  spot = part.spot else return false
  not labeled.labels.any(it => it.region == part.region and it.is_on(spot))
}

// Every warning that the regions could have, in the order that they're listed. Some kinds go by the
// regions' ids, and some by the tour.
fn candidates(plan: Plan) -> List<Warning> {
  claim every warning: Warning {
    result.has(warning) == match warning {
      :vanished(_) | :unlabeled(_) | :narrow(_) => true
      :part_under_label(_) | :covered_by_lines(_) | :piece_under_lines(_) => true
      :alike(a, b) => a < b
      :misplaced(id) | :unpainted(id) | :thin(id) | :neck(id) | :slit(id) => is_listed(id, plan)
      :cut_by_label(id) | :covered_by_labels(id) => is_listed(id, plan)
      :crowded(_, _) | :short(_) | :undrawn(_) => false
    }
  }

  (ids, tour) = (grid.region_ids(), plan.parts.map(part => part.region))
  joined([
    about_what_is_missing(ids),
    about_pairs(ids),
    ids.map(id => Warning.narrow(id)),
    tour.map(id => Warning.misplaced(id)),
    about_shapes(tour),
    ids.map(id => Warning.part_under_label(id)),
    ids.map(id => Warning.covered_by_lines(id)),
    ids.map(id => Warning.piece_under_lines(id)),
  ])
}

fn about_what_is_missing(ids: [RegionId]) -> List<Warning> {
  claim every warning: Warning {
    result.has(warning) == (warning is :vanished(id) | :unlabeled(id) and ids.has(id))
  }

  ids.flat_map(id => [Warning.vanished(id), :unlabeled(id)])
}

fn about_pairs(ids: [RegionId]) -> List<Warning> {
  claim every warning: Warning {
    result.has(warning) == (warning is :alike(a, b) and ids.has(a) and ids.has(b) and a < b)
  }

  ids.flat_map(a => ids.filter(b => a < b).map(b => Warning.alike(a, b)))
}

fn about_shapes(ids: [RegionId]) -> List<Warning> {
  claim every warning: Warning {
    result.has(warning)
      == (warning is :unpainted(id)
          | :thin(id)
          | :neck(id)
          | :slit(id)
          | :cut_by_label(id)
          | :covered_by_labels(id)
        and ids.has(id))
  }

  ids.flat_map(id => [
    Warning.unpainted(id),
    :thin(id),
    :neck(id),
    :slit(id),
    :cut_by_label(id),
    :covered_by_labels(id),
  ])
}

fn joined(lists: [[Warning]]) -> List<Warning> {
  claim every warning: Warning {
    result.has(warning) == any list in lists { list.has(warning) }
  }

  lists.flat_map(list => list)
}
