// Compares chosen labels with a slow model, which is written from the rules in README.md.
import random
import ./clearings
import ./grid { Block, Grid, Point, RegionId, bare, block_at }
import ./lettering { Lettering }
import ./master
import ./plan { Part, Plan }
import ./readers { Readers }
import ./sheet { Label, Lead }
import ./sketches { Patch, Scribble, patchwork, scribbled }
import ./thin

// Generated patches lean toward the ends of their ranges, where few spots can be used.
fn random_plan(edit rng: random.Rng) -> Plan {
  var patches = List.filled_by(1 + rng.below(8), _ => {
    longest = if rng.chance(0.5) { 12 } else { 40 }
    (width, height) = (1 + rng.below(longest), 1 + rng.below(longest))
    Patch { left: rng.below(40), top: rng.below(40), width, height, cell: rng.below(4) }
  })

  if rng.chance(0.5) {
    patches.insert(0, Patch { left: 4, top: 4, width: 40, height: 40, cell: 1 })
  }

  (feature, gap) = (2 + rng.below(3), 1 + rng.below(3))
  readers = Readers { feature, gap, lettering: Lettering.all[rng.below(3)] }
  dots = List.filled_by(rng.below(3), _ => {
    Scribble { detail: 1, start: (rng.below(48), rng.below(48)), turns: [] }
  })

  parts = [2, 3, 1].map(region => Part { region })
  Plan { paint: patchwork(patches), parts, details: scribbled(dots, feature), readers }
}

fn random_spot(edit rng: random.Rng) -> Point {
  Point { x: 4 + rng.below(40), y: 4 + rng.below(40) }
}

fn plate_for(spot: Point, readers: Readers) -> Block {
  margin = max(readers.gap, 2)
  width = readers.lettering.width(1).ceil_div(15) + 2 * margin
  height = readers.lettering.height().ceil_div(15) + 2 * margin
  block_at(spot.x + 1 - width.ceil_div(2), spot.y + 1 - height.ceil_div(2), width, height)
}

// Every lead that's long enough and ends at an edge of the region, from the best to the worst.
fn leads_from(plate: Block, spot: Point, region: RegionId, raised: Grid, gap: Int) -> List<Lead> {
  margin = max(gap, 2)
  var leads = List<Lead>()
  for length in 2 * margin..48 {
    for (from, dx, dy) in [
      (Point { ..spot, x: plate.left - 1 }, -1, 0),
      (Point { ..spot, x: plate.right }, 1, 0),
      (Point { ..spot, y: plate.top - 1 }, 0, -1),
      (Point { ..spot, y: plate.bottom }, 0, 1),
    ] {
      to = Point { x: from.x + dx * (length - 1), y: from.y + dy * (length - 1) }
      if raised.at(to.x, to.y) != bare or raised.at(to.x + dx, to.y + dy) != region { continue }
      sides = [from, to].flat_map(end => {
        [-margin, margin].map(side => Point { x: end.x + side * dy, y: end.y + side * dx })
      })

      leads.push(Lead { from, to, lane: grid.extent_of(sides) })
    }
  }

  leads
}

// The label on a picture's only spot, if that can be used.
fn model_label(plan: Plan, region: RegionId, spot: Point) -> Label? {
  shapes = master.readable_shapes(plan.paint, plan.readers)
  raised = clearings.leave(shapes, plan.details, plan.readers)
  drawn = plan.details.flat_map(it => it.cells(plan.paint, plan.readers.feature))
  plate = plate_for(spot, plan.readers)
  if not plate.points().all(it => raised.covers(it.x, it.y)) { return none }

  ring = plate.grown(plan.readers.feature).points().filter(it => not plate.has(it.x, it.y))
  choices: List<Label> = if ring.all(it => raised.at(it.x, it.y) == region) {
    [Label { region, plate }]
  } else {
    leads_from(plate, spot, region, raised, plan.readers.gap)
      .map(lead => Label { region, plate, lead })
  }

  choices.first_where(label => {
    under = plate.points() + (label.lead.map(it => it.lane.points()) else [])
    var left = copy raised
    for cell in under { left.set(cell, bare) }
    left = thin.trim(left, plan.readers.feature)
    not under.any(it => drawn.has(it)) and [1, 2, 3].all(id => left.has(id) == raised.has(id))
  })
}

test "one spot gives the model's label, or else a warning and the sheet that no spot gives" {
  set_time_limit(120s)
  var rng = random.new(1), inside = 0, led = 0, refused = 0
  for _ in 0..1500 {
    var plan = random_plan(edit rng)
    without = master.make(plan)
    (at, spot) = (rng.below(3), random_spot(edit rng))
    region = plan.parts[at].region
    plan.parts[at].spot = spot
    made = master.make(plan)
    if model_label(plan, region, spot) is some(label) {
      expect made.sheet.labels.has(label) and not made.warnings.has(:misplaced(region))
      if label.lead is none { inside += 1 } else { led += 1 }
    } else {
      expect made.sheet == without.sheet
      expect made.warnings.has(:misplaced(region)) == made.sheet.raised.has(region)
      refused += 1
    }
  }

  expect inside >= 10 and led >= 50 and refused >= 50
}

test "with several spots, each label is on its own or has a warning, and no region is lost" (
  seed: Int,
) {
  var rng = random.new(seed)
  var plan = random_plan(edit rng)
  without = master.make(plan)
  for at in 0..3 { plan.parts[at].spot = random_spot(edit rng) }
  made = master.make(plan)
  numbered = made.sheet.key().map(it => it.region)
  expect numbered == [2, 3, 1].filter(id => numbered.has(id))
  for part in plan.parts {
    is_raised = without.sheet.raised.has(part.region)
    plate = made.sheet.labels.first_where(it => it.region == part.region)?.plate
    is_there = plate == part.spot.map(spot => plate_for(spot, plan.readers))
    expect made.sheet.raised.has(part.region) == is_raised
    expect made.warnings.has(:misplaced(part.region)) == (is_raised and not is_there)
  }
}
