// Looks for the best place for a label that has no spot, or whose spot can't be used.
import ./grid { Block, Point, RegionId, bare, block_at, max_regions }
import ./layout { Layout, Placement, is_anchored, is_free, is_usable }
import ./plates { Needs, Way }
import ./sheet { Label, Sheet }
import ./tally { Tally }

// A label that has this many cells of spare texture all round is as well placed as any.
const ample_rim = 6

// A lead that the page places may be this many cells longer than the shortest that can be felt.
const most_extra_lead = 16

// A label costs the share that it takes of each region under it, in millionths. It may take no more
// than a third in all.
const whole_region = 1_000_000
const most_taken = whole_region / 3

// Outlines are what a finger follows, so the cells near one cost extra. So does a long lead.
const cost_of_outline_cell = 4000
const cost_of_lead_cell = 5000

// Does nothing if no place is found.
pub fn place(edit layout: Layout, region: RegionId, needs: Needs) {
  proved require needs.feature == layout.feature
  claim layout.follows(old layout)

  best = find(layout.sheet, region, needs, layout.anchors) else return
  if layout.try_add(best) { return }

  // The best place would wipe a region out, so look for one that can't.
  safe = find(layout.sheet, region, needs, layout.reserved_from(region)) else return
  layout.add(safe)
}

// Returns none if the region has nothing raised, or there's no room in it or near it.
fn find(on: Sheet, region: RegionId, needs: Needs, reserved: [Block]) -> Placement? {
  claim if result is some(found) {
    found.label.region == region and is_usable(found, on, reserved, needs.feature)
  }

  points = on.raised.points_of(region)
  if points.is_empty() { return none }
  search = Search { sheet: on, region, points, center: grid.center_of(points), needs, reserved }
  if search.inside() is some(placement) { return placement }
  search.beside()
}

type Search {
  sheet: read Sheet,
  region: RegionId,
  points: [Point],
  center: Point,
  needs: Needs,
  reserved: [Block],
}

fn Search.is_free(self, label: Label) -> Bool { is_free(label, @sheet, @reserved) }

spec fn Search.can_use(self, placement: Placement) -> Bool {
  placement.label.region == @region and is_usable(placement, @sheet, @reserved, @needs.feature)
}

// The roomiest place that has a readable rim of the region's own texture all round it.
fn Search.inside(self) -> Placement? {
  claim if result is some(found) { @can_use(found) }

  own = Tally(@sheet.raised, (x, y) => if @sheet.raised.at(x, y) == @region { 1 } else { 0 })
  var best: Label? = none, best_rank = (0, 0)
  for point in @points {
    invariant if best is some(found) {
      found.lead is none
        and found.region == @region
        and @is_free(found)
        and sheet.is_ringed(found, @sheet.raised, @needs.feature)
    }

    label = Label {
      region: @region,
      plate: block_at(point.x, point.y, @needs.width, @needs.height),
    }

    rim = rim_round(label.plate, own, @needs.feature + ample_rim)
    if rim < @needs.feature { continue }
    rank = (-rim, label.plate.center().steps_to(@center))
    if rank < best_rank and @is_free(label) {
      spec (left, top, right, bottom) = (
        label.plate.left - rim,
        label.plate.top - rim,
        label.plate.right + rim,
        label.plate.bottom + rim,
      )
      proof tally.full_block(own, left, top, right, bottom)
      (best, best_rank) = (label, rank)
    }
  }

  label = try best
  Placement { label, anchor: label.plate.grown(@needs.feature) }
}

// How far a plate can grow and still be all on the cells that `own` counts, up to `most`.
fn rim_round(plate: Block, own: Tally, most: Int) -> Int {
  claim result == 0 or own.within(plate.grown(result)) == plate.grown(result).area()

  var rim = 0
  while rim < most and own.within(plate.grown(rim + 1)) == plate.grown(rim + 1).area() { rim += 1 }
  rim
}

// The place at the end of a straight lead that costs the picture least.
fn Search.beside(self) -> Placement? {
  claim if result is some(found) { @can_use(found) }

  (shares, outlines) = (@share_tally(), @outline_tally())
  var best: Placement? = none, least_cost = Int.max_value()
  for edge in @points {
    invariant if best is some(found) { @can_use(found) }

    for way in Way.all {
      if @sheet.raised.at(edge.x - way.dx, edge.y - way.dy) != bare { continue }
      anchor =
        plates.fingertip_from(edge, way, @region, @sheet.raised, @needs.feature) else continue
      for extra in 0..=most_extra_lead {
        label = @needs.led_label(@region, edge, way, @needs.least_lead() + extra)
        taken = under(label, shares)
        cost = taken + under(label, outlines) + extra * cost_of_lead_cell + edge.steps_to(@center)
        if cost < least_cost and taken <= most_taken and @is_free(label) {
          prove is_anchored(label, anchor, @sheet.raised, @needs.feature)
          best = Placement { label, anchor }
          least_cost = cost
        }
      }
    }
  }

  best
}

fn Search.share_tally(self) -> Tally {
  shares = List.filled_by(max_regions + 1, cell => {
    if cell == bare { 0 } else { whole_region / max(@sheet.raised.count(cell), 1) }
  })

  Tally(@sheet.raised, (x, y) => shares[@sheet.raised.at(x, y)])
}

fn Search.outline_tally(self) -> Tally {
  raised = Tally(@sheet.raised, (x, y) => if @sheet.raised.at(x, y) == bare { 0 } else { 1 })
  Tally(@sheet.raised, (x, y) => {
    around = grid.square(x, y, 1).grown(@needs.feature)
    is_near_outline = @sheet.raised.at(x, y) != bare and raised.within(around) < around.area()
    if is_near_outline { cost_of_outline_cell } else { 0 }
  })
}

fn under(label: Label, costs: Tally) -> Int {
  costs.within(label.plate) + (label.lead.map(lead => costs.within(lead.lane)) else 0)
}
