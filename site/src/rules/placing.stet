// Puts a region's label on the spot that the educator chose, or else looks for the best place. The
// sheet decides whether it may go there.
import ./grid { Block, Grid, Point, RegionId, bare, block_at, cell_length, max_regions }
import ./plan { Part }
import ./readers { Readers }
import ./sheet { Label, Lead, Sheet }
import ./tally { Tally }
import ./thin { Feature }

// Braille needs 3 mm of smooth paper round it, however narrow the readers' gap is.
const least_margin = 2

// A label that has this many cells of spare texture all round is as well placed as any.
const ample_rim = 6

// A lead that the page places may be this many cells longer than the shortest that can be felt.
const most_extra_lead = 16

// A label costs the share that it takes of each region under it, in millionths. It may take no more
// than a third in all.
const whole_region = 1_000_000
const most_taken = whole_region / 3

// Outlines are what a finger follows, so the cells near one cost extra. So does a long lead.
const cost_of_outline_cell = 4000
const cost_of_lead_cell = 5000

// The way that a lead runs, from its plate to its region. In a tie, the earlier one wins.
table Way | dx: Int | dy: Int {
  left    | -1      | 0
  right   | 1       | 0
  up      | 0       | -1
  down    | 0       | 1
}

// What one label needs, in cells.
data Needs { width: Int, height: Int, margin: Int, feature: Feature }
  where width > 0 and height > 0 and margin > 0

fn Needs.new(number: Int, readers: Readers) -> Needs {
  margin = max(readers.gap, least_margin)
  Needs {
    width: readers.lettering.width(number).ceil_div(cell_length) + 2 * margin,
    height: readers.lettering.height().ceil_div(cell_length) + 2 * margin,
    margin,
    feature: readers.feature,
  }
}

fn Needs.least_lead(self) -> Int { 2 * @margin }

fn Needs.plate_on(self, spot: Point) -> Block { block_from(spot, 0, 0, @width, @height) }

// Where the plate of a label with this number would be, if it were put on the spot.
pub fn plate_on(spot: Point, number: Int, readers: Readers) -> Block {
  Needs(number, readers).plate_on(spot)
}

// The `anchor` is the texture that shows whose label this is, which later labels have to leave
// alone.
data Placement { label: Label, anchor: Block }

// The label finds its region in its anchor, where the texture is wide enough to survive trimming.
spec fn is_anchored(label: Label, anchor: Block, cells: Grid, feature: Feature) -> Bool {
  lead = label.lead
    else return sheet.is_ringed(label, cells, feature)
      and anchor.left == label.plate.left - feature
      and anchor.top == label.plate.top - feature
      and anchor.right == label.plate.right + feature
      and anchor.bottom == label.plate.bottom + feature

  (dx, dy) = (sheet.sign(lead.to.x - lead.from.x), sheet.sign(lead.to.y - lead.from.y))
  cells.covers(lead.from.x, lead.from.y)
    and cells.covers(lead.to.x, lead.to.y)
    and sheet.finds_its_region(label, cells)
    and anchor.has(lead.to.x + dx, lead.to.y + dy)
    and anchor.right == anchor.left + feature
    and anchor.bottom == anchor.top + feature
    and every y in anchor.top..anchor.bottom {
      every x in anchor.left..anchor.right {
        cells.at(x, y) == label.region and not sheet.occupies(label, x, y)
      }
    }
}

proof fn survives_trimming(
  label: Label,
  anchor: Block,
  before: Grid,
  after: Grid,
  feature: Feature,
) {
  require is_anchored(label, anchor, before, feature)
    and thin.keeps_fingertips(before, after, feature)
  claim sheet.finds_its_region(label, after)

  plate = label.plate
  if label.lead is none {
    prove every y in plate.top - 1..plate.bottom + 1 {
      every x in plate.left - 1..plate.right + 1 {
        plate.has(x, y) or thin.is_readable(before, x, y, feature)
      }
    } by {
      left = if x < plate.left { anchor.left } else { x }
      top = if y < plate.top { anchor.top } else { y }
      prove plate.has(x, y) or thin.fingertip_fits(before, left, top, feature)
    }
  } else {
    prove thin.fingertip_fits(before, anchor.left, anchor.top, feature)
  }
}

// A fingertip's worth of a region. While a region has one, trimming can't remove it.
data Foothold { region: RegionId, block: Block }

// One for each region that a fingertip fits on.
fn footholds_in(remaining: Grid, feature: Feature) -> List<Foothold> {
  claim every it in result {
    it.block.right == it.block.left + feature
      and it.block.bottom == it.block.top + feature
      and remaining.is_filled(it.block, it.region)
  }

  claim every y in 0..remaining.height {
    every x in 0..remaining.width { has_foothold(result, remaining, x, y, feature) }
  }

  var found = List<Foothold>()
  for y in 0..remaining.height {
    for x in 0..remaining.width {
      region = RegionId.of(remaining.at(x, y)) else continue
      block = grid.square(x, y, feature)
      if not found.any(it => it.region == region) and remaining.is_filled(block, region) {
        found.push(Foothold { region, block })
      }
    }
  }

  found
}

spec fn has_foothold(
  footholds: [Foothold],
  remaining: Grid,
  x: Int,
  y: Int,
  feature: Feature,
) -> Bool {
  remaining.at(x, y) == bare
    or not thin.fingertip_fits(remaining, x, y, feature)
    or any it in footholds { it.region == remaining.at(x, y) }
}

// Labels the regions clear of the `detail_cells`, and passes over any for which no place is
// found. The labels are numbered in the order of the parts.
pub fn label_all(remaining: Grid, detail_cells: Grid, parts: [Part], readers: Readers) -> Sheet {
  claim grid.is_part_of(result.raised, remaining) and result.detail_cells == detail_cells
  claim thin.has_nothing_thin(result.raised, readers.feature)
  claim every label in result.labels { sheet.finds_its_region(label, result.raised) }
  claim result.is_in_order_of(parts.map(it => it.region))
  claim if thin.has_nothing_thin(remaining, readers.feature) {
    every region: RegionId { result.raised.has(region) == remaining.has(region) }
  }

  // A chosen plate is sized as if every region before it will get a label. If that turns out to be
  // the wrong size, the labels are placed again, without the earlier regions that got none.
  var wanted = parts.filter(it => remaining.has(it.region))
  loop {
    var layout = Layout(remaining, detail_cells, readers.feature)
    layout.place_all(wanted, readers)
    at = first_missized(wanted, layout.sheet, readers) else {
      var labeled = layout.trimmed()
      labeled.renumber(parts.map(it => it.region))
      return labeled
    }

    wanted = wanted[..at].filter(it => layout.sheet.is_labeled(it.region)) + wanted[at..]
  }
}

// The first part with a spot whose number needs another size of plate than its position does.
fn first_missized(parts: [Part], labeled: Sheet, readers: Readers) -> Size? {
  tour = parts.map(it => it.region)
  for at, part in parts {
    number = labeled.number_for(part.region, tour)
    if part.spot is not none and Needs(number, readers) != Needs(at + 1, readers) { return at }
  }

  none
}

// A sheet that's being labeled, with the texture that has to stay on it.
type Layout { sheet: Sheet, feature: Feature, anchors: List<Block>, footholds: List<Foothold> }
  claim @anchors.size == @sheet.labels.size
  claim every i in 0..@anchors.size {
    is_anchored(@sheet.labels[i], @anchors[i], @sheet.raised, @feature)
  }
  claim every it in @footholds {
    it.block.right == it.block.left + @feature
      and it.block.bottom == it.block.top + @feature
      and (@sheet.is_labeled(it.region) or @sheet.raised.is_filled(it.block, it.region))
  }

fn Layout.new(remaining: Grid, detail_cells: Grid, feature: Feature) -> Layout {
  footholds = footholds_in(remaining, feature)
  Layout { sheet: Sheet(remaining, detail_cells), feature, anchors: [], footholds }
}

// Only texture has gone since then, and no region has lost its foothold.
spec fn Layout.follows(self, earlier: Layout) -> Bool {
  grid.is_part_of(@sheet.raised, earlier.sheet.raised)
    and @sheet.detail_cells == earlier.sheet.detail_cells
    and @feature == earlier.feature
    and every it in earlier.footholds {
      any kept in @footholds { kept.region == it.region }
    }
}

fn Layout.is_free(self, label: Label) -> Bool { is_free_on(@sheet, label, @anchors) }

fn is_free_on(on: Sheet, label: Label, anchors: [Block]) -> Bool {
  on.has_room_for(label) and not anchors.any(anchor => label.overlaps(anchor))
}

spec fn Layout.can_use(self, placement: Placement) -> Bool {
  @is_free(placement.label)
    and is_anchored(placement.label, placement.anchor, @sheet.raised, @feature)
}

// Adds a label, unless that would wipe a region out.
fn Layout.try_add(edit self, placement: Placement) -> Bool {
  proved require @can_use(placement)
  claim @follows(old self)

  var trial = copy @sheet
  trial.add(placement.label)
  moved = footholds_in(trial.raised, @feature)
  if not @footholds.all(it => moved.any(other => other.region == it.region)) { return false }
  (@sheet, @footholds) = (trial, moved)
  @anchors.push(placement.anchor)
  true
}

// The chosen spots go first, so that the other labels make way for them.
fn Layout.place_all(edit self, parts: [Part], readers: Readers) {
  proved require readers.feature == @feature
  claim @follows(old self)

  for at, part in parts {
    if part.spot is some(spot) { @place_at(spot, part.region, Needs(at + 1, readers)) }
  }

  tour = parts.map(it => it.region)
  for region in tour {
    if @sheet.is_labeled(region) { continue }
    @place_anywhere(region, Needs(@sheet.number_for(region, tour), readers))
  }
}

// Does nothing if the spot can't be used.
fn Layout.place_at(edit self, spot: Point, region: RegionId, needs: Needs) {
  proved require needs.feature == @feature
  claim @follows(old self)

  label = Label { region, plate: needs.plate_on(spot) }
  if not @is_free(label) { return }
  if is_surrounded(label, @sheet.raised, @feature) {
    _ = @try_add(Placement { label, anchor: label.plate.grown(@feature) })
    return
  }

  options = Way.all.filter_map(way => @lead_from(spot, way, region, needs))
  for option in options.sorted_by(it => it.label.lead.map(lead => lead.length()) else 0) {
    if @try_add(option) { return }
  }
}

// The label's region is all round its plate, for `rim` cells. Anything may be under the plate.
fn is_surrounded(label: Label, raised: Grid, rim: Feature) -> Bool {
  proved require label.plate.left < label.plate.right and label.plate.top < label.plate.bottom
  claim result == sheet.is_ringed(label, raised, rim)

  around = label.plate.grown(rim)
  for y in around.top..around.bottom {
    for x in around.left..around.right {
      if not label.plate.has(x, y) and raised.at(x, y) != label.region { return false }
    }
  }

  true
}

// The label on this spot that has the shortest lead in one direction. If something is in that
// lead's way, it's in the way of any longer one too.
fn Layout.lead_from(self, spot: Point, way: Way, region: RegionId, needs: Needs) -> Placement? {
  proved require needs.feature == @feature
  claim if result is some(found) { @can_use(found) }

  // The lead begins beside this cell of the plate.
  (plate, dx, dy) = (needs.plate_on(spot), way.dx, way.dy)
  x = if dx == 0 { spot.x } else if dx < 0 { plate.left } else { plate.right - 1 }
  y = if dy == 0 { spot.y } else if dy < 0 { plate.top } else { plate.bottom - 1 }
  for length in needs.least_lead()..grid.max_side {
    if @sheet.raised.at(x + dx * length, y + dy * length) != bare { continue }
    edge = Point { x: x + dx * (length + 1), y: y + dy * (length + 1) }
    anchor = @fingertip_near(edge, way, region) else continue
    label = needs.led_label(region, edge, way, length)
    return if @is_free(label) { Placement { label, anchor } } else { none }
  }

  none
}

// A chosen lead can arrive at a corner, so its region's fingertip may have to be off to one side.
fn Layout.fingertip_near(self, edge: Point, way: Way, region: RegionId) -> Block? {
  if @sheet.raised.at(edge.x, edge.y) != region { return none }
  for shift in List.filled_by(@feature, i => i - @feature / 2).sorted_by(it => it.abs()) {
    start = if way.dx == 0 {
      Point { ..edge, x: edge.x + shift }
    } else {
      Point { ..edge, y: edge.y + shift }
    }

    if fingertip_from(start, way, region, @sheet.raised, @feature) is some(block) { return block }
  }

  none
}

// A fingertip's worth of the region, where a lead that ran this way to `start` would bring a
// reader.
fn fingertip_from(
  start: Point,
  way: Way,
  region: RegionId,
  raised: Grid,
  feature: Feature,
) -> Block? {
  block = block_from(start, way.dx, way.dy, feature, feature)
  if raised.is_filled(block, region) { block } else { none }
}

fn Layout.place_anywhere(edit self, region: RegionId, needs: Needs) {
  proved require needs.feature == @feature
  claim @follows(old self)

  best = find(@sheet, region, needs, @anchors) else return
  if @try_add(best) { return }

  // The best place would wipe a region out, so look for one that's clear of every foothold.
  waiting = @footholds.filter(it => it.region != region and not @sheet.is_labeled(it.region))
  var reserved = waiting.map(it => it.block)
  reserved.extend(@anchors)
  placement = find(@sheet, region, needs, reserved) else return
  @sheet.add(placement.label)
  @anchors.push(placement.anchor)
}

// The sheet, without the slivers that the labels have left beside them.
fn Layout.trimmed(self) -> Sheet {
  claim grid.is_part_of(result.raised, @sheet.raised) and result.detail_cells == @sheet.detail_cells
  claim result.labels == @sheet.labels and thin.has_nothing_thin(result.raised, @feature)
  claim every label in result.labels { sheet.finds_its_region(label, result.raised) }
  claim every it in @footholds { result.raised.has(it.region) }

  var labeled = copy @sheet
  labeled.trim(@feature)
  prove every i in 0..@anchors.size {
    sheet.finds_its_region(labeled.labels[i], labeled.raised)
  } by {
    survives_trimming(labeled.labels[i], @anchors[i], @sheet.raised, labeled.raised, @feature)
  }

  // A region is still raised at its label if it has one.
  prove every label in labeled.labels { labeled.raised.has(label.region) }

  // Otherwise it's raised at its foothold.
  prove every it in @footholds { labeled.raised.has(it.region) } by {
    (left, top) = (it.block.left, it.block.top)
    prove labeled.is_labeled(it.region) or thin.fingertip_fits(@sheet.raised, left, top, @feature)
  }

  labeled
}

// Returns none if the region has nothing raised, or there's no room in it or near it.
fn find(on: Sheet, region: RegionId, needs: Needs, anchors: [Block]) -> Placement? {
  claim if result is some(found) {
    found.label.region == region
      and on.has_room_for(found.label)
      and not anchors.any(anchor => found.label.overlaps(anchor))
      and is_anchored(found.label, found.anchor, on.raised, needs.feature)
  }

  points = on.raised.points_of(region)
  if points.is_empty() { return none }
  search = Search { sheet: on, region, points, center: grid.center_of(points), needs, anchors }
  if search.inside() is some(placement) { return placement }
  search.beside()
}

type Search {
  sheet: read Sheet,
  region: RegionId,
  points: [Point],
  center: Point,
  needs: Needs,
  anchors: [Block],
}

fn Search.is_free(self, label: Label) -> Bool { is_free_on(@sheet, label, @anchors) }

spec fn Search.can_use(self, placement: Placement) -> Bool {
  placement.label.region == @region
    and @is_free(placement.label)
    and is_anchored(placement.label, placement.anchor, @sheet.raised, @needs.feature)
}

// The roomiest place that has a readable rim of the region's own texture all round it.
fn Search.inside(self) -> Placement? {
  claim if result is some(found) { @can_use(found) }

  own = Tally(@sheet.raised, (x, y) => if @sheet.raised.at(x, y) == @region { 1 } else { 0 })
  var best: Label? = none, best_rank = (0, 0)
  for point in @points {
    invariant if best is some(found) {
      found.lead is none
        and found.region == @region
        and @is_free(found)
        and sheet.is_ringed(found, @sheet.raised, @needs.feature)
    }

    label = Label {
      region: @region,
      plate: block_at(point.x, point.y, @needs.width, @needs.height),
    }

    rim = rim_round(label.plate, own, @needs.feature + ample_rim)
    if rim < @needs.feature { continue }
    rank = (-rim, label.plate.center().steps_to(@center))
    if rank < best_rank and @is_free(label) {
      spec (left, top, right, bottom) = (
        label.plate.left - rim,
        label.plate.top - rim,
        label.plate.right + rim,
        label.plate.bottom + rim,
      )
      proof tally.full_block(own, left, top, right, bottom)
      (best, best_rank) = (label, rank)
    }
  }

  label = try best
  Placement { label, anchor: label.plate.grown(@needs.feature) }
}

// How far a plate can grow and still be all on the cells that `own` counts, up to `most`.
fn rim_round(plate: Block, own: Tally, most: Int) -> Int {
  claim result == 0 or own.within(plate.grown(result)) == plate.grown(result).area()

  var rim = 0
  while rim < most and own.within(plate.grown(rim + 1)) == plate.grown(rim + 1).area() { rim += 1 }
  rim
}

// The place at the end of a straight lead that costs the picture least.
fn Search.beside(self) -> Placement? {
  claim if result is some(found) { @can_use(found) }

  (shares, outlines) = (@share_tally(), @outline_tally())
  var best: Placement? = none, least_cost = Int.max_value()
  for edge in @points {
    invariant if best is some(found) { @can_use(found) }

    for way in Way.all {
      if @sheet.raised.at(edge.x - way.dx, edge.y - way.dy) != bare { continue }
      anchor = fingertip_from(edge, way, @region, @sheet.raised, @needs.feature) else continue
      for extra in 0..=most_extra_lead {
        label = @needs.led_label(@region, edge, way, @needs.least_lead() + extra)
        taken = under(label, shares)
        cost = taken + under(label, outlines) + extra * cost_of_lead_cell + edge.steps_to(@center)
        if cost < least_cost and taken <= most_taken and @is_free(label) {
          prove is_anchored(label, anchor, @sheet.raised, @needs.feature)
          best = Placement { label, anchor }
          least_cost = cost
        }
      }
    }
  }

  best
}

fn Search.share_tally(self) -> Tally {
  shares = List.filled_by(max_regions + 1, cell => {
    if cell == bare { 0 } else { whole_region / max(@sheet.raised.count(cell), 1) }
  })

  Tally(@sheet.raised, (x, y) => shares[@sheet.raised.at(x, y)])
}

fn Search.outline_tally(self) -> Tally {
  raised = Tally(@sheet.raised, (x, y) => if @sheet.raised.at(x, y) == bare { 0 } else { 1 })
  Tally(@sheet.raised, (x, y) => {
    around = grid.square(x, y, 1).grown(@needs.feature)
    is_near_outline = @sheet.raised.at(x, y) != bare and raised.within(around) < around.area()
    if is_near_outline { cost_of_outline_cell } else { 0 }
  })
}

fn under(label: Label, costs: Tally) -> Int {
  costs.within(label.plate) + (label.lead.map(lead => costs.within(lead.lane)) else 0)
}

// A label whose lead runs this way for `length` cells, up to the region's cell at `edge`.
fn Needs.led_label(self, region: RegionId, edge: Point, way: Way, length: Int) -> Label {
  // The label is built backward from the edge.
  (dx, dy) = (-way.dx, -way.dy)
  to = Point { x: edge.x + dx, y: edge.y + dy }
  from = Point { x: edge.x + dx * length, y: edge.y + dy * length }
  breadth = 2 * @margin + 1
  lane = if dx == 0 {
    block_from(to, dx, dy, breadth, length)
  } else {
    block_from(to, dx, dy, length, breadth)
  }

  plate = block_from(Point { x: from.x + dx, y: from.y + dy }, dx, dy, @width, @height)
  Label { region, plate, lead: Lead { from, to, lane } }
}

// A block that has `start` in the middle of one side, and goes from there in the given direction.
// With no direction it's centered on `start`. Any extra cell is on the right or below.
fn block_from(start: Point, dx: Int, dy: Int, width: Int, height: Int) -> Block {
  block_at(
    start.x - (width - 1) * (1 - dx) / 2,
    start.y - (height - 1) * (1 - dy) / 2,
    width,
    height,
  )
}
