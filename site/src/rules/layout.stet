// Adds labels to a sheet, wherever they've been proposed, and proves that none of them wipes a
// region out or parts an earlier label from its region.
import ./grid { Block, Grid, RegionId, bare }
import ./sheet { Label, Sheet }
import ./thin { Feature }

// The `anchor` is the texture that shows whose label this is, which later labels have to leave
// alone.
pub data Placement { label: Label, anchor: Block }

// The label finds its region in its anchor, where the texture is wide enough to survive trimming.
pub spec fn is_anchored(label: Label, anchor: Block, cells: Grid, feature: Feature) -> Bool {
  lead = label.lead
    else return sheet.is_ringed(label, cells, feature)
      and anchor.left == label.plate.left - feature
      and anchor.top == label.plate.top - feature
      and anchor.right == label.plate.right + feature
      and anchor.bottom == label.plate.bottom + feature

  (dx, dy) = (sheet.sign(lead.to.x - lead.from.x), sheet.sign(lead.to.y - lead.from.y))
  cells.covers(lead.from.x, lead.from.y)
    and cells.covers(lead.to.x, lead.to.y)
    and sheet.finds_its_region(label, cells)
    and anchor.has(lead.to.x + dx, lead.to.y + dy)
    and anchor.right == anchor.left + feature
    and anchor.bottom == anchor.top + feature
    and every y in anchor.top..anchor.bottom {
      every x in anchor.left..anchor.right {
        cells.at(x, y) == label.region and not sheet.occupies(label, x, y)
      }
    }
}

proof fn survives_trimming(
  label: Label,
  anchor: Block,
  before: Grid,
  after: Grid,
  feature: Feature,
) {
  require is_anchored(label, anchor, before, feature)
    and thin.keeps_fingertips(before, after, feature)
  claim sheet.finds_its_region(label, after)

  plate = label.plate
  if label.lead is none {
    prove every y in plate.top - 1..plate.bottom + 1 {
      every x in plate.left - 1..plate.right + 1 {
        plate.has(x, y) or thin.is_readable(before, x, y, feature)
      }
    } by {
      left = if x < plate.left { anchor.left } else { x }
      top = if y < plate.top { anchor.top } else { y }
      prove plate.has(x, y) or thin.fingertip_fits(before, left, top, feature)
    }
  } else {
    prove thin.fingertip_fits(before, anchor.left, anchor.top, feature)
  }
}

// There's room for the label, and it covers none of the `reserved` blocks.
pub fn is_free(label: Label, on: Sheet, reserved: [Block]) -> Bool {
  on.has_room_for(label) and not reserved.any(block => label.overlaps(block))
}

pub spec fn is_usable(
  placement: Placement,
  on: Sheet,
  reserved: [Block],
  feature: Feature,
) -> Bool {
  is_free(placement.label, on, reserved)
    and is_anchored(placement.label, placement.anchor, on.raised, feature)
}

// A fingertip's worth of a region. While a region has one, trimming can't remove it.
data Foothold { region: RegionId, block: Block }

// One for each region that a fingertip fits on.
fn footholds_in(remaining: Grid, feature: Feature) -> List<Foothold> {
  claim every it in result {
    it.block.right == it.block.left + feature
      and it.block.bottom == it.block.top + feature
      and remaining.is_filled(it.block, it.region)
  }

  claim every y in 0..remaining.height {
    every x in 0..remaining.width { has_foothold(result, remaining, x, y, feature) }
  }

  var found = List<Foothold>()
  for y in 0..remaining.height {
    for x in 0..remaining.width {
      region = RegionId.of(remaining.at(x, y)) else continue
      block = grid.square(x, y, feature)
      if not found.any(it => it.region == region) and remaining.is_filled(block, region) {
        found.push(Foothold { region, block })
      }
    }
  }

  found
}

spec fn has_foothold(
  footholds: [Foothold],
  remaining: Grid,
  x: Int,
  y: Int,
  feature: Feature,
) -> Bool {
  remaining.at(x, y) == bare
    or not thin.fingertip_fits(remaining, x, y, feature)
    or any it in footholds { it.region == remaining.at(x, y) }
}

// A sheet that's being labeled, with the texture that has to stay on it.
pub type Layout {
  pub readonly sheet: Sheet,
  pub readonly feature: Feature,
  pub readonly anchors: List<Block>,
  footholds: List<Foothold>,
}
  claim @anchors.size == @sheet.labels.size
  claim every i in 0..@anchors.size {
    is_anchored(@sheet.labels[i], @anchors[i], @sheet.raised, @feature)
  }
  claim every it in @footholds {
    it.block.right == it.block.left + @feature
      and it.block.bottom == it.block.top + @feature
      and (@sheet.is_labeled(it.region) or @sheet.raised.is_filled(it.block, it.region))
  }

pub fn Layout.new(remaining: Grid, detail_cells: Grid, feature: Feature) -> Layout {
  footholds = footholds_in(remaining, feature)
  Layout { sheet: Sheet(remaining, detail_cells), feature, anchors: [], footholds }
}

// Only texture has gone since then, and no region has lost its foothold.
pub spec fn Layout.follows(self, earlier: Layout) -> Bool {
  grid.is_part_of(@sheet.raised, earlier.sheet.raised)
    and @sheet.detail_cells == earlier.sheet.detail_cells
    and @feature == earlier.feature
    and every it in earlier.footholds {
      any kept in @footholds { kept.region == it.region }
    }
}

// Adds a label, unless that would wipe a region out.
pub fn Layout.try_add(edit self, placement: Placement) -> Bool {
  proved require is_usable(placement, @sheet, @anchors, @feature)
  claim @follows(old self)
  claim result or identical(self, old self)

  var trial = copy @sheet
  trial.add(placement.label)
  moved = footholds_in(trial.raised, @feature)
  if not @footholds.all(it => moved.any(other => other.region == it.region)) { return false }
  (@sheet, @footholds) = (trial, moved)
  @anchors.push(placement.anchor)
  true
}

// What a label for this region has to keep clear of, to be sure of wiping no region out.
pub fn Layout.reserved_from(self, region: RegionId) -> List<Block> {
  waiting = @footholds.filter(it => it.region != region and not @sheet.is_labeled(it.region))
  var reserved = waiting.map(it => it.block)
  reserved.extend(@anchors)
  reserved
}

// The label covers no foothold of another region that's still waiting for its own.
pub spec fn Layout.is_spared_by(self, label: Label) -> Bool {
  every it in @footholds {
    it.region == label.region or @sheet.is_labeled(it.region) or not label.overlaps(it.block)
  }
}

// Adds a label that's known to wipe no region out.
pub fn Layout.add(edit self, placement: Placement) {
  proved require is_usable(placement, @sheet, @anchors, @feature) and @is_spared_by(placement.label)
  claim @follows(old self)

  @sheet.add(placement.label)
  @anchors.push(placement.anchor)
}

// The sheet, without the slivers that the labels have left beside them.
pub fn Layout.trimmed(self) -> Sheet {
  claim grid.is_part_of(result.raised, @sheet.raised) and result.detail_cells == @sheet.detail_cells
  claim result.labels == @sheet.labels and thin.has_nothing_thin(result.raised, @feature)
  claim every label in result.labels { sheet.finds_its_region(label, result.raised) }
  claim every it in @footholds { result.raised.has(it.region) }

  var labeled = copy @sheet
  labeled.trim(@feature)
  prove every i in 0..@anchors.size {
    sheet.finds_its_region(labeled.labels[i], labeled.raised)
  } by {
    survives_trimming(labeled.labels[i], @anchors[i], @sheet.raised, labeled.raised, @feature)
  }

  // A region is still raised at its label if it has one.
  prove every label in labeled.labels { labeled.raised.has(label.region) }

  // Otherwise it's raised at its foothold.
  prove every it in @footholds { labeled.raised.has(it.region) } by {
    (left, top) = (it.block.left, it.block.top)
    prove labeled.is_labeled(it.region) or thin.fingertip_fits(@sheet.raised, left, top, @feature)
  }

  labeled
}
