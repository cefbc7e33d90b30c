// The raised cells of a picture and its labels, which are kept out of each other's way.
import ./grid { Block, Grid, Point, RegionId, bare }
import ./thin { Feature }

// A raised line from a label to the edge of its region. It runs from the middle of one cell to the
// middle of another, along a smooth `lane`.
pub data Lead { from: Point, to: Point, lane: Block }

pub fn Lead.length(self) -> Int { @from.steps_to(@to) + 1 }

// A label's number is written in the middle of its `plate`, which is a patch of smooth paper. It
// has a lead if it isn't inside its own region.
pub data Label { region: RegionId, plate: Block, lead: Lead? = none }

pub spec fn occupies(label: Label, x: Int, y: Int) -> Bool {
  label.plate.has(x, y) or (label.lead is some(lead) and lead.lane.has(x, y))
}

// A finger can get from the label to its region. Either that's all round the plate, or a straight
// lead runs along its lane, from the edge of the plate to the edge of the region.
pub spec fn finds_its_region(label: Label, raised: Grid) -> Bool {
  lead = label.lead else return is_ringed(label, raised, 1)
  (dx, dy) = (sign(lead.to.x - lead.from.x), sign(lead.to.y - lead.from.y))
  (dx == 0) != (dy == 0)
    and lead.lane.has(lead.from.x, lead.from.y)
    and lead.lane.has(lead.to.x, lead.to.y)
    and label.plate.has(lead.from.x - dx, lead.from.y - dy)
    and raised.at(lead.to.x + dx, lead.to.y + dy) == label.region
}

// The label's region is all round its plate, for `rim` cells.
pub spec fn is_ringed(label: Label, raised: Grid, rim: Int) -> Bool {
  plate = label.plate
  plate.left < plate.right
    and plate.top < plate.bottom
    and every y in plate.top - rim..plate.bottom + rim {
      every x in plate.left - rim..plate.right + rim {
        plate.has(x, y) or raised.at(x, y) == label.region
      }
    }
}

pub spec fn sign(n: Int) -> Int {
  if n < 0 { -1 } else if n > 0 { 1 } else { 0 }
}

// The plate is centered on this cell, with any extra cell on the right or below.
pub fn Label.is_on(self, spot: Point) -> Bool {
  spec width = @plate.right - @plate.left
  spec height = @plate.bottom - @plate.top
  claim result
    == (@plate.has(spot.x, spot.y)
      and spot.x == @plate.left + (width - 1) / 2
      and spot.y == @plate.top + (height - 1) / 2)

  (left, right) = (spot.x - @plate.left, @plate.right - 1 - spot.x)
  (above, below) = (spot.y - @plate.top, @plate.bottom - 1 - spot.y)
  0 <= left <= right <= left + 1 and 0 <= above <= below <= above + 1
}

pub fn Label.overlaps(self, block: Block) -> Bool {
  @plate.overlaps(block) or (@lead is some(lead) and lead.lane.overlaps(block))
}

// The labels are numbered from 1, in the order that they're listed. `detail_cells` marks the cells
// of the lines and dots.
pub type Sheet {
  pub readonly raised: Grid,
  pub readonly detail_cells: Grid,
  pub readonly labels: List<Label>,
}
  // No label covers a line or a dot.
  claim every label in @labels {
    every y in 0..@detail_cells.height {
      every x in 0..@detail_cells.width {
        if occupies(label, x, y) { @detail_cells.at(x, y) == bare }
      }
    }
  }
  // No label overlaps a texture.
  claim every label in @labels {
    every y in 0..@raised.height {
      every x in 0..@raised.width {
        if occupies(label, x, y) { @raised.at(x, y) == bare }
      }
    }
  }
  // No label overlaps another, and no region has two.
  claim every later in 0..@labels.size {
    every earlier in 0..later { are_apart(@labels[earlier], @labels[later]) }
  }
  // No label runs off the picture.
  claim every label in @labels {
    plate = label.plate
    fits_across = 0 <= plate.left and plate.right <= @raised.width
    fits_across and 0 <= plate.top and plate.bottom <= @raised.height
  }

spec fn are_apart(a: Label, b: Label) -> Bool {
  a.region != b.region and every y: Int {
    every x: Int { not (occupies(a, x, y) and occupies(b, x, y)) }
  }
}

fn is_within(block: Block, cells: Grid) -> Bool {
  block.left >= 0 and block.top >= 0 and block.right <= cells.width and block.bottom <= cells.height
}

pub fn Sheet.new(take raised: Grid, take detail_cells: Grid) -> Sheet {
  Sheet { raised, detail_cells, labels: [] }
}

pub fn Sheet.is_labeled(self, region: RegionId) -> Bool {
  @labels.any(label => label.region == region)
}

pub fn Sheet.has_room_for(self, label: Label) -> Bool {
  is_within(label.plate, @raised)
    and @labels.all(other => {
      crosses_lead = label.lead is some(lead) and other.overlaps(lead.lane)
      other.region != label.region and not other.overlaps(label.plate) and not crosses_lead
    })
    and @spares_details(label)
}

fn Sheet.spares_details(self, label: Label) -> Bool {
  crosses_lane = label.lead is some(lead) and not @detail_cells.is_filled(lead.lane, bare)
  not crosses_lane and @detail_cells.is_filled(label.plate, bare)
}

// Adds a label if there's room for it, and smooths away the texture that was under it.
pub fn Sheet.add(edit self, label: Label) {
  claim @labels == if (old self).has_room_for(label) { old @labels + [label] } else { old @labels }
  claim grid.is_part_of(@raised, old @raised) and @detail_cells == old @detail_cells
  claim every y: Int {
    every x: Int {
      occupies(label, x, y) or @raised.at(x, y) == (old @raised).at(x, y)
    }
  }

  if not @has_room_for(label) { return }
  @raised = cleared(@raised, label)
  @labels.push(label)
}

fn cleared(cells: Grid, label: Label) -> Grid {
  Grid.filled_by(cells.width, cells.height, (x, y) => {
    if label.overlaps(grid.square(x, y, 1)) { bare } else { cells.at(x, y) }
  })
}

// Smooths away any slivers that the labels have left beside them.
pub fn Sheet.trim(edit self, feature: Feature) {
  claim @labels == old @labels and @detail_cells == old @detail_cells
  claim grid.is_part_of(@raised, old @raised)
  claim thin.has_nothing_thin(@raised, feature)
  claim thin.keeps_fingertips(old @raised, @raised, feature)

  @raised = thin.trim(@raised, feature)
}

// Numbers the labels in the order that their regions have in `tour`.
pub fn Sheet.renumber(edit self, tour: [RegionId]) {
  claim @raised == old @raised and @detail_cells == old @detail_cells
  claim is_permutation(@labels, old @labels) and @is_in_order_of(tour)

  @labels.sort_by(label => tour.find(label.region) else tour.size)
}

// The number that a region's label would have after `renumber`, whether or not it has one yet.
pub fn Sheet.number_for(self, region: RegionId, tour: [RegionId]) -> Int {
  earlier = tour[..tour.find(region) else tour.size]
  earlier.count(id => @is_labeled(id)) + 1
}

pub spec fn Sheet.is_in_order_of(self, tour: [RegionId]) -> Bool {
  every later in 0..@labels.size {
    every earlier in 0..later {
      (tour.find(@labels[earlier].region) else tour.size)
        <= (tour.find(@labels[later].region) else tour.size)
    }
  }
}

pub data KeyEntry { number: Int, region: RegionId }

pub fn Sheet.key(self) -> List<KeyEntry> {
  // The key has one entry for each label, and no two entries share a number or a region.
  claim result.size == @labels.size
  claim every i in 0..result.size {
    result[i].number == i + 1 and result[i].region == @labels[i].region
  }

  claim every later in 0..result.size {
    every earlier in 0..later { result[earlier].region != result[later].region }
  }

  List.filled_by(@labels.size, i => KeyEntry { number: i + 1, region: @labels[i].region })
}

// The number on a region's label, if it has one.
pub fn Sheet.number_of(self, region: RegionId) -> Int? {
  claim match result {
    some(number) => 1 <= number <= @labels.size and @labels[number - 1].region == region
    none => not @labels.any(label => label.region == region)
  }

  @key().first_where(entry => entry.region == region)?.number
}
