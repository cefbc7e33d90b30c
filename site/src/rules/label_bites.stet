// Measures what the labels take from each region. `remaining` is what the details have left, which
// is what would be raised if there were no labels.
import ./grid { Grid, Point, RegionId, bare, max_regions }
import ./pieces
import ./sheet { Sheet }

// Labels take more than a quarter of the region.
pub spec fn is_covered(region: RegionId, remaining: Grid, labeled: Sheet) -> Bool {
  rows = range_list(0, remaining.height)
  whole = rows.sum(y => own_cells(region, remaining, remaining.width, y))
  taken = rows.sum(y => taken_cells(region, remaining, labeled, remaining.width, y))
  4 * taken > whole
}

// This and the next count along row `y`, as far as `end`.
spec fn own_cells(region: RegionId, remaining: Grid, end: Int, y: Int) -> Int {
  range_list(0, end).count(x => remaining.at(x, y) == region)
}

// The slivers that are trimmed beside a label count, but what's under the region's own doesn't.
spec fn taken_cells(region: RegionId, remaining: Grid, labeled: Sheet, end: Int, y: Int) -> Int {
  range_list(0, end).count(x => {
    remaining.at(x, y) == region
      and labeled.raised.at(x, y) != region
      and not any label in labeled.labels { label.region == region and sheet.occupies(label, x, y) }
  })
}

pub fn find_covered(remaining: Grid, labeled: Sheet) -> List<RegionId> {
  claim every region: RegionId { result.has(region) == is_covered(region, remaining, labeled) }
  claim every region: RegionId { remaining.has(region) or not result.has(region) }

  var whole = List.filled(max_regions + 1, 0), taken = List.filled(max_regions + 1, 0)
  for y in 0..remaining.height {
    invariant every id: RegionId {
      done = range_list(0, y)
      whole[id] == done.sum(row => own_cells(id, remaining, remaining.width, row))
        and taken[id] == done.sum(row => taken_cells(id, remaining, labeled, remaining.width, row))
    }

    spec (whole_above, taken_above) = (whole, taken)
    for x in 0..remaining.width {
      invariant every id: RegionId {
        whole[id] == whole_above[id] + own_cells(id, remaining, x, y)
          and taken[id] == taken_above[id] + taken_cells(id, remaining, labeled, x, y)
      }

      cell = remaining.at(x, y)
      whole[cell] += 1
      if labeled.raised.at(x, y) == cell { continue }
      square = grid.square(x, y, 1)
      if not labeled.labels.any(it => it.region == cell and it.overlaps(square)) {
        taken[cell] += 1
      }
    }
  }

  grid.region_ids().filter(region => 4 * taken[region] > whole[region])
}

// A cell that a label takes is missed if its region is farther off than this, which is 15 mm.
const reach = 10

// Labels have taken a cell of the region, and all of it that's within reach, across and down.
pub spec fn has_lost_part(region: RegionId, remaining: Grid, raised: Grid) -> Bool {
  any y in 0..remaining.height {
    any x in 0..remaining.width {
      remaining.at(x, y) == region and is_out_of_reach(region, raised, x, y)
    }
  }
}

spec fn is_out_of_reach(region: RegionId, raised: Grid, x: Int, y: Int) -> Bool {
  every near_y in y - reach..=y + reach {
    every near_x in x - reach..=x + reach { raised.at(near_x, near_y) != region }
  }
}

pub fn find_lost_parts(remaining: Grid, raised: Grid) -> List<RegionId> {
  claim every region: RegionId {
    result.has(region) == has_lost_part(region, remaining, raised)
  }

  grid.region_ids().filter(region => loses_part(region, remaining, raised))
}

fn loses_part(region: RegionId, remaining: Grid, raised: Grid) -> Bool {
  claim result == has_lost_part(region, remaining, raised)

  for y in 0..remaining.height {
    for x in 0..remaining.width {
      if remaining.at(x, y) != region or raised.at(x, y) == region { continue }
      if not raised.has_in(grid.square(x, y, 1).grown(reach), region) { return true }
    }
  }

  false
}

// The regions that have been cut right through, or have lost a whole piece. Counting pieces
// wouldn't tell, since a ring that's cut once is still in one.
pub fn find_cut(remaining: Grid, raised: Grid) -> List<RegionId> {
  taken = Grid.filled_by(remaining.width, remaining.height, (x, y) => {
    if raised.at(x, y) == bare { remaining.at(x, y) } else { bare }
  })

  var cut = List<RegionId>()
  for bite in pieces.all(taken) {
    region = RegionId(taken.at(bite[0].x, bite[0].y))
    if not cut.has(region) and count_banks(bite, raised, region) != 1 { cut.push(region) }
  }

  cut
}

// How many separate stretches of a region run beside a bite. A hole or a notch has just one.
fn count_banks(bite: [Point], cells: Grid, region: RegionId) -> Int {
  var banks = Grid.blank(cells.width, cells.height)
  for point in bite {
    for near in point.surroundings() {
      if cells.at(near.x, near.y) == region { banks.set(near, region) }
    }
  }

  pieces.all(banks).size
}
