// Measures what the labels take from each region. `shapes` is what would be raised without them.
import ./grid { Grid, RegionId, max_regions }
import ./sheet { Sheet }

// Labels take more than a quarter of the region.
pub spec fn is_covered(region: RegionId, shapes: Grid, labeled: Sheet) -> Bool {
  rows = range_list(0, shapes.height)
  whole = rows.sum(y => own_cells(region, shapes, shapes.width, y))
  taken = rows.sum(y => taken_cells(region, shapes, labeled, shapes.width, y))
  4 * taken > whole
}

// This and the next count along row `y`, as far as `end`.
spec fn own_cells(region: RegionId, shapes: Grid, end: Int, y: Int) -> Int {
  range_list(0, end).count(x => shapes.at(x, y) == region)
}

// The slivers that are trimmed beside a label count, but what's under the region's own doesn't.
spec fn taken_cells(region: RegionId, shapes: Grid, labeled: Sheet, end: Int, y: Int) -> Int {
  range_list(0, end).count(x => {
    shapes.at(x, y) == region
      and labeled.raised.at(x, y) != region
      and not any label in labeled.labels { label.region == region and sheet.occupies(label, x, y) }
  })
}

// The result is indexed by a region's id.
pub fn find_covered(shapes: Grid, labeled: Sheet) -> List<Bool> {
  claim result.size == max_regions + 1
  claim every region: RegionId { result[region] == is_covered(region, shapes, labeled) }
  claim every region: RegionId { shapes.has(region) or not result[region] }

  var whole = List.filled(max_regions + 1, 0), taken = List.filled(max_regions + 1, 0)
  for y in 0..shapes.height {
    invariant every id: RegionId {
      done = range_list(0, y)
      whole[id] == done.sum(row => own_cells(id, shapes, shapes.width, row))
        and taken[id] == done.sum(row => taken_cells(id, shapes, labeled, shapes.width, row))
    }

    spec (whole_above, taken_above) = (whole, taken)
    for x in 0..shapes.width {
      invariant every id: RegionId {
        whole[id] == whole_above[id] + own_cells(id, shapes, x, y)
          and taken[id] == taken_above[id] + taken_cells(id, shapes, labeled, x, y)
      }

      cell = shapes.at(x, y)
      whole[cell] += 1
      if labeled.raised.at(x, y) == cell { continue }
      square = grid.square(x, y, 1)
      if not labeled.labels.any(it => it.region == cell and it.overlaps(square)) {
        taken[cell] += 1
      }
    }
  }

  List.filled_by(max_regions + 1, cell => 4 * taken[cell] > whole[cell])
}

// A cell that a label takes is missed if its region is farther off than this, which is 15 mm.
const reach = 10

// Labels have taken a cell of the region, and all of it that's within reach, across and down.
pub spec fn has_lost_part(region: RegionId, shapes: Grid, raised: Grid) -> Bool {
  any y in 0..shapes.height {
    any x in 0..shapes.width {
      shapes.at(x, y) == region and is_out_of_reach(region, raised, x, y)
    }
  }
}

spec fn is_out_of_reach(region: RegionId, raised: Grid, x: Int, y: Int) -> Bool {
  every near_y in y - reach..=y + reach {
    every near_x in x - reach..=x + reach { raised.at(near_x, near_y) != region }
  }
}

pub fn find_lost_parts(shapes: Grid, raised: Grid) -> List<RegionId> {
  claim every region: RegionId { result.has(region) == has_lost_part(region, shapes, raised) }

  grid.region_ids().filter(region => loses_part(region, shapes, raised))
}

fn loses_part(region: RegionId, shapes: Grid, raised: Grid) -> Bool {
  claim result == has_lost_part(region, shapes, raised)

  for y in 0..shapes.height {
    for x in 0..shapes.width {
      if shapes.at(x, y) != region or raised.at(x, y) == region { continue }
      if not raised.has_in(grid.square(x, y, 1).grown(reach), region) { return true }
    }
  }

  false
}
