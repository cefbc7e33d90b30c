// Finds the regions that are raised, but have too little room to show a texture.
import ./grid { Grid, RegionId }

// Every texture has both ink and smooth paper in a square of this many cells, which is 9 mm.
const least_side = 6

pub spec fn is_narrow(region: RegionId, raised: Grid) -> Bool {
  raised.has(region) and not any top in 0..raised.height {
    any left in 0..raised.width { fills_square(region, raised, left, top) }
  }
}

spec fn fills_square(region: RegionId, raised: Grid, left: Int, top: Int) -> Bool {
  every y in top..top + least_side {
    every x in left..left + least_side { raised.at(x, y) == region }
  }
}

pub fn find(raised: Grid) -> List<RegionId> {
  claim every region: RegionId { result.has(region) == is_narrow(region, raised) }

  grid.region_ids().filter(region => raised.has(region) and not has_room(region, raised))
}

fn has_room(region: RegionId, raised: Grid) -> Bool {
  claim result == any top in 0..raised.height {
    any left in 0..raised.width { fills_square(region, raised, left, top) }
  }

  for top in 0..raised.height {
    for left in 0..raised.width {
      if raised.at(left, top) != region { continue }
      if raised.is_filled(grid.square(left, top, least_side), region) { return true }
    }
  }

  false
}
