// Finds the regions that are raised, but have too little room to show a texture.
import ./grid { Grid, RegionId }

// Every texture has both ink and smooth paper in a square of this many cells, which is 9 mm.
pub const least_side = 6

pub spec fn is_narrow(region: RegionId, raised: Grid) -> Bool {
  raised.has(region) and not any top in 0..raised.height {
    any left in 0..raised.width { fills_square(region, raised, left, top) }
  }
}

spec fn fills_square(region: RegionId, raised: Grid, left: Int, top: Int) -> Bool {
  every y in top..top + least_side {
    every x in left..left + least_side { raised.at(x, y) == region }
  }
}
