// Measures what the details take from each region. `readable` is what would be raised if there were
// no details or labels, and `remaining` is what the details leave of that.
import ./grid { Grid, Point, RegionId }
import ./pieces

// Details take more than half of the region.
pub spec fn is_covered(region: RegionId, readable: Grid, remaining: Grid) -> Bool {
  whole = readable.count(region)
  taken = whole - remaining.count(region)
  2 * taken > whole
}

pub fn find_covered(readable: Grid, remaining: Grid) -> List<RegionId> {
  claim every region: RegionId {
    result.has(region) == is_covered(region, readable, remaining)
  }

  if remaining == readable { return [] }
  grid.region_ids().filter(region => {
    whole = readable.count(region)
    whole > 0 and 2 * remaining.count(region) < whole
  })
}

// The regions that have a readable piece of which nothing remains.
pub fn find_lost_pieces(readable: Grid, remaining: Grid) -> List<RegionId> {
  claim every region: RegionId {
    result.has(region) == has_lost_piece(region, readable, remaining)
  }

  if remaining == readable { return [] }
  found = pieces.all(readable)
  lost = found.filter(piece => piece.all(it => remaining.at(it.x, it.y) != readable.at(it.x, it.y)))

  // Whole pieces that are lost include the one that their first cell is in.
  prove every region: RegionId {
    every points: List<Point> {
      if is_lost(points, region, readable, remaining) {
        any piece in lost { readable.at(piece[0].x, piece[0].y) == region }
      }
    }
  } by {
    prove readable.at(points[0].x, points[0].y) == region
    if found.first_where(it => it.has(points[0])) is some(piece) {
      pieces.all_or_nothing(piece, points, region, readable, piece.size)
      prove every point in piece { points.has(point) }
    }
  }

  grid.region_ids()
    .filter(region => lost.any(piece => readable.at(piece[0].x, piece[0].y) == region))
}

pub spec fn has_lost_piece(region: RegionId, readable: Grid, remaining: Grid) -> Bool {
  any points: List<Point> { is_lost(points, region, readable, remaining) }
}

spec fn is_lost(points: [Point], region: RegionId, readable: Grid, remaining: Grid) -> Bool {
  is_gone = every point in points { remaining.at(point.x, point.y) != region }
  points.size > 0 and pieces.is_whole(points, region, readable) and is_gone
}
