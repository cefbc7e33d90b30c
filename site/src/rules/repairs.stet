// The two ways to mend a detail that's too thin: make it bolder, or simplify it away.
import ./gaps
import ./grid { Grid, Point, RegionId, bare }
import ./losses
import ./master
import ./picture { Picture }

// Mending one detail can expose another, so a repair goes in rounds. Any that's left keeps its
// warning.
const max_rounds = 14

// Every region that had paint still has some, and every one that was raised still is.
spec fn spares_regions(before: Picture, after: Picture) -> Bool {
  every id: RegionId {
    (after.paint.has(id) or not before.paint.has(id))
      and (shapes_of(after).has(id) or not shapes_of(before).has(id))
  }
}

pub fn thicken(edit picture: Picture, region: RegionId) {
  claim spares_regions(old picture, picture)

  for _ in 0..max_rounds {
    lost = lost_points(picture, region)
    if lost.is_empty() { return }
    picture.paint_cells(lost.flat_map(point => point.surroundings()), region)
  }
}

// Gives a region's thin parts to whatever is beside them, so that they leave no holes.
pub fn blend_away(edit picture: Picture, region: RegionId) {
  // All that a reader could feel of the region is still there.
  claim keeps(shapes_of(old picture), shapes_of(picture), region)
  claim spares_regions(old picture, picture)

  raised = shapes_of(picture)
  for _ in 0..max_rounds {
    var next = copy picture
    fill_from_outside(edit next, lost_points(picture, region), region, raised)
    if next == picture or not keeps(raised, shapes_of(next), region) { return }
    picture = next
  }
}

fn keeps(before: Grid, after: Grid, region: RegionId) -> Bool {
  claim result == every y in 0..before.height {
    every x in 0..before.width { before.at(x, y) != region or after.at(x, y) == region }
  }

  for y in 0..before.height {
    for x in 0..before.width {
      if before.at(x, y) == region and after.at(x, y) != region { return false }
    }
  }

  true
}

fn shapes_of(picture: Picture) -> Grid { master.readable_shapes(picture.paint, picture.readers) }

fn lost_points(picture: Picture, region: RegionId) -> List<Point> {
  losses.find(picture.paint, shapes_of(picture), picture.readers).points_of(region)
}

fn fill_from_outside(
  edit picture: Picture,
  take waiting: List<Point>,
  region: RegionId,
  raised: Grid,
) {
  loop {
    before = copy picture.paint
    for point in waiting {
      side = point.sides()
          .first_where(it => before.covers(it.x, it.y) and before.at(it.x, it.y) != region)
        else continue
      filler = before.at(side.x, side.y)

      // A raised part needs the paint at its edge, which is its share of the gap.
      is_needed = raised.count_in(gaps.worn_by(point, picture.readers.gap), region) > 0
      if filler == bare or not is_needed { picture.paint_cells([point], filler) }
    }

    if picture.paint == before { return }
    waiting.retain(point => picture.paint.at(point.x, point.y) == region)
  }
}
