// The two ways to mend a part of a region that's too thin: make it bolder, or simplify it away.
import ./clearings
import ./gaps
import ./grid { Grid, Point, RegionId, bare }
import ./losses
import ./master
import ./picture { Picture }

// Mending one thin part can expose another, so a repair goes in rounds. Any that's left keeps its
// warning.
const max_rounds = 14

// Every region that had paint still has some, and every one that was raised still is, both with the
// details in place and if they're erased. The details themselves are as they were.
spec fn spares_regions(before: Picture, after: Picture) -> Bool {
  after.details == before.details and every id: RegionId {
    (after.paint.has(id) or not before.paint.has(id))
      and (readable_of(after).has(id) or not readable_of(before).has(id))
      and (remaining_of(after).has(id) or not remaining_of(before).has(id))
  }
}

pub fn thicken(edit picture: Picture, region: RegionId) {
  claim spares_regions(old picture, picture)

  var draft = Draft(picture)
  for _ in 0..max_rounds {
    var wanted = copy draft.picture
    wanted.paint_cells(draft.lost_points(region).flat_map(point => point.surroundings()), region)
    draft = draft.toward(wanted) else break
  }

  picture = draft.picture
}

// Gives a region's thin parts to whatever is beside them, so that they leave no holes.
pub fn blend_away(edit picture: Picture, region: RegionId) {
  // All that a reader could feel of the region is still there.
  claim keeps(readable_of(old picture), readable_of(picture), region)
  claim keeps(remaining_of(old picture), remaining_of(picture), region)
  claim spares_regions(old picture, picture)

  var draft = Draft(picture)
  readable = copy draft.readable
  remaining = copy draft.remaining
  for _ in 0..max_rounds {
    var wanted = copy draft.picture
    fill_from_outside(edit wanted, draft.lost_points(region), region, readable)
    next = draft.toward(wanted) else break
    if not keeps(readable, next.readable, region) or not keeps(remaining, next.remaining, region) {
      break
    }

    draft = next
  }

  picture = draft.picture
}

// A picture that's being repaired, with its readable shapes and what the details leave of them,
// which are slow to work out.
type Draft { picture: Picture, readable: Grid, remaining: Grid }
  claim @readable == readable_of(@picture) and @remaining == remaining_of(@picture)
  claim grid.is_part_of(@remaining, @readable) and grid.is_part_of(@readable, @picture.paint)

fn Draft.new(take picture: Picture) -> Draft {
  claim result.picture == picture

  readable = readable_of(picture)
  Draft {
    remaining: clearings.leave(readable, picture.details, picture.readers),
    readable,
    picture,
  }
}

fn Draft.lost_points(self, region: RegionId) -> List<Point> {
  losses.find(@picture.paint, @readable, @picture.readers).points_of(region)
}

// Takes one round of a repair, but stops short wherever that would wipe a region out. Returns none
// if nothing can be changed.
fn Draft.toward(self, take wanted: Picture) -> Draft? {
  proved require wanted.details == @picture.details
  claim if result is some(next) { spares_regions(@picture, next.picture) }

  // Sparing one region can leave another without the room that it would have had instead.
  var spared = List<RegionId>()
  while wanted != @picture {
    next = Draft(wanted)
    wiped_out = @missing_from(next)
    if wiped_out.is_empty() { return next }
    if wiped_out.all(id => spared.has(id)) { break }
    for point in wiped_out.flat_map(id => @last_hold(id)) {
      wanted.paint_cells([point], @picture.paint.at(point.x, point.y))
    }

    spared.extend(wiped_out)
  }

  none
}

// The regions that would no longer have paint, or no longer be raised.
fn Draft.missing_from(self, next: Draft) -> List<RegionId> {
  proved require next.picture.details == @picture.details
  claim if result.is_empty() { spares_regions(@picture, next.picture) }

  // Only a region that has paint can be raised, so it's enough to look at those that are listed.
  prove every id: RegionId { @readable.has(id) or not @remaining.has(id) }
  prove every id: RegionId { @picture.paint.has(id) or not @readable.has(id) }

  @picture.regions.map(it => it.id).filter(id => {
    (@picture.paint.has(id) and not next.picture.paint.has(id))
      or (@readable.has(id) and not next.readable.has(id))
      or (@remaining.has(id) and not next.remaining.has(id))
  })
}

// The cells to leave alone, for a region to keep a raised fingertip, or else one cell of paint.
fn Draft.last_hold(self, region: RegionId) -> List<Point> {
  // The first raised cell in reading order is the top left corner of a fingertip.
  held = if @remaining.has(region) { @remaining } else { @readable }
  corner = held.points_of(region).first() else return @picture.paint.points_of(region)[..1]
  fingertip = grid.square(corner.x, corner.y, @picture.readers.feature)
  gaps.relied_on(@picture.paint, fingertip, @picture.readers.gap)
}

fn keeps(before: Grid, after: Grid, region: RegionId) -> Bool {
  claim result == every y in 0..before.height {
    every x in 0..before.width { before.at(x, y) != region or after.at(x, y) == region }
  }

  for y in 0..before.height {
    for x in 0..before.width {
      if before.at(x, y) == region and after.at(x, y) != region { return false }
    }
  }

  true
}

fn readable_of(picture: Picture) -> Grid { master.readable_shapes(picture.paint, picture.readers) }

spec fn remaining_of(picture: Picture) -> Grid {
  clearings.leave(readable_of(picture), picture.details, picture.readers)
}

fn fill_from_outside(
  edit picture: Picture,
  take waiting: List<Point>,
  region: RegionId,
  readable: Grid,
) {
  loop {
    before = copy picture.paint
    for point in waiting {
      side = point.sides()
          .first_where(it => before.covers(it.x, it.y) and before.at(it.x, it.y) != region)
        else continue
      filler = before.at(side.x, side.y)

      // A raised part needs the paint at its edge, which is its share of the gap.
      is_needed = readable.count_in(gaps.worn_by(point, picture.readers.gap), region) > 0
      if filler == bare or not is_needed { picture.paint_cells([point], filler) }
    }

    if picture.paint == before { return }
    waiting.retain(point => picture.paint.at(point.x, point.y) == region)
  }
}
