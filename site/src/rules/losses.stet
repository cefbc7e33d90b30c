// Compares the raised shapes with the painted ones, to find the thin parts that a reader misses.
// Every shape gives up a little of its edge and the tips of its corners, which isn't counted.
import ./grid { Grid, Point, bare }
import ./pieces
import ./readers { Readers }
import ./strips

// How a painted cell is joined to the nearest raised piece of its region, which it meets at `end`.
type Link { piece: Int, steps: Int, toward: Point, end: Point }

// A cell of this one's region is raised, no more than `reach` steps across and down from it.
pub spec fn is_near_raised(paint: Grid, raised: Grid, x: Int, y: Int, reach: Int) -> Bool {
  any near_y in 0..raised.height {
    any near_x in 0..raised.width {
      raised.at(near_x, near_y) == paint.at(x, y)
        and (x - near_x).abs() + (y - near_y).abs() <= reach
    }
  }
}

// Only paint is marked as `lost`, and any that isn't is within `reach` of what's raised of it.
pub spec fn has_far_losses(lost: Grid, paint: Grid, raised: Grid, reach: Int) -> Bool {
  grid.is_part_of(lost, paint) and every y in 0..paint.height {
    every x in 0..paint.width {
      lost.at(x, y) == paint.at(x, y) or is_near_raised(paint, raised, x, y, reach)
    }
  }
}

spec fn is_true_link(link: Link, x: Int, y: Int, paint: Grid, raised: Grid) -> Bool {
  paint.at(x, y) != bare
    and raised.at(link.end.x, link.end.y) == paint.at(x, y)
    and (x - link.end.x).abs() + (y - link.end.y).abs() <= link.steps
}

spec fn are_true_links(links: [List<Link?>], paint: Grid, raised: Grid) -> Bool {
  links.size == paint.height and every y in 0..paint.height {
    links[y].size == paint.width and every x in 0..paint.width {
      if links[y][x] is some(link) { is_true_link(link, x, y, paint, raised) }
    }
  }
}

// No mark has been taken away.
spec fn keeps_marks(after: [List<Bool>], before: [List<Bool>]) -> Bool {
  after.size == before.size and every y in 0..before.size {
    after[y].size == before[y].size
      and every x in 0..before[y].size { after[y][x] or not before[y][x] }
  }
}

// The painted cells of the parts that were too thin to raise.
pub fn find(paint: Grid, raised: Grid, readers: Readers) -> Grid {
  proved require grid.is_part_of(raised, paint)
  claim has_far_losses(result, paint, raised, readers.allowance())

  (thin_parts, stubs) =
    (lost_thin_parts(paint, raised, readers.allowance()), lost_stubs(paint, raised, readers))
  Grid.filled_by(paint.width, paint.height, (x, y) => {
    if thin_parts.at(x, y) == bare and stubs.at(x, y) == bare { bare } else { paint.at(x, y) }
  })
}

// A stub may be as short as the tip of a corner, but a reader could have felt it if it were wider.
// It has to be longer than a region's share of a channel, which any blunt end gives up.
fn lost_stubs(paint: Grid, raised: Grid, readers: Readers) -> Grid {
  strips.find(paint, max(readers.feature, readers.gap.ceil_div(2) + 1), run => {
    is_narrow = run.size() < readers.feature + readers.gap
    if is_narrow and raised.is_filled(run.block(), bare) { run.read(paint, run.from) } else { bare }
  })
}

// Specks with nothing raised, tails that go on for more than `reach` cells, and necks that joined
// two pieces.
fn lost_thin_parts(paint: Grid, raised: Grid, reach: Int) -> Grid {
  proved require grid.is_part_of(raised, paint)
  claim has_far_losses(result, paint, raised, reach)

  links = link_cells(paint, raised)
  var is_lost = links.map(row => row.map(link => (link?.steps else reach + 1) > reach))
  spec is_far = is_lost
  for y, row in links {
    invariant keeps_marks(is_lost, is_far)

    for x, link in row {
      point = Point { x, y }
      if link is some(found) and found.steps > 0 and is_on_neck(paint, links, point) {
        mark_way_back(links, point, edit is_lost)
      }
    }
  }

  Grid.filled_by(paint.width, paint.height, (x, y) => if is_lost[y][x] {
    paint.at(x, y)
  } else {
    bare
  })
}

// Walks outward from all the raised pieces at once, each through its own region's paint.
fn link_cells(paint: Grid, raised: Grid) -> List<List<Link?>> {
  proved require grid.is_part_of(raised, paint)
  claim are_true_links(result, paint, raised)

  var links = List.filled(paint.height, List<Link?>.filled(paint.width, none))
  var waiting = Deque<(Point, Link)>()
  for piece, points in pieces.all(raised) {
    for point in points {
      waiting.push_back((point, Link { piece, steps: 0, toward: point, end: point }))
    }
  }

  while waiting.pop_front() is some((point, link)) {
    invariant every (at, next) in waiting { is_true_link(next, at.x, at.y, paint, raised) }

    if links[point.y][point.x] is not none { continue }
    links[point.y][point.x] = link
    for side in point.sides() {
      if raised.at(side.x, side.y) == bare
          and paint.at(side.x, side.y) == paint.at(point.x, point.y) {
        waiting.push_back((side, Link { ..link, steps: link.steps + 1, toward: point }))
      }
    }
  }

  links
}

fn is_on_neck(paint: Grid, links: [List<Link?>], point: Point) -> Bool {
  point.sides().any(side => {
    is_same_region = paint.at(side.x, side.y) == paint.at(point.x, point.y)
    is_same_region and links[side.y][side.x]?.piece != links[point.y][point.x]?.piece
  })
}

fn mark_way_back(links: [List<Link?>], start: Point, edit is_lost: List<List<Bool>>) {
  claim keeps_marks(is_lost, old is_lost)

  var point = start
  while links[point.y][point.x] is some(link) and link.steps > 0 {
    is_lost[point.y][point.x] = true
    point = link.toward
  }
}

// Bare strips within one region that are narrower than the readers' gap, so that the two sides feel
// like one. Each cell holds the region that it's in.
pub fn slits(raised: Grid, readers: Readers) -> Grid {
  strips.find(raised, readers.feature, run => {
    (before, after) = (run.read(raised, run.from - 1), run.read(raised, run.to))
    is_narrow = run.size() < readers.gap and run.read(raised, run.from) == bare
    if is_narrow and before == after { before } else { bare }
  })
}
