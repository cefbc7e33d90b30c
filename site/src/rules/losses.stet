// Compares the raised shapes with the painted ones, to find the details that a reader would miss.
// Every shape gives up a little of its edge and the tips of its corners, which isn't counted.
import ./grid { Grid, Point, RegionId, bare }
import ./pieces

// How a painted cell is joined to the nearest raised piece of its region.
type Link { piece: Int, steps: Int, toward: Point }

// The painted cells of details that were too thin to raise. Those are specks with nothing raised,
// tails that go on for more than `reach` cells, and necks that joined two pieces.
pub fn lost_details(paint: Grid, raised: Grid, reach: Int) -> Grid {
  links = link_cells(paint, raised)
  var is_lost = links.map(row => row.map(link => (link?.steps else reach + 1) > reach))
  for y, row in links {
    for x, link in row {
      point = Point { x, y }
      if link is some(found) and found.steps > 0 and is_on_neck(paint, links, point) {
        mark_way_back(links, point, edit is_lost)
      }
    }
  }

  Grid.filled_by(paint.width, paint.height, (x, y) => if is_lost[y][x] {
    paint.at(x, y)
  } else {
    bare
  })
}

// Walks outward from all the raised pieces at once, each through its own region's paint.
fn link_cells(paint: Grid, raised: Grid) -> List<List<Link?>> {
  var links = List.filled(paint.height, List<Link?>.filled(paint.width, none))
  var waiting = Deque<(Point, Link)>()
  for piece, points in pieces.all(raised) {
    for point in points {
      waiting.push_back((point, Link { piece, steps: 0, toward: point }))
    }
  }

  while waiting.pop_front() is some((point, link)) {
    if links[point.y][point.x] is not none { continue }
    links[point.y][point.x] = link
    for side in point.sides() {
      if raised.at(side.x, side.y) == bare
          and paint.at(side.x, side.y) == paint.at(point.x, point.y) {
        waiting.push_back((side, Link { piece: link.piece, steps: link.steps + 1, toward: point }))
      }
    }
  }

  links
}

fn is_on_neck(paint: Grid, links: [List<Link?>], point: Point) -> Bool {
  point.sides().any(side => {
    is_same_region = paint.at(side.x, side.y) == paint.at(point.x, point.y)
    is_same_region and links[side.y][side.x]?.piece != links[point.y][point.x]?.piece
  })
}

fn mark_way_back(links: [List<Link?>], start: Point, edit is_lost: List<List<Bool>>) {
  var point = start
  while links[point.y][point.x] is some(link) and link.steps > 0 {
    is_lost[point.y][point.x] = true
    point = link.toward
  }
}

// The regions that have a piece in `before` which is gone from `after`, or is in several parts
// there.
pub fn broken_regions(before: Grid, after: Grid) -> List<RegionId> {
  starts = Set.of(pieces.all(after).map(piece => piece[0]))
  var broken = List<RegionId>()
  for piece in pieces.all(before) {
    region = RegionId(before.at(piece[0].x, piece[0].y))
    if piece.count(point => starts.has(point)) != 1 and not broken.has(region) {
      broken.push(region)
    }
  }

  broken
}
