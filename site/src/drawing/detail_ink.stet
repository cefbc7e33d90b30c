// Draws a detail's lines and dots. A line follows a string that's pulled tight through its cells,
// so it has no steps, and its ink is never more than half a cell outside them.
import ../rules/brushes { Position, distance_to_segment, middle_of }
import ../rules/chains { Chain }
import ../rules/details { Detail }
import ../rules/grid { Grid, Point, cell_length }
import ../rules/lettering { Stroke, dab }
import ../rules/thin { Feature }

// A turn between two straight runs of this many steps is meant as a corner, and isn't cut.
const corner_run = 3

// What the string has to touch, in cells. It's the side that two cells share, or just one position.
type Gate { from: Position, to: Position }

// The lines are in one stroke, and the dots in another.
pub fn strokes(detail: Detail, paper: Grid, feature: Feature) -> List<Stroke> {
  dots = detail.dots.map(dot => {
    block = details.dot_square(dot, paper, feature)
    middle = Position {
      x: F64(block.left + block.right) / 2.0,
      y: F64(block.top + block.bottom) / 2.0,
    }

    "M {written(middle)} {dab}"
  })

  [
    Stroke { path: detail.lines.map(line => path_of(line)).join(" "), width: cell_length },
    Stroke { path: dots.join(" "), width: feature * cell_length },
  ].filter(stroke => not stroke.path.is_empty())
}

fn path_of(line: Chain) -> Text {
  var bends = pulled_tight(gates_of(line))

  // Where a slanting line was rubbed out, the middle of its last cell can be off to one side.
  if bends.size > 2 and is_hook(bends[0], bends[1]) { _ = bends.remove(0) }
  if bends.size > 2 and is_hook(bends[bends.size - 1], bends[bends.size - 2]) { _ = bends.pop() }
  if bends.all(it => it == bends[0]) { return "M {written(bends[0])} {dab}" }
  "M {bends.map(written).join(" L ")}"
}

fn is_hook(end: Position, bend: Position) -> Bool { (end.x - bend.x).hypot(end.y - bend.y) < 1.0 }

fn gates_of(line: Chain) -> List<Gate> {
  var gates: List<Gate> = [pin_in(line[0])]
  for i in 1..line.size {
    (before, here) = (line[i - 1], line[i])
    gates.push(Gate {
      from: Position { x: F64(max(before.x, here.x)), y: F64(max(before.y, here.y)) },
      to: Position { x: F64(min(before.x, here.x) + 1), y: F64(min(before.y, here.y) + 1) },
    })

    if i == line.size - 1 or is_corner(line, i) { gates.push(pin_in(here)) }
  }

  gates
}

fn pin_in(cell: Point) -> Gate { Gate { from: middle_of(cell), to: middle_of(cell) } }

fn is_corner(line: [Point], at: Int) -> Bool {
  if at < corner_run or at + corner_run >= line.size { return false }
  steps = List.filled_by(2 * corner_run, i => {
    (from, to) = (line[at - corner_run + i], line[at - corner_run + i + 1])
    (to.x - from.x, to.y - from.y)
  })

  (coming, going) = (steps[..corner_run], steps[corner_run..])
  coming[0] != going[0] and coming.all(it => it == coming[0]) and going.all(it => it == going[0])
}

// Bends the string at the gate that it misses by most, until it misses none. Two gates in a row are
// on the same cell, so a straight stretch that touches all of its gates never leaves their cells.
fn pulled_tight(gates: [Gate]) -> List<Position> {
  var bends: List<Position> = [gates[0].from], done = 0
  var ahead: List<(Int, Position)> = [(gates.size - 1, gates[gates.size - 1].from)]
  while ahead.last() is some((end, to)) {
    from = bends[bends.size - 1]
    var worst: (Int, Position)? = none, farthest = 0.0
    for i in done + 1..end {
      if gates[i].is_touched_by(from, to) { continue }
      post = gates[i].nearer_end(from, to)
      if distance_to_segment(post, from, to) > farthest {
        (worst, farthest) = ((i, post), distance_to_segment(post, from, to))
      }
    }

    if worst is some(bend) {
      ahead.push(bend)
    } else {
      bends.push(to)
      done = end
      _ = ahead.pop()
    }
  }

  bends
}

fn Gate.nearer_end(self, from: Position, to: Position) -> Position {
  is_first = distance_to_segment(@from, from, to) <= distance_to_segment(@to, from, to)
  if is_first { @from } else { @to }
}

// Every position is a whole number of half cells, so this is exact.
fn Gate.is_touched_by(self, from: Position, to: Position) -> Bool {
  side_of(@from, from, to) * side_of(@to, from, to) <= 0.0
    and max(@from.x, min(from.x, to.x)) <= min(@to.x, max(from.x, to.x))
    and max(@from.y, min(from.y, to.y)) <= min(@to.y, max(from.y, to.y))
}

fn side_of(position: Position, from: Position, to: Position) -> F64 {
  (to.x - from.x) * (position.y - from.y) - (to.y - from.y) * (position.x - from.x)
}

fn written(position: Position) -> Text {
  "{(position.x * F64(cell_length)).to_fixed(1)} {(position.y * F64(cell_length)).to_fixed(1)}"
}
