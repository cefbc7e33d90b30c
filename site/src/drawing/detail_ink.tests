import ../rules/grid { block_at }
import ../rules/sketches { Offset, Patch }
import ./rulers { mix }

const paper = Grid.blank(160, 112)

fn drawn(path: [Position]) -> Detail {
  var detail = Detail { id: 1 }
  detail.draw(path, paper, 2)
  detail
}

fn through(cells: [(Int, Int)]) -> Detail {
  drawn(cells.map(((x, y)) => middle_of(Point { x, y })))
}

fn ink(detail: Detail, feature: Feature = 3) -> List<(Text, Int)> {
  strokes(detail, paper, feature).map(it => (it.path, it.width))
}

// The corners of each line in a path, in cells.
fn corners_in(path: Str) -> List<List<Position>> {
  path.split('M').list()[1..].map(part => {
    numbers = part.words().list().filter_map(it => it.to_float())
    numbers.chunks(2).map(it => Position { x: it[0] / 15.0, y: it[1] / 15.0 })
  })
}

test "a straight stroke is one even slope, 1.5 mm wide" (
  from: (Offset, Offset),
  to: (Offset, Offset),
) {
  detail = through([from, to])
  if from == to { return }
  expect ink(detail)
    == [("M {from.0 * 15 + 7}.5 {from.1 * 15 + 7}.5 L {to.0 * 15 + 7}.5 {to.1 * 15 + 7}.5", 15)]
}

test "a dot is as wide as the smallest feature, in the middle of its square" {
  expect ink(through([(65, 35)])) == [("M 982.5 532.5 h0.1", 45)]
  expect ink(through([(65, 35)]), feature: 8) == [("M 975.0 525.0 h0.1", 120)]
  expect ink(through([(0, 111)]), feature: 8) == [("M 60.0 1620.0 h0.1", 120)]
}

test "the last cell of a line is still raised" {
  var detail = through([(4, 4), (9, 4)])
  detail.rub_out(block_at(5, 4, 5, 1).points(), paper, 3)
  expect ink(detail) == [("M 67.5 67.5 h0.1", 15)]
}

test "a corner that's meant stays sharp, and a staircase becomes a slope" {
  expect ink(through([(0, 0), (8, 0), (8, 8), (0, 8), (0, 0)]))
    == [("M 7.5 7.5 L 127.5 7.5 L 127.5 127.5 L 7.5 127.5 L 7.5 7.5", 15)]
  expect ink(through([(0, 0), (2, 0), (2, 1), (6, 1), (6, 2), (10, 2), (10, 3), (12, 3)]))
    == [("M 7.5 7.5 L 187.5 52.5", 15)]
}

// A hand's position, in tenths of a cell.
type Tenths = Int where -30 <= it <= 30
type Wanders = List<(Tenths, Tenths)> where it.size <= 30

test "ink reaches every cell of any line, and is at most 0.75 mm outside them" (
  moves: Wanders,
  rubbed: Patch,
) {
  var path: List<Position> = [Position { x: 12.0, y: 12.0 }]
  for (right, down) in moves {
    last = path[path.size - 1]
    path.push(Position { x: last.x + F64(right) / 10.0, y: last.y + F64(down) / 10.0 })
  }

  var detail = drawn(path)
  detail.rub_out(block_at(rubbed.left, rubbed.top, 2, rubbed.height).points(), paper, 2)
  for line in detail.lines {
    corners = corners_in(path_of(line))[0]
    legs = List.filled_by(corners.size, i => (corners[max(i - 1, 0)], corners[i]))

    // The ink is half a cell each side of these positions.
    for (from, to) in legs {
      for step in 0..=50 {
        position = mix(from, to, F64(step) / 50.0)
        expect line.any(it => {
          max((position.x - middle_of(it).x).abs(), (position.y - middle_of(it).y).abs()) < 0.501
        })
      }
    }

    for cell in line {
      expect legs.any(((from, to)) => distance_to_segment(middle_of(cell), from, to) < 0.708)
    }
  }
}

// How far a line turns in all, to the left and to the right, in degrees.
fn turning(corners: [Position]) -> (F64, F64) {
  var left = 0.0, right = 0.0
  for i in 2..corners.size {
    (a, b, c) = (corners[i - 2], corners[i - 1], corners[i])
    ahead = (b.x - a.x) * (c.x - b.x) + (b.y - a.y) * (c.y - b.y)
    turn = ((b.x - a.x) * (c.y - b.y) - (b.y - a.y) * (c.x - b.x)).atan2(ahead) * 57.3
    if turn < 0.0 { left -= turn } else { right += turn }
  }

  (left, right)
}

type Radius = Int where 5 <= it <= 50

// Each stair step would be a turn one way, and then one back.
test "a curve that's drawn by hand never turns back, away from its ends" (
  radius: Radius,
  shift: Tenths,
) {
  arc = List.filled_by(400, i => {
    angle = F64(i) / 80.0
    Position {
      x: 80.0 + F64(shift) / 10.0 + F64(radius) * angle.cos(),
      y: 55.3 + F64(radius) * angle.sin(),
    }
  })

  corners = corners_in(ink(drawn(arc))[0].0)[0]
  expect turning(corners[1..corners.size - 1]).0 == 0.0
}

test "what's left of a slope has no steps or hooks, wherever it's rubbed out" {
  (rise, at) = (each(7, 33, 70), each(60..80))
  var detail = through([(10, 40), (150, 40 + rise)])
  detail.rub_out(block_at(at, 0, 2, 112).points(), paper, 3)
  halves = corners_in(ink(detail)[0].0)
  expect halves.size == 2
  for corners in halves { expect turning(corners).0 + turning(corners).1 < 30.0 }
}
