import ./grid { Grid }
import ./sketches { rows_of }

fn drawn(points: [Point]) -> List<Text> {
  var cells = Grid.blank(6, 4)
  for point in points { cells.set(point, 1) }
  rows_of(cells)
}

fn positions(pairs: [(F64, F64)]) -> List<Position> { pairs.map(((x, y)) => Position { x, y }) }

test "a dab is round" {
  expect drawn(along(positions([(2.0, 2.0)]), 4.0)) == [".11...", "1111..", "1111..", ".11..."]
}

test "a quick stroke has no holes, and may leave the grid" {
  expect drawn(along(positions([(-900.0, 2.0), (900.0, 2.0)]), 2.0))
    == ["......", "111111", "111111", "......"]
}

test "an outline is closed and filled" {
  triangle = positions([(0.0, 0.0), (4.4, 0.0), (0.0, 4.4)])
  expect drawn(inside(triangle)) == ["1111..", "111...", "11....", "1....."]
}

test "an outline with no area covers nothing" {
  expect inside([]) == [] and inside(positions([(1.0, 1.0), (3.0, 3.0)])) == []
}
