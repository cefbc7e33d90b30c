import ./pieces
import ./sketches { Patch, patchwork, rows_of, sketch }

test "two regions share the cost of a channel" {
  expect rows_of(open(sketch(["11112222"]), 2)) == ["111..222"]
  expect rows_of(open(sketch(["11112222"]), 3)) == ["11...222"]
}

test "bare paper counts toward a channel" {
  expect rows_of(open(sketch(["111..222"]), 2)) == ["111..222"]
  expect rows_of(open(sketch(["111..222"]), 4)) == ["11....22"]
}

test "a region with no neighbor is left whole" {
  expect rows_of(open(sketch(["11..", "1.1."]), 6)) == ["11..", "1.1."]
}

test "regions that meet only at a corner are parted" {
  opened = open(sketch(["11..", "11..", "..22", "..22"]), 1)
  expect opened.at(1, 1) == bare or opened.at(2, 2) == bare
}

test "a raised cell outlasts any paint that keeps off the cells that it relies on" (
  patches: List<Patch>,
  gap: Gap,
  pick: u16,
) {
  paint = patchwork(patches)
  raised = pieces.all(open(paint, gap)).flat_map(piece => piece)
  if raised.is_empty() { return }
  point = raised[pick % raised.size]
  kept = Set.of(relied_on(paint, grid.square(point.x, point.y, 1), gap))
  flooded =
    Grid.filled_by(48, 48, (x, y) => if kept.has(Point { x, y }) { paint.at(x, y) } else { 16 })
  expect open(flooded, gap).at(point.x, point.y) == paint.at(point.x, point.y)
}
