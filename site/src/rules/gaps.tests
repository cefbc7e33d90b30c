import ./sketches { Patch, patchwork, rows_of, sketch }

test "two regions share the cost of a channel" {
  expect rows_of(open(sketch(["11112222"]), 2)) == ["111..222"]
  expect rows_of(open(sketch(["11112222"]), 3)) == ["11...222"]
}

test "bare paper counts toward a channel" {
  expect rows_of(open(sketch(["111..222"]), 2)) == ["111..222"]
  expect rows_of(open(sketch(["111..222"]), 4)) == ["11....22"]
}

test "a region with no neighbor is left whole" {
  expect rows_of(open(sketch(["11..", "1.1."]), 6)) == ["11..", "1.1."]
}

test "regions that meet only at a corner are parted" {
  opened = open(sketch(["11..", "11..", "..22", "..22"]), 1)
  expect opened.at(1, 1) == bare or opened.at(2, 2) == bare
}
