import ./sketches { rows_of, sketch }

test "a thin tail goes, and the body stays" {
  kite = sketch(["111....", "1111111", "111...."])
  expect rows_of(trim(kite, 3)) == ["111....", "111....", "111...."]
}

test "a shape that's exactly as wide as the smallest feature stays" {
  stripes = sketch(["11.222", "11.222", "11.222"])
  expect trim(stripes, 2) == stripes
  expect rows_of(trim(stripes, 3)) == ["...222", "...222", "...222"]
}

test "a neighbor doesn't count toward a shape's width" {
  expect rows_of(trim(sketch(["122", "122"]), 2)) == [".22", ".22"]
}
