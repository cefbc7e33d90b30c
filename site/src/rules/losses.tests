import ./sketches { rows_of, sketch }
import ./thin

fn lost_from(rows: [Str]) -> List<Text> {
  paint = sketch(rows)
  rows_of(lost_details(paint, thin.trim(paint, 2), 2))
}

test "the end of a long tail is lost, and a short one isn't missed" {
  expect lost_from(["111111", "11...."]) == ["....11", "......"]
  expect lost_from(["1111..", "11...."]) == ["......", "......"]
}

test "a speck is lost, however near the rest of its region it is" {
  expect lost_from(["11.1", "11.."]) == ["...1", "...."]
}

test "a neck is lost, however short it is" {
  expect lost_from(["11111", "11.11"]) == ["..1..", "....."]
  expect lost_from(["11111111", "11....11"]) == ["..1111..", "........"]
}

test "a region is broken if a piece is cut in two or removed, but not if it's only notched" {
  before = sketch(["111.222.33.3", "111.222.33.3"])
  after = sketch(["1.1.2.2.33..", "1.1.222.33.."])
  expect broken_regions(before, after) == [1, 3]
}
