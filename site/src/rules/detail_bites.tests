import ./sketches { sketch }

test "a piece is lost if none of it is left, even if it meets another at a corner" {
  before = sketch(["11..22.3.3", "..11.2.3.3"])
  expect find_lost_pieces(before, sketch(["11...2....", ".........."])) == [1, 3]
}
