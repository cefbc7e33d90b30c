import ./sketches { sketch }

test "regions touch along an edge and at a corner" {
  contacts = find(sketch(["12...", "..3..", ".....", ".....", "....4"]), 1)
  expect contacts.touch(1, 2) and contacts.touch(2, 1) and contacts.touch(2, 3)
  expect not contacts.touch(3, 4) and not contacts.touch(1, 1)
}

test "regions touch across bare paper that's no wider than the gap" {
  expect find(sketch(["1..2"]), 2).touch(1, 2)
  expect not find(sketch(["1...2"]), 2).touch(1, 2)
}
