const corner = Point { x: 0, y: 0 }

fn with_regions(count: Int) -> Picture {
  var made = Picture(:square)
  for _ in 0..count { _ = made.add_region() }
  made
}

test "removing a region erases its paint, and frees its id" {
  var made = with_regions(16)
  expect made.add_region() is none
  made.paint_cells([corner], 3)
  made.remove_region(3)
  expect made.paint.at(0, 0) == bare
  expect made.add_region() == 3
}

test "a region that isn't listed can't be painted" {
  var made = with_regions(1)
  made.paint_cells([corner], 2)
  expect made.paint.at(0, 0) == bare
}

test "a region moves to its place in the tour" {
  var made = with_regions(3)
  made.move_region(1, 2)
  expect made.regions.map(region => region.id) == [2, 3, 1]
}

test "a picture reads back from its file, unless that has been damaged" {
  var made = with_regions(2)
  made.paint_cells([corner], 2)
  text = json.encode(made)
  expect json.try_decode<Picture>(text) == made
  for (good, bad) in [
    (`"id":2`, `"id":1`),
    (`"id":2`, `"id":5`),
    (`"width":112`, `"width":111`),
    (`"gap":2`, `"gap":0`),
  ] {
    expect json.try_decode<Picture>(text.replace(good, bad)) is none
  }
}
