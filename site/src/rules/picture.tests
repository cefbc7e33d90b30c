const corner = Point { x: 0, y: 0 }

fn with_regions(count: Int) -> Picture {
  var made = Picture(:square)
  for _ in 0..count { _ = made.add_region() }
  made
}

test "removing a region erases its paint, and frees its id" {
  var made = with_regions(16)
  expect made.add_region() is none
  made.paint_cells([corner], 3)
  made.remove_region(3)
  expect made.paint.at(0, 0) == bare
  expect made.add_region() == 3
}

test "a region that isn't listed can't be painted" {
  var made = with_regions(1)
  made.paint_cells([corner], 2)
  expect made.paint.at(0, 0) == bare
}

test "a region moves to its place in the tour" {
  var made = with_regions(3)
  made.move_region(1, 2)
  expect made.regions.map(region => region.id) == [2, 3, 1]
}

test "a picture reads back from its file, unless that has been damaged" {
  var made = with_regions(2)
  made.paint_cells([corner], 2)
  text = json.encode(made)
  expect json.try_decode<Picture>(text) == made
  for (good, bad) in [
    (`"id":2`, `"id":1`),
    (`"id":2`, `"id":5`),
    (`"width":112`, `"width":111`),
    (`"gap":2`, `"gap":0`),
  ] {
    expect json.try_decode<Picture>(text.replace(good, bad)) is none
  }
}

test "a picture has up to 16 details, which can be reordered and removed" {
  var made = Picture(:square)
  for id in 1..=16 { expect made.add_detail() == id }
  expect made.add_detail() is none
  made.move_detail(1, 2)
  made.remove_detail(2)
  expect made.details[..3].map(it => it.id) == [3, 1, 4]
  expect made.add_detail() == 2
}

test "details read back from a file, unless one is off the sheet, broken or there twice" {
  var made = Picture(:square)
  for _ in 0..2 { _ = made.add_detail() }
  made.draw(1, [Position { x: 109.5, y: 0.5 }, Position { x: 111.5, y: 0.5 }])
  made.draw(2, [Position { x: 7.5, y: 111.5 }])
  text = json.encode(made)
  expect json.try_decode<Picture>(text) == made
  for (good, bad) in [
    (`{"x":111,"y":0}`, `{"x":111,"y":0},{"x":112,"y":0}`),
    (`{"x":111,"y":0}`, `{"x":111,"y":-1}`),
    (`{"x":7,"y":111}`, `{"x":7,"y":112}`),
    (`{"x":7,"y":111}`, `{"x":-1,"y":111}`),
    (`{"x":110,"y":0}`, `{"x":9223372036854775807,"y":-9223372036854775808}`),
    (`{"x":110,"y":0},`, ""),
    (`"lines":[]`, `"lines":[[]]`),
    (`"id":2`, `"id":1`),
    (`"id":2`, `"id":17`),
  ] {
    expect json.try_decode<Picture>(text.replace(good, bad)) is none
  }
}

test "a spot can be any cell of the sheet, and is kept until it's forgotten" {
  var made = with_regions(2)
  made.set_spot(2, Point { x: 111, y: 111 })
  made.set_spot(2, Point { x: 112, y: 0 })
  made.move_region(2, 0)
  expect made.regions.map(it => it.spot) == [Point { x: 111, y: 111 }, none]
  made.set_spot(2, none)
  expect made.regions.all(it => it.spot is none)
}

test "a spot reads back from a file, unless it's off the sheet" {
  var made = Picture(:landscape)
  _ = made.add_region()
  made.set_spot(1, Point { x: 159, y: 20 })
  text = json.encode(made)
  expect json.try_decode<Picture>(text) == made
  for bad in [`"x":160,"y":20`, `"x":-1,"y":20`, `"x":159,"y":112`, `"x":159,"y":-1`, `"x":159`] {
    expect json.try_decode<Picture>(text.replace(`"x":159,"y":20`, bad)) is none
  }
}
