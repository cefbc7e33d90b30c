import ./gaps { Gap }
import ./master
import ./sketches { Patch, patchwork, rows_of, sketch }
import ./thin { Feature }

fn lost_from(rows: [Str]) -> List<Text> {
  paint = sketch(rows)
  rows_of(lost_thin_parts(paint, thin.trim(paint, 2), 2))
}

test "the end of a long tail is lost, and a short one isn't missed" {
  expect lost_from(["111111", "11...."]) == ["....11", "......"]
  expect lost_from(["1111..", "11...."]) == ["......", "......"]
}

test "a speck is lost, however near the rest of its region it is" {
  expect lost_from(["11.1", "11.."]) == ["...1", "...."]
}

test "a neck is lost, however short it is" {
  expect lost_from(["11111", "11.11"]) == ["..1..", "....."]
  expect lost_from(["11111111", "11....11"]) == ["..1111..", "........"]
}

fn lost_for(paint: Grid, readers: Readers) -> Grid {
  find(paint, master.readable_shapes(paint, readers), readers)
}

const ground = Patch { left: 0, top: 0, width: 40, height: 40, cell: 2 }
const body = Patch { left: 0, top: 8, width: 20, height: 24, cell: 1 }

type StubWidth = Int where 1 <= it <= 14

test "a stub as long as the smallest feature is raised, or else all of it is marked" (
  feature: Feature,
  gap: Gap,
  width: StubWidth,
  is_surrounded: Bool,
  is_upright: Bool,
) {
  // A blunt end gives up half a gap, so a stub has to be longer than that too.
  length = max(feature, (gap + 1) / 2 + 1)
  stub = Patch { left: 20, top: 13, width: length, height: width, cell: 1 }
  level = patchwork([Patch { ..ground, cell: if is_surrounded { 2 } else { bare } }, body, stub])
  paint = if is_upright { Grid.filled_by(48, 48, (x, y) => level.at(y, 47 - x)) } else { level }
  block = if is_upright {
    grid.block_at(35 - width, 20, width, length)
  } else {
    grid.block_at(20, 13, length, width)
  }

  expect paint.is_filled(block, 1)
  readers = Readers { feature, gap }
  is_raised = not master.readable_shapes(paint, readers).is_filled(block, bare)
  expect is_raised != lost_for(paint, readers).is_filled(block, 1)
}

test "a slanting stub is marked too" {
  paint = sketch(["11111...", "11111...", "11111...", "..11....", "...11...", "....11.."])
  expect rows_of(lost_for(paint, Readers {}))[3..] == ["..11....", "...11...", "....11.."]
}

test "the edges and corners of a square, a diamond, a disc and a band aren't marked" {
  readers = Readers { feature: each(2, 3, 5, 8), gap: each(1, 2, 3, 6) }
  band = readers.feature + readers.gap.ceil_div(2)
  for shape in 0..4 {
    paint = Grid.filled_by(64, 64, (x, y) => {
      (across, down) = ((x - 32).abs(), (y - 32).abs())
      is_inside = match shape {
        0 => max(across, down) <= 14
        1 => across + down <= 17
        2 => across * across + down * down <= 16 * 16
        else => y < band and across <= 14
      }

      if is_inside { 1 } else { 2 }
    })

    expect not lost_for(paint, readers).has(1)
  }
}

test "nothing that's marked is raised" (patches: List<Patch>, readers: Readers) {
  paint = patchwork(patches)
  (raised, lost) = (master.readable_shapes(paint, readers), lost_for(paint, readers))
  for region in 1..=5 {
    expect lost.points_of(region).all(point => raised.at(point.x, point.y) == bare)
  }
}

type SlitWidth = Int where 1 <= it <= 7

test "a slit as long as the smallest feature is marked exactly when it's narrower than the gap" (
  feature: Feature,
  gap: Gap,
  width: SlitWidth,
  is_upright: Bool,
) {
  (across, down) = if is_upright { (width, feature) } else { (feature, width) }
  slit = Patch { left: 10, top: 10, width: across, height: down, cell: bare }
  marked = slits(patchwork([ground, slit]), Readers { feature, gap })
  if width < gap {
    expect marked == patchwork([Patch { ..slit, cell: 2 }])
  } else if feature >= gap {  // Otherwise this hole is a slit the other way.
    expect not marked.has(2)
  }
}

test "a slanting slit is marked, but not a notch, a margin or a channel between two regions" {
  readers = Readers { gap: 6 }
  expect rows_of(slits(sketch(["1.111", "11.11", "111.1"]), readers)) == [".1...", "..1..", "...1."]
  for rows in [
    ["1.....1", "11...11", "111.111"],
    [".111.", ".111.", ".111."],
    ["11.22", "11.22", "11.22"],
  ] {
    expect slits(sketch(rows), readers).rows.all(row => row.all(cell => cell == bare))
  }
}
