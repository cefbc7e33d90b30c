import ./grid { block_at }
import ./sheet { Label }
import ./sketches { sheet_of, sketch }

// Hat is 20 cells by 20. Its own label covers `own_width` of its columns.
fn hat_is_covered(own_width: Int, other: grid.Block) -> Bool {
  remaining = Grid.filled_by(30, 20, (x, _) => if x < 20 { 1 } else { grid.bare })
  var labeled = sheet_of(remaining)
  labeled.add(Label { region: 1, plate: block_at(0, 0, own_width, 20) })
  labeled.add(Label { region: 2, plate: other })
  labeled.trim(3)
  find_covered(remaining, labeled).has(1)
}

test "exactly a quarter may be taken, and no more" {
  expect not hat_is_covered(0, block_at(15, 0, 10, 20))
  expect hat_is_covered(0, block_at(3, 3, 17, 6))
}

test "slivers are taken too" { expect hat_is_covered(0, block_at(14, 0, 4, 20)) }

test "what's under a region's own label is part of the region, and isn't taken" {
  expect not hat_is_covered(10, block_at(15, 0, 10, 20))
}

test "a cell that's taken is missed once it's over 15 mm from its region, whichever way" {
  (dx, dy, distance) = (each(-1, 0, 1), each(-1, 0, 1), each(10, 11))

  // Region 2 is all round it, and doesn't count.
  raised = Grid.filled_by(23, 23, (x, y) => if (x, y) == (11, 11) { 1 } else { 2 })
  var remaining = copy raised
  remaining.set(grid.Point { x: 11 + dx * distance, y: 11 + dy * distance }, 1)
  is_missed = distance == 11 and (dx, dy) != (0, 0)
  expect find_lost_parts(remaining, raised) == if is_missed { [1] } else { [] }
}

test "a region is cut if a piece is split in two or removed, but not if it's only notched" {
  before = sketch(["111.222.33.3", "111.222.33.3"])
  after = sketch(["1.1.2.2.33..", "1.1.222.33.."])
  expect find_cut(before, after) == [1, 3]
}
