import ./grid { block_at }
import ./sheet { Label }

// Hat is 20 cells by 20. Its own label covers `own_width` of its columns.
fn hat_is_covered(own_width: Int, other: grid.Block) -> Bool {
  shapes = Grid.filled_by(30, 20, (x, _) => if x < 20 { 1 } else { grid.bare })
  var labeled = Sheet(shapes)
  labeled.add(Label { region: 1, plate: block_at(0, 0, own_width, 20) })
  labeled.add(Label { region: 2, plate: other })
  labeled.trim(3)
  find_covered(shapes, labeled)[1]
}

test "exactly a quarter may be taken, and no more" {
  expect not hat_is_covered(0, block_at(15, 0, 10, 20))
  expect hat_is_covered(0, block_at(3, 3, 17, 6))
}

test "slivers are taken too" { expect hat_is_covered(0, block_at(14, 0, 4, 20)) }

test "what's under a region's own label is part of the region, and isn't taken" {
  expect not hat_is_covered(10, block_at(15, 0, 10, 20))
}
