import ./gaps
import ./grid { Grid }
import ./readers { Readers }
import ./sheet { Lead }
import ./sketches { Patch, patchwork, sheet_of }

// This plate is 11 cells by 9.
const small = Needs(1, Readers { lettering: :braille })

const everywhere = Patch { left: 0, top: 0, width: 40, height: 40, cell: 1 }

test "a label goes in the middle of a large region" {
  found = find(sheet_of(patchwork([everywhere])), 1, small, [])
  expect found?.label == Label { region: 1, plate: block_at(14, 15, 11, 9) }
}

test "a small region's label goes on bare paper, with a lead, and spares its neighbor" {
  cells = patchwork([
    Patch { left: 20, top: 0, width: 28, height: 40, cell: 1 },
    Patch { left: 15, top: 4, width: 3, height: 3, cell: 2 },
  ])
  lead = Lead {
    from: Point { x: 11, y: 5 },
    to: Point { x: 14, y: 5 },
    lane: block_at(11, 3, 4, 5),
  }

  expect find(sheet_of(cells), 2, small, [])?.label
    == Label { region: 2, plate: block_at(0, 1, 11, 9), lead }
}

test "there's no place for a label that would cover another's anchor" {
  expect find(sheet_of(patchwork([everywhere])), 1, small, [block_at(0, 0, 48, 48)]) is none
}

test "there's no place for the label of a region that isn't raised" {
  expect find(sheet_of(patchwork([everywhere])), 2, small, []) is none
}

test "a label that has to go on a neighbor keeps clear of that neighbor's outline" {
  paint = Grid.filled_by(48, 48, (x, y) => if x < 6 and 20 <= y < 28 { 2 } else { 1 })
  shapes = gaps.open(paint, 2)
  plate = find(sheet_of(shapes), 2, small, [])?.label.plate else panic("no place was found")
  expect shapes.is_filled(plate.grown(3), 1)
}
